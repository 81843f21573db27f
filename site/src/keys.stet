// A browser presses a button again at each repeat of a held Enter. This stops that, for a button
// whose second press would undo its first, or give away more than was asked for.
pub fn ignore_held_enter(event: KeyEvent) {
  if event.repeat and event.key == "Enter" { event.prevent_default() }
}
