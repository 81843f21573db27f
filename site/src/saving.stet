// Keeps the player's work in the browser, and holds on to it while that can't be done.
import json
import storage
import ./game
import ./progress { Progress }
import ./setter { Edition }

const slot_key = "progress"

live slot = storage.slot(slot_key, Progress(), on.outside_change: game.take_other_tabs_marks())

// Once a save has failed, the slot neither takes another tab's value nor changes it. So until one
// succeeds, this stands in. `text` is in the browser, and reads as `base`. `ours` adds what's
// unsaved.
data Backlog { text: Text?, base: Progress, ours: Progress }
var backlog: Backlog? = none
live other_tabs = storage.watch(slot_key, on.outside_change: hear_other_tabs())

pub live progress = @backlog?.ours else @slot.value

// Whether the browser has the record of a notebook that's solved.
pub fn is_logged(edition: Edition) -> Bool {
  match @backlog {
    some(backlog) => backlog.base.has_win_of(backlog.ours, edition)
    none => not @slot.is_unreadable
  }
}

// A browser has no lock on its storage, so this is only for what the player has just done. A tab
// that saved by itself could write over a move that's being made in another.
pub fn change(make_change: pure fn(edit Progress)) {
  update_backlog()
  if edit @backlog is some(backlog) { make_change(edit backlog.ours) }
  if @backlog is none { @slot.change(make_change) } else { @slot.set(@progress) }

  if not @slot.has_failed {
    @backlog = none
  } else if @backlog is none {
    text = Storage.get(:local, slot_key)
    @backlog = Backlog { text, base: decoded(text) else Progress(), ours: @slot.value }
  }
}

fn hear_other_tabs() {
  if @backlog is none { return }
  update_backlog()
  game.take_other_tabs_marks()
}

fn update_backlog() {
  earlier = @backlog else return
  text = Storage.get(:local, slot_key)
  if text == earlier.text { return }
  @backlog = match decoded(text) {
    some(theirs) => Backlog {
      text,
      base: theirs,
      ours: Progress.merged(earlier.base, earlier.ours, theirs),
    }
    // The save has gone, perhaps to make room, so all that this tab has is unsaved.
    none => Backlog { text, base: Progress(), ours: earlier.ours }
  }
}

fn decoded(text: Text?) -> Progress? { json.try_decode<Progress>(try text) }
