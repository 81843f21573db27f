// The game that's being played, and everything that the player can do to it.
import router
import widgets/toasts
import ./address { address_of, is_link_broken, linked_edition }
import ./bell
import ./contradiction { contradictions }
import ./hints
import ./play { Play }
import ./saving
import ./setter { Edition, Shift, set_puzzle }
import ./sheet { Mark, Sheet, Sign }
import ./trace { trace }
import ./wiring { Call, Cord }
import ./wording { unplugged_sentence }

var playing = first_notebook()
pub live edition = @playing.edition
pub live puzzle = set_puzzle(@edition)
pub live sheet = @playing.sheet
pub live can_undo = @playing.can_undo()
pub live can_redo = @playing.can_redo()
pub live record = saving.progress.record(@edition)

// What a plain click on a grid writes.
pub var pen = Sign.tick

// The place in the notebook of the call that's being traced.
pub var selected = first_open_call(@puzzle.calls, @sheet)
pub live call = @puzzle.calls[@selected]
pub live traces = @puzzle.calls.map(each => trace(@sheet, each))
pub live is_solved = @puzzle.is_solved_by(@sheet)
pub live connected_count = @traces.count(each => each.is_connected())
pub live traced = @traces[@selected]

live all_contradictions = contradictions(@sheet, @puzzle.calls)

// The contradiction that's shown is the chosen call's, if it has one.
pub live contradiction = @all_contradictions.first_where(it => it.trouble == :call(@selected))
  else @all_contradictions.first()

pub fn is_contradicted(index: Size) -> Bool {
  @all_contradictions.any(it => it.trouble == :call(index))
}

pub fn is_blamed(cord: Cord) -> Bool {
  @contradiction is some(shown) and shown.marks.any(mark => mark.cord == cord)
}

pub fn select(index: Size) {
  if index != @selected { hints.close() }
  @selected = index
}

fn first_open_call(calls: [Call], marked: Sheet) -> Size {
  calls.find_where(each => not trace(marked, each).is_connected()) else 0
}

// The next call that doesn't get through yet, going down the notebook and round to its top.
pub fn next_open_call() -> Size? {
  for distance in 1..@traces.size {
    index = (@selected + distance) % @traces.size
    if not @traces[index].is_connected() { return index }
  }

  none
}

pub fn select_next_open() { select(next_open_call() else return) }

fn first_notebook() -> Play {
  Play.resume(linked_edition() else saving.progress.last_open(), saving.progress)
}

// Opening another notebook mends the address, which takes this notice away.
task report_broken_link {
  run while is_link_broken()

  notice = "That link named no notebook. This is {@edition.shift.title} {@edition.number}."
  _ = await toasts.show_with_button(notice, "Play it", kind: :warning, duration: 0s)
}

pub fn open(next: Edition) {
  left = copy @edition
  if next == left { return }
  @playing = Play.resume(next, saving.progress)
  @selected = first_open_call(@puzzle.calls, @sheet)
  hints.close()

  // The notebook that's being left hasn't been noted yet if a link opened it.
  saving.change(progress => {
    progress.note_open(left)
    progress.note_open(next)
  })

  router.replace(address_of(next))
}

pub fn open_shift(shift: Shift) {
  if shift != @edition.shift { open(saving.progress.last_open_in(shift)) }
}

pub fn choose_pen(sign: Sign) { @pen = sign }

// Writes a mark, or rubs it out if it's there already.
pub fn toggle(mark: Mark) {
  var next = copy @sheet
  if next.has(mark) { next.erase(mark.cord) } else { next.write(mark) }
  unplugged = @sheet.marks()
    .map(it => it.cord)
    .filter(cord => cord != mark.cord and next.sign_at(cord) is none)
  if not unplugged.is_empty() { toasts.show(unplugged_sentence(unplugged)) }
  make_move(next)
}

pub fn plug(cord: Cord) {
  if not @sheet.is_ticked(cord) { toggle(Mark { cord, sign: :tick }) }
}

pub fn clear() { make_move(Sheet.blank()) }

pub fn make_move(next: Sheet) {
  if next == @sheet { return }
  hints.close_unless_it_outlasts(next)
  connected_before = @connected_count
  @playing.make_move(next)
  save()
  if @is_solved { bell.ring(24) } else if @connected_count > connected_before { bell.ring(4) }
}

pub fn undo() {
  hints.close()
  if @playing.undo() { save() }
}

pub fn redo() {
  hints.close()
  if @playing.redo() { save() }
}

pub fn count_hint() {
  current = copy @edition
  saving.change(progress => progress.count_hint(current))
}

pub fn give_up(unwanted: Edition) { saving.change(progress => progress.give_up(unwanted)) }

fn save() {
  current = @playing
  saving.change(progress => current.keep_in(edit progress))
}

// Brings the open notebook into line with the save, which saving.stet asks for whenever that has
// changed. It may have another tab's marks, or have been given up in any tab, including this one.
pub fn catch_up() {
  if @playing.catch_up(saving.progress) { hints.close() }
}
