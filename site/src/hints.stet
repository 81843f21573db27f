// The hint that's showing, if the player has asked for one.
import ./advice { Advice, advice_for }
import ./game
import ./sheet { Sheet }
import ./wiring { Cord }

// The reasoning stays hidden until the player asks again.
pub var advice: Advice? = none
pub var is_explained = false

// A hint is proved right for the sheet that it was made for. It mustn't stay up once it's stale.
tested claim match @advice?.hint {
  some(:mistake(mark)) => game.sheet.has(mark) and not mark.is_true_of(game.puzzle.solution)
  some(:step(step)) => game.puzzle.first_mistake(game.sheet) is none
    and step.marks.all(mark => mark.is_true_of(game.puzzle.solution))
    and step.marks.any(mark => not game.sheet.knows(mark))
  none => not @is_explained
}

pub fn is_hinted(cord: Cord) -> Bool {
  @is_explained and @advice is some(shown) and shown.marks.any(mark => mark.cord == cord)
}

// The first press gives a nudge, and the second gives the reasoning.
pub fn ask() {
  if @advice is not none {
    @is_explained = true
    return
  }

  if game.is_solved { return }

  // This may bring in another tab's marks, so it comes before the hint is chosen.
  game.count_hint()
  hint = game.puzzle.hint(game.sheet) else return
  if hint is :step(step) and step.source is :call(index) { game.select(index) }
  @advice = advice_for(hint, game.sheet, game.puzzle.calls)
}

pub fn follow() {
  shown = @advice else return
  var next = copy game.sheet
  match shown.hint {
    :mistake(mark) => next.erase(mark.cord)
    :step(step) => step.write_on(edit next)
  }

  game.make_move(next)
}

pub fn close() { (@advice, @is_explained) = (none, false) }

pub fn close_unless_it_outlasts(next: Sheet) {
  if @advice is some(shown) and not shown.outlasts(game.sheet, next) { close() }
}
