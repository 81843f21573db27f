// The hint that's showing, if the player has asked for one.
import ./advice { Advice, advice_for }
import ./game
import ./sheet { Sheet }
import ./wiring { Cord }

// The reasoning stays hidden until the player asks again.
pub var advice: Advice? = none
pub var is_explained = false

pub fn is_hinted(cord: Cord) -> Bool {
  @is_explained and @advice is some(shown) and shown.marks.any(mark => mark.cord == cord)
}

// The first press gives a nudge, and the second gives the reasoning.
pub fn ask() {
  if @advice is not none {
    @is_explained = true
    return
  }

  hint = game.puzzle.hint(game.sheet) else return
  if hint is :step(step) and step.source is :call(index) { game.select(index) }
  @advice = advice_for(hint, game.sheet, game.puzzle.calls)
}

pub fn follow() {
  shown = @advice else return
  var next = copy game.sheet
  match shown.hint {
    :mistake(mark) => next.erase(mark.cord)
    :step(step) => step.write_on(edit next)
  }

  game.make_move(next)
}

pub fn close() { (@advice, @is_explained) = (none, false) }

pub fn close_unless_it_outlasts(next: Sheet) {
  if @advice is some(shown) and not shown.outlasts(game.sheet, next) { close() }
}
