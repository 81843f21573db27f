import ./play { Play }
import ./samples { Grids, day, earlier_progress, sheet_of }

// A merge treats a wrong sheet like any other, so that's left out to draw more wins.
type Drawn = Grids where it != :wrong
type Step = write(Drawn) | hint | give_up
type Steps = List<(Bool, Step)> where it.size <= 10

// Takes a step in Day 1, in a tab that's showing what `seen` has.
fn take_step(edit progress: Progress, step: Step, seen: Progress) {
  match step {
    :write(grids) => {
      var play = Play.resume(day(1), seen)
      play.make_move(sheet_of(grids, 1))
      if play.sheet != seen.sheet(day(1)) { play.keep_in(edit progress) }
    }
    :hint => progress.count_hint(day(1))
    :give_up => if not seen.is_given_up(day(1)) { progress.give_up(day(1)) }
  }
}

fn state_of(progress: Progress) -> (Sheet, Record, Bool) {
  (progress.sheet(day(1)), progress.record(day(1)), progress.is_given_up(day(1)))
}

test "one tab's unsaved steps and another's saved ones count in the order that they were taken" (
  earlier: Drawn,
  steps: Steps,
) {
  set_time_limit(2m)
  var theirs = earlier_progress([(day(1), sheet_of(earlier, 1))])
  var ours = copy theirs, in_order = copy theirs
  for (is_saved, step) in steps {
    if not is_saved {
      take_step(edit in_order, step, copy ours)
      take_step(edit ours, step, copy ours)
      continue
    }

    base = copy theirs
    take_step(edit theirs, step, base)
    ours = Progress.merged(base, ours, theirs)
    if theirs.record(day(1)).is_solved and not base.record(day(1)).is_solved {
      expect state_of(ours) == state_of(theirs)
      return
    }

    // A hint leaves no trace in a notebook that has no count.
    if state_of(theirs) == state_of(base) { continue }

    // A hint still counts against a win that has yet to be saved.
    if step == :hint and in_order.record(day(1)).is_solved and not theirs.record(day(1)).is_solved {
      expect ours.record(day(1))
        == Record { hints: in_order.record(day(1)).hints.map(it => it + 1), is_solved: true }
      return
    }

    take_step(edit in_order, step, base)
    expect state_of(ours) == state_of(in_order)
  }
}
