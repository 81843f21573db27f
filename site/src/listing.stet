// What the logbook lists for a shift, and which notebook it offers next.
import fields
import ./progress { Progress }
import ./record { Record }
import ./setter { Edition, Number, Shift, last_number }
import ./sheet { Sheet }
import ./wiring { Panel, cord_total }

pub data Entry { number: Number, record: Record, cords: Int }
pub Entry is fields.Fields

// A notebook that awaits its check is left out of both lists until it's had it.
pub data Listing { begun: List<Entry> = [], solved: List<Entry> = [], unchecked: Int = 0 }

pub fn Listing.unaided_count(self) -> Int { @solved.count(it => it.record.is_unaided()) }

// Hints that weren't recorded mean that it once had marks, which lists it until it's given up.
spec fn is_begun(progress: Progress, edition: Edition) -> Bool {
  record = progress.record(edition)
  not record.is_solved
    and not progress.is_given_up(edition)
    and (record.hints != 0 or progress.sheet(edition) != Sheet.blank())
}

spec fn is_in_order(entries: [Entry]) -> Bool {
  every later in 1..entries.size { entries[later - 1].number < entries[later].number }
}

pub fn listing(progress: Progress, shift: Shift) -> Listing {
  claim is_in_order(result.begun) and is_in_order(result.solved)
  claim every entry in result.begun {
    edition = Edition { shift, number: entry.number }
    is_begun(progress, edition) and entry.record == progress.record(edition)
  }

  claim every entry in result.solved {
    entry.record.is_solved
      and entry.record == progress.record(Edition { shift, number: entry.number })
  }

  // No notebook is left out.
  claim every number: Number {
    edition = Edition { shift, number }
    if not progress.awaits_check(edition) {
      (not is_begun(progress, edition) or result.begun.any(it => it.number == number))
        and (not progress.record(edition).is_solved or result.solved.any(it => it.number == number))
    }
  }

  var found = Listing {}
  for number in 1..=last_number {
    edition = Edition { shift, number }
    if progress.awaits_check(edition) {
      found.unchecked += 1
      continue
    }

    record = progress.record(edition)
    if record.is_solved {
      found.solved.push(Entry { number, record, cords: cord_total })
      continue
    }

    sheet = progress.sheet(edition)
    if record.hints == 0 and sheet == Sheet.blank() { continue }
    if progress.is_given_up(edition) { continue }
    found.begun.push(Entry { number, record, cords: Panel.all.sum(it => sheet.cord_count(it)) })
  }

  found
}

// The notebook that's `distance` further on in the same shift, going round from the last to the
// first.
fn further_on(edition: Edition, distance: Number) -> Edition {
  Edition { ..edition, number: (edition.number - 1 + distance) % last_number + 1 }
}

// Returns none if the rest of the shift is solved, or if the next that may not be awaits its check.
pub fn next_unsolved(progress: Progress, from: Edition) -> Edition? {
  claim if result is some(next) {
    not progress.record(next).is_solved and any distance in 1..last_number {
      next == further_on(from, distance)
        and every nearer in 1..distance { progress.record(further_on(from, nearer)).is_solved }
    }
  }

  claim if result is none and every it: Edition { not progress.awaits_check(it) } {
    every number: Number {
      number == from.number or progress.record(Edition { ..from, number }).is_solved
    }
  }

  for distance in 1..last_number {
    next = further_on(from, distance)
    if progress.awaits_check(next) { return none }
    if not progress.record(next).is_solved { return next }
  }

  prove every number: Number {
    number == from.number or progress.record(Edition { ..from, number }).is_solved
  } by {
    distance = (number - from.number + last_number) % last_number
    if distance > 0 {
      prove further_on(from, distance) == Edition { ..from, number }
    }
  }

  none
}
