// An earlier game is a sheet that was saved before there was a logbook, and so has no record. If
// it's full, its record is slow to work out, since that takes its puzzle. So whatever goes through
// a whole shift waits for the game to be checked, and for `with_checks` to fill its record in.
part of progress

pub fn Progress.awaits_check(self, edition: Edition) -> Bool { @awaits_check_at(key_for(edition)) }

pub fn Progress.is_any_awaiting_check(self) -> Bool {
  @sheets.any((key, _) => @awaits_check_at(key))
}

fn Progress.awaits_check_at(self, key: Str) -> Bool {
  if @records.has(key) { return false }
  has_every_cord(@sheets.get(key) else return false)
}

// This tries every notebook and not just the saved ones, since a key can't be turned back into its
// edition. That also puts the lowest numbers of every shift first.
pub fn Progress.awaiting_check(self, at_most: Size) -> List<Edition> {
  var found = List<Edition>()
  for number in 1..=last_number {
    for shift in Shift.all {
      if found.size == at_most { return found }
      edition = Edition { shift, number }
      if @awaits_check(edition) { found.push(edition) }
    }
  }

  found
}

fn Progress.verdict_at(self, key: Str, checks: Checks) -> Bool? {
  if not @awaits_check_at(key) { return none }
  checks.verdict(key, try @sheets.get(key))
}

pub fn Progress.check(self, edition: Edition, edit checks: Checks) {
  claim if @awaits_check(edition) {
    @verdict_at(key_for(edition), checks) == @record(edition).is_solved
  }

  claim every other: Edition {
    key = key_for(other)
    other == edition or @verdict_at(key, checks) == @verdict_at(key, old checks)
  }

  letters = @sheets.get(key_for(edition)) else return
  checks.note(key_for(edition), letters, @record(edition).is_solved)
}

// The result is for listing, and is never saved.
pub fn Progress.with_checks(self, checks: Checks) -> Progress {
  claim identical(result, Progress { ..self, records: result.records })
  claim every edition: Edition {
    if @verdict_at(key_for(edition), checks) is some(is_solved) {
      not result.awaits_check(edition)
        and result.record(edition) == Record { hints: none, is_solved }
    } else {
      has_same_record(self, result, edition)
    }
  }

  var records = copy @records
  for key, _ in @sheets {
    invariant every it: Text {
      records.get(it) == match @verdict_at(it, checks) {
        some(is_solved) if not _rest.has(it) => some(Record { hints: none, is_solved })
        else => @records.get(it)
      }
    }

    is_solved = @verdict_at(key, checks) else continue
    records[key] = Record { hints: none, is_solved }
  }

  Progress { ..self, records }
}
