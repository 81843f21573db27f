// Checks earlier games in the background, and answers the two questions that go through a whole
// shift and so need its verdicts. For anything about one notebook, read `saving.progress`.
import storage
import ./checks { Checks }
import ./listing { Listing, listing, next_unsolved }
import ./saving
import ./setter { Edition, Shift }

live checks = storage.slot("checks", Checks(), shows_notice: false)
live checked = saving.progress.with_checks(@checks.value)

pub fn listing_of(shift: Shift) -> Listing { listing(@checked, shift) }

pub fn next_unsolved_after(edition: Edition) -> Edition? { next_unsolved(@checked, edition) }

// A few at a time, so that the game can be played meanwhile.
const checks_at_once = 50

task watch_for_earlier_games {
  run while @checked.is_any_awaiting_check()

  check_earlier_games()
}

action check_earlier_games() {
  skip if running

  loop {
    batch = @checked.awaiting_check(checks_at_once)
    if batch.is_empty() { return }
    check(batch)
    await sleep(10ms)
  }
}

fn check(editions: [Edition]) {
  progress = saving.progress
  @checks.change(found => for each in editions { progress.check(each, edit found) })
}
