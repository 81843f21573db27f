import test_tabs { becomes_true, css, open_tab, wait }
import ./playing { notices, open_with_save }
import ./samples { answer, day, earlier_save, tick }
import ./sheet { Sheet }
import ./wiring { Panel, sockets }

with test_tabs

test "earlier games are checked once, and again without a notice if the verdicts can't be read" {
  set_time_limit(2m)
  straight_across = Sheet.of(Panel.all.flat_map(panel => sockets.map(it => tick(panel, it, it))))
  saved = earlier_save(List.filled_by(500, it => (day(it + 1), straight_across)))
  tab = open_with_save(saved)
  wait(1s)
  for is_damaged in [false, true] {
    if is_damaged { tab.store(:local, "checks", "nonsense", is_heard: false) }
    tab.reload()
    tab.click("Logbook")
    expect tab.has_text(css(".logbook"), "Checking") == is_damaged
    if is_damaged { wait(1s) }
    expect tab.texts(css(".totals dd")) == ["0", "0", "500"]
    expect not tab.has_text(css(".logbook"), "Checking") and notices(tab).is_empty()
    expect tab.stored(:local, "progress") == saved
  }
}

test "earlier games are checked even if the browser can't save" {
  set_time_limit(2m)
  tab = open_with_save(`{}`)
  tab.click("Logbook")
  tab.store(
    :local,
    "progress",
    earlier_save(List.filled_by(160, it => (day(it + 1), answer(day(it + 1))))),
  )
  tab.set_storage_full(true)
  expect tab.has_text(css(".logbook"), "earlier games, which will be listed in a moment.")
  expect becomes_true(5s, () => tab.texts(css(".totals dd")) == ["160", "0", "0"])
  expect not tab.has_text(css(".logbook"), "which will be listed in a moment.")
}

test "games that were solved before the logbook are skipped, however many there are" {
  set_time_limit(2m)
  saved = earlier_save(List.filled_by(120, it => (day(it + 1), answer(day(it + 1)))))
  tab = open_tab("/")
  tab.store(:local, "progress", saved)
  if each(true, false) { tab.reload() }
  expect becomes_true(5s, () => tab.is_visible("Play No. 121"))
}
