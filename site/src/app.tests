import test_tabs { BrowserTab, css, open_tab }
import ./playing {
  cell, click_cells, first_answer, follow_hint, message, open_on_phone, open_with_save,
}
import ./samples { Grids, answer, day, earlier_save }

with test_tabs

fn is_in_window(tab: BrowserTab, target: Str, height: Int) -> Bool {
  box = tab.bounding_box(target)
  box.y >= 0.0 and box.y + box.height <= F64(height)
}

// The drawing, the message and the tools can lie over whatever scrolls past them.
fn is_covered(tab: BrowserTab, selector: Str) -> Bool {
  covers = ":is(.drawing, .message-place, .tools-place)"
  if tab.count(css("{covers} {selector}")) == 1 { return false }
  box = tab.bounding_box(css(selector))
  tab.bounding_boxes(css(covers)).any(cover => cover.overlaps(box))
}

test "on a phone nothing is cut off, and the drawing and the tools stay in view" {
  width = each(340, 390)
  tab = open_on_phone(width, 760, "/?shift=night&notebook=1")
  tab.tap(css("#call-8"))
  tab.tap(cell("green-6-6"))
  expect not tab.overflows_horizontally(css("html"))
  for target in [css(".board"), css(".message"), "Hint"] {
    box = tab.bounding_box(target)
    expect is_in_window(tab, target, 760) and box.x + box.width <= F64(width)
  }
}

test "on a phone one tap goes to the calls, and one goes back to the grids" {
  (width, height) = each((340, 580), (390, 760), (375, 550), (740, 340))
  tab = open_on_phone(width, height)
  expect tab.bounding_box("Calls").y < tab.bounding_box(css(".grids")).y
  expect not is_in_window(tab, css("#call-1"), height) or is_covered(tab, "#call-1")
  tab.tap("Calls")
  expect is_in_window(tab, css("#call-1"), height) and not is_covered(tab, "#call-1")
  tab.tap(css("#call-15"))
  tab.tap("Grids")
  expect is_in_window(tab, cell("red-1-1"), height) and not is_covered(tab, "#cell-red-1-1")
  expect tab.address() == "/"
  tab.resize(1280, 800)
  expect not tab.is_visible("Calls")
}

// The message in this hint is as long as any that following the hints leads to.
fn open_long_hint() -> BrowserTab {
  tab = open_tab("/?shift=night&notebook=2")
  for _ in 0..2 { follow_hint(tab) }
  for label in ["Hint", "Explain"] { tab.click(label) }
  expect message(tab).contains("Meeting at 2 or 4 would put two cords in one socket.")
  tab
}

// Call 12 has four legs, so it can blame eight marks, which is the most that any call can.
fn open_long_contradiction() -> BrowserTab {
  tab = open_tab("/?shift=night&notebook=1")
  click_cells(tab, ["blue-1-3", "green-4-2"])
  for output in 1..=6 { tab.right_click(cell("red-1-{output}")) }
  tab.click(css("#call-12"))
  expect tab.count(css(".message .mark")) == 8
  tab
}

test "in a narrow window a long hint doesn't cover the cell that has the focus" {
  tab = open_long_hint()
  tab.resize(390, 640)
  tab.focus(cell("red-1-1"))
  for _ in 0..5 {
    tab.press("down")
    expect not is_covered(tab, ":focus")
  }
}

test "in a narrow window nothing covers the focus, wherever the keys take it" {
  set_time_limit(5m)
  tab = if each(true, false) { open_long_hint() } else { open_long_contradiction() }
  (width, height) = each((340, 580), (641, 580), (1120, 745), (340, 400), (1280, 320))
  tab.resize(width, height)
  tab.focus(css("#call-1"))
  for (key, goal) in [("tab", ".tools-place :focus"), ("shift+tab", "#call-1:focus")] {
    while tab.count(css(goal)) == 0 {
      tab.press(key)
      expect not is_covered(tab, ":focus")
      if tab.count(css(".cell:focus")) == 0 { continue }
      for _ in 0..5 {
        tab.press(if key == "tab" { "down" } else { "up" })
        expect not is_covered(tab, ":focus")
      }
    }
  }
}

// These include both sides of each height at which the layout changes.
const laptop_widths = [1121, 1130, 1280, 1366, 1440, 1536, 1920]
const laptop_heights = [660, 700, 736, 737, 739, 740, 768, 800, 830, 900, 1000]

// The sizes at which something ends outside the window, even if it's only the page's margin.
fn sizes_that_scroll(tab: BrowserTab) -> List<(Int, Int)> {
  var sizes = List<(Int, Int)>()
  for width in laptop_widths {
    for height in laptop_heights {
      tab.resize(width, height)
      boxes = ["li:last-child .entry", ".tools", ".exchange"].map(it => tab.bounding_box(css(it)))
      is_too_tall = boxes.any(box => box.y + box.height > F64(height))
      if is_too_tall or tab.overflows_horizontally(css("html")) { sizes.push((width, height)) }
    }
  }

  sizes
}

test "on a laptop the whole game fits without scrolling" {
  set_time_limit(3m)
  tab = open_tab(each("/", "/?shift=day&notebook=9999"))
  expect tab.count(css(".entry")) == 15
  expect sizes_that_scroll(tab) == []
}

test "on a laptop it still fits with two cords missing, with a long hint, or once it's solved" {
  set_time_limit(12m)
  tab = open_tab("/?shift=night&notebook=1")
  expect message(tab).contains("two cords are missing") and sizes_that_scroll(tab) == []
  while not message(tab).contains("would put two cords in one socket") {
    tab.click(if tab.is_visible("Write it in") { "Write it in" } else { "Hint" })
  }

  expect sizes_that_scroll(tab) == []
  tab.click("Day")
  click_cells(tab, first_answer)
  expect tab.is_visible("All in order") and sizes_that_scroll(tab) == []
}

test "on a laptop it still fits with the longest number, its sign and the longest record" {
  set_time_limit(3m)
  saved = earlier_save([(day(9998), answer(day(9998)))])
  tab = open_with_save(saved, "/?shift=day&notebook=9998")
  expect message(tab).ends_with("hints not recorded.") and sizes_that_scroll(tab) == []
}

test "on a laptop it still fits with a long contradiction" {
  set_time_limit(3m)
  expect sizes_that_scroll(open_long_contradiction()) == []
}

test "no run of clicks, keys and reloads breaks the page" {
  set_time_limit(3m)
  open_tab(each("/", "/?shift=night&notebook=7")).run_random_steps(150)
}

test "in a short window a contradiction and a hint are in view, and the pressed cell stays put" {
  set_time_limit(2m)
  (width, height) = each((1093, 525), (844, 390), (375, 553), (568, 320))
  tab = open_tab("/")
  tab.resize(width, height)
  tab.click("Grids")
  place = tab.bounding_box(cell("red-6-3"))
  tab.point_at(cell("red-6-3"), 5.0, 5.0)
  tab.pointer_down()
  tab.pointer_up()
  expect is_in_window(tab, css(".message strong", text: "Crossed wires!"), height)
  expect tab.bounding_box(cell("red-6-3")) == place
  expect not tab.bounding_box(css(".message-place")).overlaps(place)

  for key in ["t", "h"] { tab.press(key) }
  expect message(tab).starts_with("Hint. Look at call 1.")
  expect is_in_window(tab, css(".message p"), height) and is_in_window(tab, "Explain", height)
  tab.click("Explain")
  expect is_in_window(tab, "Write it in", height) and not tab.overflows_horizontally(css("html"))
}

test "in the smallest window a long hint scrolls within the message, and the next starts at its top" {
  tab = open_tab("/?shift=night&notebook=2")
  tab.resize(320, 320)
  for _ in 0..2 { follow_hint(tab) }
  for label in ["Hint", "Explain"] { tab.click(label) }
  expect is_in_window(tab, "Write it in", 320)

  (words, title) = (css(".message p"), css(".message strong"))
  (frame, top) = (tab.bounding_box(words), tab.bounding_box(title).y - tab.bounding_box(words).y)
  expect tab.bounding_boxes(css(".message .mark")).any(mark => not mark.overlaps(frame))
  tab.scroll_by(words, 0.0, 1000.0)
  expect tab.bounding_box(words) == frame and not tab.bounding_box(title).overlaps(frame)
  expect tab.bounding_boxes(css(".message .mark")).last()?.overlaps(frame) == true

  tab.click("Write it in")
  expect message(tab).starts_with("Call 1. Line 4 rang the baker, but two cords are missing.")
  expect tab.bounding_box(title).y - tab.bounding_box(words).y == top
}
