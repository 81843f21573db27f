import test_tabs { css, wait, open_tab }
import ./playing { open_with_save }
import ./samples { answer, day, earlier_save }

with test_tabs

test "the notebook lists each call's line, panels and subscriber" {
  tab = open_tab("/")
  expect tab.count(css(".entry")) == 15
  expect tab.texts(css("#call-7 .socket")) == ["2", "4"]
  expect tab.has_text(css("#call-7 .rings"), "florist")
  expect tab.texts(css("#call-7 .leg")) == ["red", "green", "blue"]
  expect tab.texts(css("#call-7 .backward")) == ["blue"]
  expect tab.attribute(css("#call-7"), "aria-label")
    == "Call 7. Line 2 went through red, then through green, then backward through blue, and rang the florist."
}

test "one call is chosen at a time" {
  tab = open_tab("/")
  expect tab.texts(css("[aria-current] .ordinal")) == ["1."]
  tab.click(css("#call-12"))
  expect tab.texts(css("[aria-current] .ordinal")) == ["12."]
}

test "the stamp covers no call, as it lands or afterward" {
  (width, height) = each((320, 600), (481, 700), (900, 1100), (1121, 660), (1920, 1000))
  tab = open_with_save(earlier_save([(day(1), answer(day(1)))]))
  tab.resize(width, height)
  for _ in 0..2 {
    stamp = tab.bounding_box(css(".stamp"))
    expect not tab.bounding_boxes(css(".entry")).any(call => call.overlaps(stamp))
    expect not tab.overflows_horizontally(css("html"))
    wait(2s)
  }
}
