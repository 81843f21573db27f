import test_tabs { css, open_tab }

with test_tabs

test "the notebook lists each call's line, panels and subscriber" {
  tab = open_tab("/")
  expect tab.count(css(".entry")) == 15
  expect tab.texts(css("#call-7 .socket")) == ["2", "4"]
  expect tab.has_text(css("#call-7 .rings"), "florist")
  expect tab.texts(css("#call-7 .leg")) == ["red", "green", "blue"]
  expect tab.texts(css("#call-7 .backward")) == ["blue"]
  expect tab.attribute(css("#call-7"), "aria-label")
    == "Call 7. Line 2 went through red, then through green, then backward through blue, and rang the florist."
}

test "one call is chosen at a time" {
  tab = open_tab("/")
  expect tab.texts(css("[aria-current] .ordinal")) == ["1."]
  tab.click(css("#call-12"))
  expect tab.texts(css("[aria-current] .ordinal")) == ["12."]
}
