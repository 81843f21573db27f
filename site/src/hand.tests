import test_tabs { BrowserTab, css, open_tab }
import ./playing { open_on_phone, ticks }

with test_tabs

// Call 7 goes through red and green, and then backward through blue.
fn open_call_seven() -> BrowserTab {
  tab = open_tab("/")
  tab.click(css("#call-7"))

  // Asking for a box moves the test to a real browser, where the pointer has a place.
  expect tab.bounding_box(css(".board")).width > 0.0
  tab
}

test "dragging across a panel ticks its cord, from either side and either way round" {
  tab = open_call_seven()
  tab.drag(css("#entry-1-2"), css("#exit-1-1"))
  tab.drag(css("#exit-2-4"), css("#entry-2-1"))
  tab.drag(css("#entry-3-6"), css("#exit-3-1"))
  expect ticks(tab) == ["red-2-1", "blue-1-6", "green-1-4"]

  // Plugging in a cord that's there already leaves it there.
  tab.drag(css("#entry-1-2"), css("#exit-1-1"))
  expect ticks(tab).size == 3 and tab.count(css(".loose")) == 0
}

test "a cord that's dropped on another panel, on its own side or on no socket is put away" {
  tab = open_call_seven()
  for target in ["#exit-2-1", "#entry-1-5", "#lamp-4", "h1"] {
    tab.drag(css("#entry-1-2"), css(target))
    expect tab.count(css(".loose")) == 0
  }

  expect ticks(tab).is_empty()
}

test "a cord that's in hand is put away by a second press, or by choosing another call" {
  tab = open_call_seven()
  tab.click(css("#entry-3-2"))
  expect tab.count(css(".loose")) == 1 and tab.count(css(".offered[id^=exit-3]")) == 6
  tab.click(css("#entry-3-2"))
  expect tab.count(css(".loose")) == 0
  tab.click(css("#entry-3-2"))
  tab.press_in(css("#call-1"), "enter")
  tab.click(css("#exit-1-4"))
  expect ticks(tab).is_empty()
}

test "on a phone, two taps plug in a cord, and an interrupted drag doesn't" {
  tab = open_on_phone(390, 800)
  tab.finger_down(css("#entry-1-1"), 8.0, 8.0)
  tab.finger_move(css("#exit-1-2"), 8.0, 8.0)
  tab.cancel_touch()
  expect tab.count(css(".loose")) == 0
  tab.tap(css("#entry-1-6"))
  tab.tap(css("#exit-1-4"))
  expect ticks(tab) == ["red-6-4"]
}
