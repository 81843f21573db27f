import test_tabs { css, open_tab, role }
import ./playing { cell, chosen_call, crosses, hold, message, read_logbook, ticks }

with test_tabs

test "the help opens and closes, and the game's keys do nothing behind it" {
  tab = open_tab("/")
  tab.click("How to play")
  expect tab.count(role(:dialog)) == 1
  expect tab.has_text(role(:dialog), "The logbook lists the notebooks that you’ve begun or solved")
  expect tab.has_text(role(:dialog), "“Give up” rubs out a begun notebook’s marks")
  tab.press("j")
  tab.click("To the switchboard")
  expect tab.count(role(:dialog)) == 0 and chosen_call(tab) == "1."
  tab.press("?")
  expect tab.count(role(:dialog)) == 1
  tab.press("escape")
  expect tab.count(role(:dialog)) == 0
}

test "J and K move through the notebook, and stop at its ends" {
  tab = open_tab("/")
  for key in ["k", "j", "j"] { tab.press(key) }
  expect chosen_call(tab) == "3."
  tab.click(css("#call-15"))
  for key in ["j", "k"] { tab.press(key) }
  expect chosen_call(tab) == "14."
}

test "the other shortcuts do what the help says" {
  tab = open_tab("/")
  tab.press("p")
  tab.click(cell("red-1-1"))
  expect crosses(tab) == ["red-1-1"] and ticks(tab).is_empty()
  tab.press("ctrl+z")
  expect crosses(tab).is_empty()
  tab.press("ctrl+shift+z")
  expect crosses(tab) == ["red-1-1"]
  tab.press("h")
  expect message(tab).starts_with("Hint. Look at call 1.")
}

test "a held H gives only the nudge, a held P swaps pens once, and a held arrow goes on" {
  tab = open_tab("/")
  hold(tab, "h", 5)
  expect message(tab).starts_with("Hint. Look at call 1.") and tab.is_visible("Explain")
  expect read_logbook(tab)[1..] == ["No. 1, 0 of 18 cords, 1 hint"]
  hold(tab, "p", 1)
  expect tab.texts(css(".tools [aria-pressed=true]")) == ["Cross"]
  tab.focus(cell("red-1-2"))
  hold(tab, "right", 2)
  expect tab.is_focused(cell("red-1-5"))
}
