import test_tabs { css, open_tab, role }
import ./playing { cell, chosen_call, crosses, message, ticks }

with test_tabs

test "the help opens and closes, and the game's keys do nothing behind it" {
  tab = open_tab("/")
  tab.click("How to play")
  expect tab.count(role(:dialog)) == 1
  expect tab.has_text(role(:dialog), "The logbook lists the notebooks that you’ve begun or solved")
  expect tab.has_text(role(:dialog), "“Give up” rubs out a begun notebook’s marks")
  tab.press("j")
  tab.click("To the switchboard")
  expect tab.count(role(:dialog)) == 0 and chosen_call(tab) == "1."
  tab.press("?")
  expect tab.count(role(:dialog)) == 1
  tab.press("escape")
  expect tab.count(role(:dialog)) == 0
}

test "J and K move through the notebook, and stop at its ends" {
  tab = open_tab("/")
  for key in ["k", "j", "j"] { tab.press(key) }
  expect chosen_call(tab) == "3."
  tab.click(css("#call-15"))
  for key in ["j", "k"] { tab.press(key) }
  expect chosen_call(tab) == "14."
}

test "the other shortcuts do what the help says" {
  tab = open_tab("/")
  tab.press("p")
  tab.click(cell("red-1-1"))
  expect crosses(tab) == ["red-1-1"] and ticks(tab).is_empty()
  tab.press("ctrl+z")
  expect crosses(tab).is_empty()
  tab.press("ctrl+shift+z")
  expect crosses(tab) == ["red-1-1"]
  tab.press("h")
  expect message(tab).starts_with("Hint. Look at call 1.")
}
