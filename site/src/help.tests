import test_tabs { open_tab, role }
import ./playing { chosen_call }

with test_tabs

test "the help opens and closes, and the game's keys do nothing behind it" {
  tab = open_tab("/")
  tab.click("How to play")
  expect tab.count(role(:dialog)) == 1
  expect tab.has_text(role(:dialog), "The logbook lists the notebooks that you’ve begun or solved")
  expect tab.has_text(role(:dialog), "“Give up” rubs out a begun notebook’s marks")
  tab.press("j")
  tab.click("To the switchboard")
  expect tab.count(role(:dialog)) == 0 and chosen_call(tab) == "1."
  tab.press("?")
  expect tab.count(role(:dialog)) == 1
  tab.press("escape")
  expect tab.count(role(:dialog)) == 0
}
