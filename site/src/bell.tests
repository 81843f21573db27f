import test_tabs { css, open_tab }
import ./playing { cell }

test "the bell stays off after a reload, and a call gets through either way" with test_tabs {
  tab = open_tab("/")
  tab.click(cell("red-6-4"))
  tab.click("Turn the bell off")
  tab.reload()
  expect tab.is_visible("Turn the bell on")
  tab.click(cell("blue-1-6"))
  expect tab.texts(css(".tally")) == ["2 of 15 get through"]
}
