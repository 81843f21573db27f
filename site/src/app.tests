import test_tabs { css, open_blank_tab, open_tab }
import ./playing { cell }

with test_tabs

test "on a phone nothing is cut off, and the drawing and the tools stay in view" {
  width = each(340, 390)
  tab = open_blank_tab()
  tab.add_touch_screen()
  tab.resize(width, 760)
  tab.visit("/?shift=night&notebook=1")
  tab.tap(css("#call-8"))
  tab.tap(cell("green-6-6"))
  expect not tab.overflows_horizontally(css("html"))
  for target in [css(".board"), css(".message"), "Hint"] {
    box = tab.bounding_box(target)
    expect box.y >= 0.0 and box.y + box.height <= 760.0 and box.x + box.width <= F64(width)
  }
}

test "on a laptop the whole game fits without scrolling" {
  (width, height) = each((1130, 800), (1280, 800), (1366, 660), (1920, 1000))
  tab = open_tab("/")
  tab.resize(width, height)
  for target in [css("#call-15"), css(".tools")] {
    box = tab.bounding_box(target)
    expect box.y + box.height <= F64(height)
  }
}

test "no run of clicks, keys and reloads breaks the page" {
  set_time_limit(3m)
  open_tab(each("/", "/?shift=night&notebook=7")).run_random_steps(150)
}
