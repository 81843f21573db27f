import test_tabs { BrowserTab, css, open_tab }
import ./playing { cell, chosen_call, crosses, hold, message, read_logbook, ticks }

with test_tabs

test "J and K move through the notebook, and stop at its ends" {
  tab = open_tab("/")
  for key in ["k", "j", "j"] { tab.press(key) }
  expect chosen_call(tab) == "3."
  tab.click(css("#call-15"))
  for key in ["j", "k"] { tab.press(key) }
  expect chosen_call(tab) == "14."
}

test "the other shortcuts do what the help says" {
  tab = open_tab("/")
  tab.press("p")
  tab.click(cell("red-1-1"))
  expect crosses(tab) == ["red-1-1"] and ticks(tab).is_empty()
  tab.press("ctrl+z")
  expect crosses(tab).is_empty()
  tab.press("ctrl+shift+z")
  expect crosses(tab) == ["red-1-1"]
  tab.press("h")
  expect message(tab).starts_with("Hint. Look at call 1.")
}

test "a held T ticks once, and a second press rubs the tick out" {
  tab = open_tab("/")
  tab.click(cell("red-1-1"))
  tab.focus(cell("red-1-2"))
  hold(tab, "t", 5)
  expect ticks(tab) == ["red-1-2"]
  tab.press("ctrl+z")
  expect ticks(tab) == ["red-1-1"]
  tab.press("t")
  expect ticks(tab) == ["red-1-2"]
  tab.press("t")
  expect ticks(tab).is_empty()
}

test "a held H gives only the nudge, a held P swaps pens once, and a held arrow goes on" {
  tab = open_tab("/")
  hold(tab, "h", 5)
  expect message(tab).starts_with("Hint. Look at call 1.") and tab.is_visible("Explain")
  expect read_logbook(tab)[1..] == ["No. 1, 0 of 18 cords, 1 hint"]
  hold(tab, "p", 1)
  expect tab.texts(css(".tools [aria-pressed=true]")) == ["Cross"]
  tab.focus(cell("red-1-2"))
  hold(tab, "right", 2)
  expect tab.is_focused(cell("red-1-5"))
}

fn game_in(tab: BrowserTab) -> List<Text> {
  tab.texts(css(".message, .tools [aria-pressed=true], #help-title"))
    + [chosen_call(tab), tab.name_of(css(":focus")), tab.stored(:local, "progress") else ""]
}

// The game after some presses of a key, which each repeat so many times, and then after an Undo.
fn after_presses(target: Str, key: Str, presses: Int, repeats: Int) -> List<Text> {
  tab = open_tab("/", browser: "{presses} and {repeats}")
  for label in ["Turn the bell off", css("#call-8")] { tab.click(label) }
  for row in 1..=6 { tab.right_click(cell("green-{row}-{row}")) }
  for _ in 0..3 { tab.click("Undo") }
  if target == "Explain" { tab.click("Hint") }
  tab.focus(target)
  keys = key.split('+').list()
  (modifiers, last) = (keys[..keys.size - 1], keys[keys.size - 1])
  for modifier in modifiers { tab.key_down(modifier) }
  for _ in 0..presses { hold(tab, last, repeats) }
  for modifier in modifiers { tab.key_up(modifier) }
  seen = game_in(tab)
  tab.press("ctrl+z")
  seen + game_in(tab)
}

const repeating_keys = ["up", "down", "left", "right", "j", "k", "ctrl+z", "ctrl+shift+z"]

test "a key that's held acts once, unless it's one that steps along" {
  set_time_limit(2m)
  listed = commands.map(it => it.keys.replace("mod", "ctrl"))
  in_a_grid: List<Text> = [
    "t", "shift+t", "x", "enter", "shift+enter", "space", "up", "down", "left", "right",
  ]
  presses = (listed + in_a_grid).map(key => (cell("red-3-3"), key))
    + ["Hint", "Explain", "Turn the bell on"].map(label => ("{label}", "enter"))
  (target, key) = presses[each(0..20)]
  expect presses.size == 20
  times = if repeating_keys.has(key) { 2 } else { 1 }
  expect after_presses(target, key, 1, 1) == after_presses(target, key, times, 0)
}
