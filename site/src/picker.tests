import test_tabs { css, open_tab, wait }
import ./playing {
  cell, chosen_call, click_cells, first_answer, follow_hint, message, open_notebook, open_with_save,
  ticks,
}
import ./samples { solved_save }

with test_tabs

test "each notebook has its own calls, marks and history" {
  tab = open_tab("/")
  tab.click(cell("red-6-4"))
  tab.click(css("#call-15"))
  tab.click("Evening")
  expect tab.count(css(".entry")) == 12 and chosen_call(tab) == "1."
  expect tab.texts(css("#call-1 .backward")) == ["green"]
  expect ticks(tab).is_empty() and tab.is_disabled("Undo")
  tab.click("Day")
  expect ticks(tab) == ["red-6-4"]
}

test "each shift remembers its notebook, and a new visit opens the latest" {
  tab = open_tab("/")
  expect tab.is_disabled("Previous notebook")
  for label in ["Next notebook", "Next notebook", "Night", "Next notebook", "Day"] {
    tab.click(label)
  }

  expect open_notebook(tab) == "Day No. 3" and tab.address() == "/?shift=day&notebook=3"
  tab.click("Night")
  expect open_notebook(open_tab("/")) == "Night No. 2"
}

test "a notebook that was opened by a link is still there after a look at another shift" {
  tab = open_tab("/?shift=night&notebook=500")
  for label in ["Day", "Night"] { tab.click(label) }
  expect open_notebook(tab) == "Night No. 500"
}

type Choice = shift(Shift) | next | previous | reload
type Choices = List<Choice> where it.size <= 8

test "each shift goes back to the notebook that it last showed, however that was opened" (
  linked: Edition,
  choices: Choices,
) {
  set_time_limit(5m)
  tab = open_tab("/?shift={linked.shift.name}&notebook={linked.number}")
  var shift = linked.shift, numbers: List<Int> = [1, 1, 1]
  numbers[Int(shift)] = linked.number
  for choice in choices {
    match choice {
      :shift(chosen) => {
        tab.click(chosen.title)
        shift = chosen
      }
      :next => if numbers[Int(shift)] < 9999 {
        tab.click("Next notebook")
        numbers[Int(shift)] += 1
      }
      :previous => if numbers[Int(shift)] > 1 {
        tab.click("Previous notebook")
        numbers[Int(shift)] -= 1
      }
      :reload => tab.reload()
    }

    expect open_notebook(tab) == "{shift.title} No. {numbers[Int(shift)]}"
  }

  for last in Shift.all {
    tab.click(last.title)
    expect open_notebook(tab) == "{last.title} No. {numbers[Int(last)]}"
  }
}

test "a copied link opens the same puzzle for a friend, without the marks" {
  tab = open_tab("/?shift=night&notebook=9999")
  expect tab.is_disabled("Next notebook")
  tab.click(cell("red-1-1"))
  tab.click("Copy a link to this puzzle")
  (site, query) = (tab.copied() else "").cut('?')
  expect site.starts_with("http") and query == "shift=night&notebook=9999"
  friend = open_tab("/?{query else ""}", browser: "friend")
  expect friend.texts(css(".entry")) == tab.texts(css(".entry")) and ticks(friend).is_empty()
}

test "a link that names no notebook opens the first, and says so" {
  query = each(
    "shift=dawn&notebook=2",
    "shift=night&notebook=0",
    "shift=night&notebook=x",
    "notebook=2",
    "shift=night&notebook=10000",
    "shift=night",
    "shift=&notebook=",
  )
  tab = open_tab("/?{query}")
  expect open_notebook(tab) == "Day No. 1"
  expect tab.is_visible("That link named no notebook. This is Day 1.")
}

test "the notice of a broken link names the notebook that opened, until another is opened" {
  tab = open_tab("/")
  for label in ["Evening", "Next notebook"] { tab.click(label) }
  tab.visit("/?shift=night&notebook=10000")
  wait(1m)
  expect tab.is_visible("That link named no notebook. This is Evening 2.")
  tab.click(each("Next notebook", "Play it"))
  wait(1s)
  expect tab.count(css(".toast")) == 0
}

test "the bare address and a good link get no notice" {
  tab = open_tab(each("/", "/?from=a-friend", "/?shift=day&notebook=1"))
  expect open_notebook(tab) == "Day No. 1" and tab.count(css(".toast")) == 0
}

test "a tab's history survives moves in another notebook" {
  (day, night) = (open_tab("/"), open_tab("/?shift=night&notebook=1"))
  day.click(cell("red-6-4"))
  night.click(cell("blue-1-1"))
  expect ticks(day) == ["red-6-4"] and not day.is_disabled("Undo")
}

test "a solved notebook leads on to the next" {
  tab = open_tab("/")
  click_cells(tab, first_answer)
  tab.click("Play No. 2")
  expect open_notebook(tab) == "Day No. 2" and ticks(tab).is_empty()
  tab.click("Previous notebook")
  tab.click("Try the evening shift")
  expect open_notebook(tab) == "Evening No. 1"
}

test "the winning message offers the one unsolved notebook that's left, or else none" {
  (unsolved, offered) = each<(Int?, List<Text>)>((77, ["Play No. 77"]), (none, []))
  tab = open_with_save(solved_save(List.filled_by(9999, it => it + 1).filter(it => it != unsolved)))
  click_cells(tab, first_answer)
  expect tab.texts(css(".message button")) == ["Try the evening shift"] + offered
}

test "the hints alone solve the night shift" {
  set_time_limit(2m)
  tab = open_tab("/?shift=night&notebook=1")
  while not tab.is_disabled("Hint") {
    follow_hint(tab)
    expect not message(tab).starts_with("Crossed wires!")
  }

  expect ticks(tab)[..6] == ["red-1-6", "red-2-2", "red-3-5", "red-4-3", "red-5-1", "red-6-4"]
  expect tab.is_visible("All in order")
}

test "a hint doesn't follow the player to another notebook" {
  tab = open_tab("/")
  tab.click("Hint")
  expect message(tab).starts_with("Hint.")
  tab.click("Next notebook")
  expect message(tab).starts_with("Call 1.")
}
