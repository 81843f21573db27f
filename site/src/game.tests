// Plays in two tabs at once, and compares both with a plain model after every action.
import test_tabs { BrowserTab, css, open_tab }
import ./playing { cell, crosses, give_up_notebook, open_notebook, read_logbook, ticks }

// With only four cells, marks often land on each other or share a socket.
type Corner = Int where 5 <= it <= 6

type Action =
  | mark(Sign, Corner, Corner)
  | hint
  | clear
  | undo
  | redo
  | open(Shift)
  | reload
  | give_up

type Side = left | right
type Turns = List<(Side, Action)> where it.size <= 16

data Marks { ticks: List<Text> = [], crosses: List<Text> = [] }
data ModelTab { shift: Shift = :day, past: List<Marks> = [], future: List<Marks> = [] }

fn shown_in(tab: BrowserTab) -> Marks {
  Marks { ticks: ticks(tab).sorted(), crosses: crosses(tab).sorted() }
}

fn marked(before: Marks, sign: Sign, input: Int, output: Int) -> Marks {
  name = "green-{input}-{output}"
  var after = Marks {
    ticks: before.ticks.filter(it => it != name),
    crosses: before.crosses.filter(it => it != name),
  }

  if sign == :cross and not before.crosses.has(name) { after.crosses.push(name) }
  if sign == :tick and not before.ticks.has(name) {
    for other in 1..=6 {
      after.ticks.retain(it => it != "green-{input}-{other}" and it != "green-{other}-{output}")
    }

    after.ticks.push(name)
  }

  Marks { ticks: after.ticks.sorted(), crosses: after.crosses.sorted() }
}

table first_call(shift: Shift) -> Str {
  :day     => "Call 1. Line 6 went through red, and rang the florist."
  :evening => "Call 1. Line 1 went backward through green, and rang the tailor."
  :night   => "Call 1. Line 1 went through red, then through red, and rang the florist."
}

fn act(tab: BrowserTab, action: Action) {
  match action {
    :mark(:tick, input, output) => tab.click(cell("green-{input}-{output}"))
    :mark(:cross, input, output) => tab.right_click(cell("green-{input}-{output}"))
    :hint => {
      for _ in 0..2 { tab.click("Hint") }
      tab.click(if tab.is_visible("Rub it out") { "Rub it out" } else { "Write it in" })
    }
    :clear => if not tab.is_disabled("Clear the grids") { tab.click("Clear the grids") }
    :undo => tab.press_in("Hint", "ctrl+z")
    :redo => tab.press_in("Hint", "ctrl+shift+z")
    :open(shift) => tab.click(shift.title)
    :reload => tab.reload()
    :give_up => {
      name = open_notebook(tab).replace("No. ", "")
      tab.click("Logbook")
      if tab.is_visible("Give up {name}") { give_up_notebook(tab, name) }
      tab.click("Close the logbook")
    }
  }
}

test "two tabs agree with a plain model, whatever is done in either" (turns: Turns) with test_tabs {
  set_time_limit(5m)
  tabs = [open_tab("/?shift=day&notebook=1"), open_tab("/?shift=day&notebook=1")]
  tabs[0].click("Turn the bell off")
  var kept = [Marks {}, Marks {}, Marks {}], models = [ModelTab {}, ModelTab {}]
  var hints_shown = [0, 0, 0], is_given_up = [false, false, false]
  for (side, action) in turns {
    (here, there) = (Int(side), 1 - Int(side))
    act(tabs[here], action)

    shift = models[here].shift
    before = kept[Int(shift)]
    var after = copy before
    match action {
      :mark(sign, input, output) => after = marked(before, sign, input, output)
      // What a hint writes is proved. Here it only has to count as a move in its own notebook.
      :hint => {
        after = shown_in(tabs[here])
        expect after != before
        hints_shown[Int(shift)] += 1
      }
      :clear => after = Marks {}
      :undo => if models[here].past.pop() is some(earlier) {
        models[here].future.push(replace(edit after, earlier))
      }
      :redo => if models[here].future.pop() is some(later) {
        models[here].past.push(replace(edit after, later))
      }
      :open(next) => if next != shift { models[here] = ModelTab { shift: next } }
      :reload => models[here] = ModelTab { shift }
      :give_up => if before != Marks {} or hints_shown[Int(shift)] > 0 {
        after = Marks {}
        is_given_up[Int(shift)] = true
        for edit model in models {
          if model.shift == shift { model = ModelTab { shift } }
        }
      }
    }

    if after != Marks {} { is_given_up[Int(shift)] = false }
    if after != before {
      if action is :mark(_, _, _) | :hint | :clear {
        models[here].past.push(before)
        models[here].future.clear()
      }

      if models[there].shift == shift { models[there] = ModelTab { shift } }
      kept[Int(shift)] = after
    }

    for index, model in models {
      tab = tabs[index]
      expect tab.name_of(css("#call-1")).starts_with(first_call(model.shift))
      expect shown_in(tab) == kept[Int(model.shift)]
      expect tab.is_disabled("Undo") == model.past.is_empty()
      expect tab.is_disabled("Redo") == model.future.is_empty()
    }
  }

  for index, model in models {
    (marks, count) = (kept[Int(model.shift)], hints_shown[Int(model.shift)])
    rows = read_logbook(tabs[index])[1..]
    counted = if count == 0 { "no hints" } else { count.with_noun("hint", "hints") }
    if is_given_up[Int(model.shift)] or (count == 0 and marks == Marks {}) {
      expect rows.is_empty()
    } else {
      expect rows.join("|") == "No. 1, {marks.ticks.size} of 18 cords, {counted}"
    }
  }
}
