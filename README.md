# The Crossed Switchboard

A logic puzzle in a web page. Three telephone panels each join six inputs to six outputs in a hidden
order. The operator's notebook lists test calls, such as "line 2 went through red, then backward
through blue, and rang the baker". Work out all eighteen cords, without ever guessing.

    stet run --watch    # serves it at http://127.0.0.1:8080
    stet test           # needs Node 22.15 or later, and Chromium
    stet prove
    stet release        # writes the site to site/dist

It's written in Stet, whose pages are experimental. It has only been tried in Chromium, and not with
a screen reader.

## How to play

- **Choose a call** in the notebook. The drawing lights it from both ends, as far as your cords go.
- **Tick or cross** a cell of a grid. A click writes with the chosen pen, a right click with the
  other, and doing it again rubs the mark out. You can also drag a cord between two sockets of the
  drawing, or tap one and then the other.
- **Hint** first says where to look, then gives the reasoning, and then offers to write it in.
- **The shifts** get harder. By day, each call is missing just one cord. In the evening, you have to
  find the one number at which two missing cords can meet. At night, that takes crosses too.

Each shift has 9,999 numbered notebooks, which are the same for everyone and can be shared by a
link. Marks are kept in the browser. "How to play" lists the keys.

## What the brief left open

- Inputs, outputs, lines and subscribers share the numbers 1 to 6. A call leaves one panel and
  enters the next at the same number. Going backward, it enters at an output.
- A tick in a row or a column that has one already moves the cord, and the page says so.
- A contradiction is shown once a call is traced to within two panels, or when a row or a column has
  no cell left. So a wrong mark can go unnoticed for a while, though Hint finds it at once.
- "Usable without guessing" means that one call and the marks so far force a new mark. A row or a
  column with one cell left counts as a step too, and the last cords may need that.
- A panel has at most one cord that runs straight across. No puzzle needs you to know it.

## The rules that it keeps

These are proved:

| Rule | Where, in site/src |
|-|-|
| Each input joins exactly one output, and each output exactly one input. | wiring.stet |
| The grids never put two cords in one socket. Writing a mark changes nothing else, except that a tick unplugs the cords in its way. | sheet.stet |
| A trace uses only ticked cords, and stops only where the next one isn't ticked. | trace.stet |
| One wiring accounts for all of a puzzle's calls, and no other does. | puzzle.stet |
| A puzzle counts as solved exactly when the ticks are that wiring's cords. | puzzle.stet |
| Nobody gets stuck. In whatever order you work, an unsolved sheet has either a wrong mark, which Hint finds, or a next step. That step is new, and follows from your marks and at most one call. | puzzle.stet, deduction.stet, stuck.stet |
| A contradiction is never a false alarm. Its marks are on your sheet, and no wiring agrees with them all and with the call that it names. A call that's traced through to the wrong person is always reported. | contradiction.stet |

The setter isn't proved. It proposes notebooks until `Puzzle.of` accepts one, so each puzzle is
checked as it's made, and the proofs are about any that passes. A puzzle has one `Wiring`, which has
no method that changes it, so the wiring is the same for every call.

These are only tested:

- That the setter finds a puzzle. All 29,997 were also made once, by hand.
- That the notebook is in order: each call is usable once those above it have been worked out.
- That each shift is as hard as it says, and has a backward call and one that crosses a panel twice.
- That a blocked call or an empty row or column is reported, and that a full sheet with two cords
  swapped shows a contradiction.
- The wording of hints and contradictions, the drawing, the controls, saving and links.

No test listens to the bell. Saved games and links name only a shift and a number, so a change to
the setter would change their puzzles. A test pins the first notebook of each shift to catch that.

## The code

The rules are in the files above, and setter.stet makes the puzzles. game.stet and hints.stet hold
the state, and progress.stet is what's saved. app.stet puts the views together, each of which has
its style sheet beside it.

It uses Stet's look, icons, dialog, toasts, tooltips, shortcuts and extra/undo. It leaves
extra/data_table and its grid, which are for records that are sorted, filtered and typed into: a
wiring grid is a fixed board of buttons, and the notebook's order is part of the puzzle. It leaves
widgets/list_keys, which moves along one axis, and widgets/tabs, since the shifts choose a puzzle
and have no panels of their own.
