# The Crossed Switchboard

This is a logic puzzle in a web page. Three telephone panels each join six inputs to six outputs in
a hidden order. The operator's notebook lists test calls, such as "line 2 went through red, then
backward through blue, and rang the baker". From those you can work out all eighteen cords, without
ever guessing.

## Your first call

You need Stet, the language that it's written in, and Node 22.15 or later. In this folder, run:

    stet run

1. Open <http://127.0.0.1:8080/?shift=day&notebook=1>. Call 1 is chosen, and says that line 6 went
   through red and rang the florist, who is number 4.
2. So red must join input 6 to output 4. In the red grid, click the cell in row 6 and column 4.
3. The bell rings, and the message says:

   > Call 1 gets through. The florist picks up: “Roses? What have you done this time?”

Press "Next call" to go on. Ctrl+C stops the server.

## How to play

Inputs, outputs, lines and subscribers share the numbers 1 to 6. A call leaves one panel and enters
the next at the same number. Going backward, it enters at an output. A panel has at most one cord
that runs straight across, though no puzzle needs you to know that.

- **Choose a call,** and the drawing lights it from both ends, as far as your cords go. On a phone,
  the "Calls" and "Grids" buttons under the drawing go straight to each.
- **Tick or cross a cell.** A click writes with the chosen pen, a right click with the other, and
  doing it again rubs the mark out. You can also drag a cord between two sockets of the drawing, or
  tap one and then the other. A tick in a row or a column that has one moves the cord, and the page
  says so.
- **A contradiction** names the call and the marks that clash. It shows once a call is traced to
  within two panels, or when a row or a column has no cell left.
- **Hint** says where to look, then gives the reasoning, and then offers to write it in. It finds a
  wrong mark at once.
- **The keys** are listed under "How to play" on the page. The arrows, J, K, Undo and Redo repeat
  while they're held. T, X, P and H act once, and so does Enter on a cell, a hint's button or the
  bell.

There are three shifts. By day, each call is missing just one cord. In the evening, you have to find
the one number at which two missing cords can meet. At night, that takes crosses too. Each shift has
9,999 notebooks, and reopens the one that it last showed. They're the same for everyone, and can be
shared by a link. If a link has a shift or a number but names no notebook, the page says so, and
which one it opened.

### The logbook

For each shift, the logbook lists the begun notebooks and then the solved ones. It also opens any
notebook by its number.

- **A hint counts** once each time that it appears. Explaining or following it adds nothing.
- **A notebook is begun** if it has a mark or a counted hint, and is neither solved nor given up.
- **A notebook is solved** from the first moment that its ticks are the answer. Its *record* is its
  count of hints at that moment, and is "unaided" if there were none. A sign then shows beside its
  number. The winning message gives the record, and offers the shift's next unsolved notebook, going
  round from 9999 to 1.
- **"Give up"** on a begun notebook's row asks first, and then rubs out the marks and takes the row
  away. Any tab that has the notebook open loses its Undo, its Redo and any hint that's showing. The
  count of hints stays, as the question says, or you could read the hints, give up and solve it
  "unaided". If another tab solves it before you confirm, it's left as it is.
- **An earlier game** is one whose marks were saved before there was a logbook. It says "hints not
  recorded" for good, is never unaided, and is listed until it's given up. If its grids had been
  cleared, it has no marks and starts afresh.

Telling whether an earlier game's full grids are the answer takes a millisecond or two. The page
checks each once, in the background, which takes about 7 seconds for 3,000. Meanwhile the logbook
says how many it has yet to list, and "Play No." waits if it would have to pass one.

## Saving

Marks and records are saved in the browser under the key "progress", and are the same in every tab.
What the check of earlier games finds is kept apart, under "checks".

A tab that can't save says so once, and goes on playing. The winning message then says that the win
couldn't be saved, and its row says "Solved, not saved", though the logbook's totals and the sign
beside the number include it. Once there's room, the tab's next move, hint, giving up or change of
notebook saves all that it couldn't, and keeps what other tabs have saved meanwhile.

If both changed the same notebook, the other tab's work goes on top, since it came later. Its mark
wins in a cell or a socket that both used, and its giving up rubs out the unsaved marks. If it solved
the notebook, that stays as it was saved. Otherwise the hints of both count, and an unsaved win is
kept.

### The limits on saving

- Leaving the page loses whatever couldn't be saved, with no further warning.
- A hint that couldn't be saved isn't counted if another tab solves that notebook first.
- A browser that's killed can lose its last minute of moves, hints and records.
- Of two moves or hints in two tabs at the same instant, only one may be kept.
- If the save can't be read, every notebook opens blank and the logbook is empty, without a word.
  The next save keeps the old text under "progress.unread".
- A tab of a version from before "Give up" can't save once a newer one has. It says so until it's
  reloaded, and its hints aren't counted.
- If the site is rolled back to before "Give up", it's the newer tabs that can't save. A notebook
  that was given up is listed again, without its marks, if it had hints or "hints not recorded".
  Rolling back to before the logbook drops the records, and keeps the marks.

## Other limits

- Stet's pages are experimental. This one has only been tried in Chromium, and not with a screen
  reader.
- "Clear the grids" doesn't ask first. Undo brings the marks back, but not after a reload, a change
  of notebook or another tab's move.
- A wrong mark can go unnoticed for a while, since a call with three or four untraced panels is
  never checked. Five steps into a notebook, a wrong tick shows at once a little over half the time
  by day and in the evening, and a third of the time at night.
- In a narrow window, a notice can lie over a cell until it goes or is dismissed.
- An address that names no notebook opens whichever was last used in any tab, so a reload there can
  change the puzzle.

## The rules that must always hold

The next section says how far each of these is proved. A *leg* is one crossing of a panel, and a
call's *gap* is the legs that aren't traced yet.

1. **Each input joins exactly one output,** and each output one input. A puzzle's wiring is the same
   for every call. The grids never put two cords in one socket, and writing a mark changes nothing
   else, except that a tick unplugs the cords in its way.
2. **A puzzle has one answer.** Just one wiring accounts for all of its calls, and it's solved
   exactly when the ticks are that wiring's cords.
3. **Nobody has to guess.** Each call can be used with only marks that follow from the calls above
   it. In whatever order you work, unsolved grids have either a wrong mark, which Hint finds, or a
   step that forces a new mark from your marks and at most one call. A row or a column with one cell
   left is such a step, and the last cords may need it.
4. **A hint is true to its word.** It names a call whose gap is as long as it says, or a row or a
   column with just the hinted cell left, and it names no cell twice. Writing it in adds its marks
   and removes none.
5. **A trace uses only ticked cords.** It follows them from the line as far as they go, and then
   back from the subscriber, without crossing the leg where it first stopped.
6. **A contradiction is never a false alarm.** Its marks are yours, and no wiring agrees with them
   all and with its call. One is always found for a call that reaches the wrong person or is blocked
   in a gap of one or two legs, for a row or a column with no cell left, and for full grids that
   don't fit the calls.
7. **A contradiction blames just the marks involved.** For a call, those are all the cords that
   carried it, and at most one mark that shuts a gap of one leg, or six for two legs. For a row or a
   column, there's one mark against each cell.
8. **Notebooks are kept apart.** Playing or giving up one never changes another's marks or record,
   or hides it. Opening one or looking at the logbook changes none. No move or hint changes which
   notebook is open, and each opens with its own marks and nothing to undo.
9. **A notebook is listed as solved only if its ticks have been the answer,** and from then on its
   record never changes.
10. **A notebook is unaided only if no hint was shown for it,** in any tab, before it was first
    solved. Nothing lowers a count. [The limits on saving](#the-limits-on-saving) are the exceptions
    to this rule.
11. **Nothing is given up unless the player confirms it.** It then stays off the list, through
    reloads and in every tab, until its next mark or hint. Merely opening it doesn't bring it back.
12. **The logbook lists every begun or solved notebook,** in number order and with its own record,
    and no others. Only an earlier game that awaits its check may be left out. The notebook that's
    offered next is unsolved, and all that it skips are solved. Once the checks are over, there's
    none only if the rest of the shift is solved.
13. **Tabs keep each other's work.** A move, an undo or a redo saves just the cells that it changed,
    and unplugs only the cords in their way. A tab that takes in another's marks loses its Undo and
    Redo. One that the player isn't touching never loses or undoes anything that they do in another.
14. **The page says that a win is logged only if its record has been saved.**
15. **The message is always in view,** in any window from 320×320, so a hint that's counted can be
    seen without scrolling. It doesn't move the cell that was just pressed, or grow over it, and a
    long one scrolls within itself.

## What's proved, and what's only tested

### Proved

Rules 1 to 7 are proved of every puzzle that `Puzzle.of` accepts, and a wiring has no method that
could change it. Rules 8 to 13 are proved only of a save as one tab holds it in memory, supposing
that the setter finishes. **That the browser keeps the save, that tabs hear of each other, and that
an untouched tab loses nothing are only tested.** These are proved too:

- A notebook's marks read back as they were kept. Counting a hint adds one to an unsolved notebook's
  count, and no move, check or giving up changes a count. Giving up rubs out an unsolved notebook's
  marks, leaves a solved one as it is, and changes no record. A tab that learns of it has nothing
  left to undo.
- An earlier game has no count, and is solved just if its marks are the answer. Its check finds
  which, and changes no marks and no other record.
- Merging unsaved work with another tab's save leaves every notebook that has none as it was saved.
  In one that has some, a saved win keeps its record, and an unsaved win is kept. A hint in either
  tab means that it isn't unaided, unless the other has saved its win. Unless the other solved it or
  gave it up, the cells that it changed are as it saved them, and the rest keep the unsaved marks
  that no new tick unplugs.
- Once the page has loaded, only the picker, the logbook and the winning message open a notebook.
  Marks are kept only under the notebook that they were made in. Only asking for a hint counts one,
  and none is worded before that. Nothing is given up without a yes to a question. Only a move, a
  hint, and opening or giving up a notebook call the code that writes the save, and besides that
  only the check of earlier games and the bell's switch write to storage. All of this covers any
  control that's added later.

The marks that a contradiction blames needn't be the fewest that would show it, and the page shows
one contradiction at a time. A verdict on an earlier game is trusted when it's read back, if the
marks' checksum is the same.

### Checked as each puzzle is made

The setter isn't proved. It proposes notebooks until `Puzzle.of` accepts one, which takes each call
giving something new in its turn, nothing harder than the shift allows, and full grids at the end.
The setter also checks that an easier shift's reasoning wouldn't do, that there's a backward call,
and that one crosses a panel twice.

### Only tested

No proof says what a view draws, which rule a control calls, or what the browser keeps. So rules 14
and 15 are only tested, and so is all of this:

- **All 29,997 notebooks** are made, and each is as it was published, which saves and links rely on.
  A plain solver that shares none of the game's reasoning checks their order, their difficulty, their
  kinds of call and their straight cords.
- **Saving** is tested through reloads, with old and damaged saves, and with storage that's full or
  blocked. That covers the save's JSON, a tab's hearing of another, the merging of every notebook
  that has unsaved work, and that an untouched tab never writes the save. It also covers that the
  check of earlier games and the bell write only under keys of their own.
- **Play in two tabs** agrees with plain models of the marks, Undo, Redo, hints, giving up, shifts
  and the logbook, even when the tabs miss each other's saves. A hint adds just one to the open
  notebook's count, and never stays up once it's wrong or used up.
- **The logbook** has the right totals and counts of cords, and looking at it saves nothing. "Play
  No." goes upward and round. "Give up" asks about the right notebook, and then the focus goes to a
  neighboring row or stays in the logbook. Opening it and giving up each take under a second with
  3,000 earlier games, and so does opening it with every notebook solved.
- **The layout** keeps each kind of message and its buttons in view, and every cell and call within
  reach, at 24 window sizes. Nothing covers the focus in a narrow or short window. The game fits
  without scrolling at 77 sizes from 1121×660 to 1920×1000, with the test machine's fonts, and a
  smaller window may scroll. Each state of a cell looks different and shows the focus, in a
  high-contrast theme too.
- **The words, the drawing, the controls, held keys and links** are read back from the page. No test
  listens to the bell.

## Working on it

    stet run --watch     # serves the page, and rebuilds it as you edit
    stet test            # needs Chromium
    stet test --scripts  # also runs the scripts in test/, which need Python 3.10 or later
    stet prove
    stet release         # writes the site to site/dist

The tests make the notebooks in native code, and players get JavaScript. So after upgrading Stet, run
slow/notebooks-in-javascript.sh too.

The code is in site/src, with each file's tests and styles beside it, and its claims inside it.

| For | Read |
|-|-|
| The puzzle, and rules 1 to 7 | wiring.stet, sheet.stet, trace.stet, deduction.stet, stuck.stet, puzzle.stet, contradiction.stet and setter.stet |
| What a save holds, and rules 8 to 13 | progress.stet with its parts merging.stet and earlier_games.stet, and record.stet, letters.stet, checks.stet, play.stet and listing.stet |
| The page's state | saving.stet for the save, game.stet for the open notebook, hints.stet, and checker.stet for the background check |
| The page | app.stet for the views and the claims on every control, app.css for the four layouts, and keys.stet |
| What the tests share | playing.tests, samples.tests and test/switchboard.py |

The page uses Stet's look, icons, dialog, toasts, tooltips, shortcuts and extra/undo, and the logbook
uses widgets/tabs and extra/data_table. The grids and the calls leave extra/data_table and its grid,
which are for records that are sorted, filtered and typed into: a wiring grid is a fixed board of
buttons, and the calls' order is part of the puzzle. The grids leave widgets/list_keys, which moves
along one axis. The picker leaves widgets/tabs, since its shifts have no panels of their own.
