# The Crossed Switchboard

A logic puzzle in a web page. Three telephone panels each join six inputs to six outputs in a hidden
order. The operator's notebook lists test calls, such as "line 2 went through red, then backward
through blue, and rang the baker". Work out all eighteen cords, without ever guessing.

    stet run --watch    # serves it at http://127.0.0.1:8080
    stet test           # needs Node 22.15 or later, and Chromium
    stet test --scripts # also needs Python 3.10 or later
    stet prove
    stet release        # writes the site to site/dist

It's written in Stet, whose pages are experimental. It has only been tried in Chromium, and not with
a screen reader.

## How to play

- **Choose a call** in the notebook. The drawing lights it from both ends, as far as your cords go.
- **Tick or cross** a cell of a grid. A click writes with the chosen pen, a right click with the
  other, and doing it again rubs the mark out. You can also drag a cord between two sockets of the
  drawing, or tap one and then the other.
- **Hint** first says where to look, then gives the reasoning, and then offers to write it in.
- **On a phone,** the "Calls" and "Grids" buttons under the drawing go straight to each.
- **The message** that has hints, contradictions and the win stays in view in any window from
  320×320. It doesn't move the cell that was just pressed, or grow over it, and a long one scrolls
  within itself.
- **The shifts** get harder. By day, each call is missing just one cord. In the evening, you have to
  find the one number at which two missing cords can meet. At night, that takes crosses too.

Each shift has 9,999 numbered notebooks, which are the same for everyone and can be shared by a
link. If a link has a shift or a number but names no notebook, the page says so, and which one it
opened. Marks are kept in the browser. "How to play" lists the keys. T, X, P and H act once however
long they're held, and so does Enter on a cell, a hint's button or the bell. The arrows, J, K, Undo
and Redo repeat.

## The logbook

It's kept with the marks, and is the same in every tab. For each shift it lists the begun notebooks
and then the solved ones, and opens any notebook by its number.

- **A hint counts** once each time that it appears. Explaining or following it adds nothing, and
  nothing lowers the count.
- **A notebook is solved** from the first moment that its ticks are the answer. Its record is the
  count as it stood then, and is "unaided" if that was none. A sign then shows beside its number.
- **A notebook is begun** if it isn't solved, and has a mark or a counted hint, unless it's given up.
- **A notebook with marks from before the logbook** is listed until it's given up, with "hints not
  recorded", and is never unaided. One whose grids had been cleared has no marks, so it starts afresh.
- **"Give up"** on a begun notebook's row asks first. It then rubs out the marks and takes the row
  away, and any tab that has the notebook open loses its Undo, its Redo and any hint that's showing.
  The next mark or hint lists it again. If another tab solves it before the player confirms, it's
  left as it is.
- **A notebook that's given up keeps its count of hints,** or its "hints not recorded", and the
  question says so. Otherwise a player could read the hints, give up, and solve it "unaided".
- **The winning message** gives the record, and offers the shift's next unsolved notebook, going
  round from 9999 to 1. While the record isn't saved, the message says so in place of "Logged", and
  the notebook's row says "Solved, not saved".
- **A tab that can't save** goes on playing. Once there's room, its next move, hint, giving up or
  change of notebook saves all that it couldn't, and keeps what other tabs have saved meanwhile.
- **Where both changed the same notebook, the other tab's work goes on top of the unsaved work,**
  since it came later. So its mark wins in a cell or a socket that both used, and its giving up rubs
  out the unsaved marks. If it solved the notebook, that stays as it was saved. Otherwise the hints
  of both count, and an unsaved win is kept.

These must always hold:

- A notebook is listed as solved only if its ticks have been the answer, and from then on its record
  never changes.
- A notebook is unaided only if no hint was shown for it, in any tab, before it was first solved.
  The limits on saving, under "Limits", are the exceptions to this.
- Playing one notebook never changes another's marks or record, and looking at the logbook changes
  none.
- Nothing is given up unless the player confirms it.
- Giving up one notebook never changes another's marks or record.
- A notebook that's been given up stays off the list, through reloads and in every tab, until it's
  played again. Merely opening it doesn't bring it back.
- A tab that the player isn't touching never loses or undoes anything that they do in another.
- The page says that a notebook is logged as solved only if that record has been saved.
- Whenever a hint is counted, the player can see it without scrolling.

## Limits

- **A crash can lose work.** A browser that's killed can lose its last minute of moves, hint counts
  and records. Of two moves or hints in two tabs at the same instant, only one may be kept.
- **Trouble with saving is quiet.** If storage is full, the page says so once, and doesn't warn
  again on leaving, which loses what wasn't saved. Other tabs can't know of that work either, so a
  notebook that's solved in one of them meanwhile is logged without its unsaved hints. If a save
  can't be read, every notebook opens blank and the logbook is empty, without a word, though the
  text is kept under "progress.unread".
- **Earlier games are checked once.** Telling whether a full sheet from before the logbook is the
  answer takes a millisecond or two, so the page does that in the background: about 7 seconds for
  3,000. Meanwhile the logbook opens as usual and says how many it has yet to list, and "Play No."
  waits if it would have to pass one. What it finds is kept under "checks", apart from the save.
- **Older versions don't know all that's saved.** A tab from before "Give up" says that it can't
  save once this version has, until it's reloaded, and its hints aren't counted. After a rollback
  that far, it's this version's open tabs that can't save. Rolling the site back to before "Give up"
  lists a given-up notebook again, without its marks, if it had hints or "hints not recorded".
  Rolling back to before the logbook drops the records, and keeps the marks.
- **"Clear the grids" doesn't ask first.** Undo brings the marks back, but not after a reload, a
  change of notebook or another tab's move.
- **A contradiction can take a while to show.** A call with a gap of three or four legs is never
  checked. Five steps into a notebook, a wrong tick shows at once a little over half the time by day
  and in the evening, and a third of the time at night.
- **A notice can lie over a cell** in a narrow window, until it goes or is dismissed.
- **An address that names no notebook** opens whichever was last used in any tab, so a reload there
  can change the puzzle.

## What the brief left open

- Inputs, outputs, lines and subscribers share the numbers 1 to 6. A call leaves one panel and
  enters the next at the same number. Going backward, it enters at an output.
- A tick in a row or a column that has one already moves the cord, and the page says so.
- A contradiction is shown once a call is traced to within two panels, or when a row or a column has
  no cell left. So a wrong mark can go unnoticed for a while, though Hint finds it at once.
- "Usable without guessing" means that one call and the marks so far force a new mark. A row or a
  column with one cell left counts as a step too, and the last cords may need that.
- A panel has at most one cord that runs straight across. No puzzle needs you to know it.

## The rules that it keeps

### Proved

Of the puzzle, where a "leg" is one crossing of a panel, a call's "gap" is the legs that aren't traced
yet, and a "sheet" is the marks in a notebook's three grids:

| Rule | Where, in site/src |
|-|-|
| Each input joins exactly one output, and each output exactly one input. | wiring.stet |
| The grids never put two cords in one socket. Writing a mark changes nothing else, except that a tick unplugs the cords in its way. | sheet.stet |
| A trace uses only ticked cords. It follows them leg by leg from the line, as far as they go. It then does the same back from the subscriber, but never crosses the leg where it first stopped. | trace.stet |
| One wiring accounts for all of a puzzle's calls, and no other does. | puzzle.stet |
| The notebook is in order. Each call can be used with only marks that follow from the calls above it. | puzzle.stet |
| A puzzle counts as solved exactly when the ticks are that wiring's cords. | puzzle.stet |
| Nobody gets stuck. In whatever order you work, an unsolved sheet has either a wrong mark, which Hint finds, or a next step. That step is new, and follows from your marks and at most one call. | puzzle.stet, deduction.stet, stuck.stet |
| A hinted step names a call that's in the notebook and has a gap of as many legs as the step says, or a row or a column with just the hinted cell left. It names no cell twice. Writing it in adds its marks and removes none. | puzzle.stet, deduction.stet |
| A contradiction is never a false alarm. Its marks are on your sheet, and no wiring agrees with them all and with the call that it names. A sheet without mistakes has none. | contradiction.stet |
| A contradiction blames just the cords involved. For a call, those are all the cords that carried it, and marks that shut its gap: at most one for a gap of one leg, or six for two. For a row or a column, it's one mark against each of that socket's cells. | contradiction.stet |
| A contradiction is always found for a call that reaches the wrong person or is blocked in a gap of one or two legs, for a row or a column with no cell left, and for a whole wiring that doesn't fit the calls. | contradiction.stet |

Of the marks and the logbook, as one tab holds them in memory. **That the browser then keeps them
isn't proved,** and "Limits" says when it doesn't. The rules about moves, hints and giving up are of
one save at a time. Putting unsaved work together with another tab's save has its own two rows.

| Rule | Where, in site/src |
|-|-|
| A notebook's marks read back as they were kept, and keeping them changes no other notebook's. | progress.stet, play.stet |
| Saving a move, an undo or a redo writes just the cells that it changed. Any other marks that it finds in the save stay, unless a new tick unplugs them. | play.stet |
| A notebook becomes solved exactly when a sheet that's kept for it is the answer, with the count that it had then. From then on its record never changes. | progress.stet |
| Counting a hint adds one to an unsolved notebook's count, if it has a count, and nothing else changes a count. A notebook with a counted hint, or with "hints not recorded", never becomes unaided. | progress.stet |
| Marks from before the logbook have no count, and are solved just if they're the answer. A check finds which, and is listed with "hints not recorded". It changes no marks and no other record. | progress.stet |
| A move or a hint changes no other notebook's record, and noting that one was opened changes none. | progress.stet, play.stet |
| Giving up an unsolved notebook rubs out its marks, and leaves a solved one as it is. It changes no other notebook's marks, hides no other, and changes no record, not even its own. | progress.stet |
| A notebook that's given up isn't listed as begun. Its next mark or hint ends that, and nothing else does. | progress.stet, listing.stet |
| Putting unsaved work together with another tab's save leaves every notebook that has none just as it was saved. | progress.stet |
| In a notebook that has some, a saved win keeps its record, an unsaved win is kept, and a hint in either tab means that it isn't unaided, unless the other has saved its win. Unless the other tab solved it or gave it up, each cell that it changed is as it saved it, and the rest keep the unsaved marks, unless a new tick unplugs them. That this is done for every such notebook is only tested. | progress.stet, record.stet |
| A shift's lists are in number order, and have each begun or solved notebook with its own record, and no others. Only an earlier game that awaits its check may be left out. | listing.stet |
| The notebook that's offered next is unsolved, and all that it skips are solved. Once earlier games are checked, there's none only if the rest of the shift is solved. | listing.stet |
| No move, undo or redo changes which notebook is open. A notebook opens with its own saved marks and nothing to undo. It's reset in the same way when a tab takes in another's marks, or learns that it's been given up. | play.stet |

A puzzle has one `Wiring`, which has no method that changes it, so it's the same for every call.

These are proved in app.stet of every control, including any that's added later:

- Once the page has loaded, only the picker, the logbook and the buttons of a solved game open a
  notebook, so a move or a hint can't.
- Marks are kept only under the notebook that they were made in.
- Only asking for a hint counts one, and no hint is worded until `game.count_hint` has been
  called. That this call adds just one, to the open notebook's count, is only tested.
- A notebook is given up only after the player has said yes to a question. That the question names
  that notebook is only tested.
- Only `game.save`, `game.open`, `game.count_hint` and `game.give_up` call `saving.change`, which
  writes the save. Besides that, only the check of earlier games and the bell's switch write to the
  browser's storage. That those two use other keys is only tested.

### Where the proofs stop

- The setter isn't proved. The proofs are about any puzzle that `Puzzle.of` accepts, and don't say
  that it accepts any.
- The blamed marks all bear on the contradiction, but needn't be the fewest that would show it. The
  page shows one contradiction at a time.
- The proofs about saving end at the `Progress` value. Its JSON, the browser's storage, and the lines
  of game.stet and saving.stet that hand it over are only tested.
- A verdict on an earlier game is trusted when it's read back, if the sheet's checksum is the same.
- That a tab learns of another's moves, hints and giving up is only tested.
- The claims about records suppose that the setter finishes.
- The logbook's totals and counts of cords are only tested. So is that "Play No." goes upward and
  round from 9999 to 1.
- No claim says which sheet Undo or Redo brings back, or which notebook a shift reopens.
- No claim says what a view draws, or which rule a control calls.

### Checked as each puzzle is made

`Puzzle.of` works down the notebook, and refuses it unless each call gives something new once those
above it have been worked out, nothing harder than the shift allows is needed, and the grids end up
full. The setter also checks that an easier shift's reasoning wouldn't do, and that there's a
backward call and one that crosses a panel twice. It proposes notebooks until one passes.

### Only tested

- On all 29,997 notebooks: that the setter finishes, and that each is as it was published. Saves and
  links name only a shift and a number, so they rely on that. The tests run as native code, and
  slow/notebooks-in-javascript.sh repeats this in JavaScript. Run it after upgrading Stet.
- On all of them too, by a plain solver that shares none of the game's reasoning: that each call is
  new and usable in its turn, and that each is just as hard as its shift. The same test checks the
  kinds of call, and that a panel has at most one straight cord.
- That marks, hints, Undo, Redo, giving up, shifts and reloads in two tabs agree with a plain model,
  and that a game saved by the first version still opens. That each shift reopens its last notebook.
- That the logbook agrees with a plain model when two tabs miss each other's saves, and that looking
  at it saves nothing. That it opens within a second with 3,000 earlier games, or with all 29,997
  notebooks solved, which test/logbook-size.py times, as it does giving up.
- That a tab which nobody touches never writes the save. test/idle-tab.py also plays in one tab while
  another checks 3,000 earlier games.
- That once there's room, a tab saves all that it couldn't, in the order that it and other tabs did
  it, giving up included. That "Logged" is said exactly when the browser has the record.
  test/blocked-storage.py tries a browser that allows no storage.
- That each kind of message is in view with its buttons, that the pressed cell stays put and
  uncovered, and that every cell and call can be reached. test/messages-in-view.py tries 24 window
  sizes, from 320×320 up.
- That each of the game's keys acts once or repeats when it's held, as "How to play" above says.
- That after giving up, the focus goes to a neighboring row's button, or else stays in the logbook.
- That a hint never stays up once it's wrong or used up. That's checked after every event in every
  page test.
- That the game fits without scrolling at 77 window sizes, from 1121×660 to 1920×1000, with the test
  machine's fonts. A smaller window may scroll.
- That in a narrow or short window, the drawing, the message and the tools don't cover what has the
  focus.
- That each state of a cell looks different and shows the focus, in a high-contrast theme too.
  test/cell-looks.py compares pictures of them.
- The wording of hints and contradictions, the drawing, the controls and links.

No test listens to the bell.

## The code

The rules are in the files above, and setter.stet makes the puzzles. game.stet and hints.stet hold
the state, play.stet is the open notebook, and progress.stet is what's saved, including the
records of record.stet. saving.stet keeps that in the browser, and checks.stet has the verdicts on
earlier games. app.stet puts the views together, each of which has its style sheet beside it.

It uses Stet's look, icons, dialog, toasts, tooltips, shortcuts and extra/undo, and the logbook uses
widgets/tabs and extra/data_table. The game itself leaves extra/data_table and its grid, which are
for records that are sorted, filtered and typed into: a wiring grid is a fixed board of buttons, and
the notebook's order is part of the puzzle. It leaves widgets/list_keys, which moves along one axis.
The picker leaves widgets/tabs, since its shifts choose a puzzle and have no panels of their own.
