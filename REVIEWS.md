# Reviews

These are as they were written. Both bugs have since been mended, and so have the gaps about short
windows, held keys, and "Logged" without a save. README.md says what holds today.

## 2027-01-09, of e0b549e

Two bugs, both in saving with two tabs open, and both rare. None was found in the puzzles, the hints
or the contradictions. Everything was tried on the built site, in Chromium.

### Bug 1. While earlier games are being checked, an idle second tab erases the player's work

**Input.** Start with a save from before the logbook that has many full sheets. In localStorage,
`progress` is `{"recent": [], "sheets": {…}}`, with `evening-1` to `evening-3000` each set to the
`FULL` of test/logbook-size.py, and three ticks in `day-2`. Open Night 1 and Day 1 in two tabs
together, as a browser does when it restores a session. Never touch the first tab. As soon as Day 1
shows, do one of these:

| | Right answer | What the page did |
|-|-|-|
| Press Hint. Once the check is over, tick the answer. | "Solved with 1 hint" | "Logged as solved unaided", in 3 runs of 5 |
| Tick red 1→3, 2→1, 3→2, 4→6 and 5→5, 0.6 s apart. | Five ticks | Two or three ticks were left, in all 4 runs |
| Give up Day 2, and confirm. | Its row goes for good | Its row and its three cords came back, in 1 run of 4 |

There was no warning. The hint was also lost with 1,000 earlier games (1 run of 5) and with 300 (2 of
5). With only one tab open, nothing was lost in 5 runs. It can happen only until the check is over,
which takes about 7 seconds for 3,000.

**Why it's wrong.** README.md says that a notebook is unaided only if no hint was shown for it, that
one that's given up stays off the list, and that the check runs in the background. It allows for
losing one of "two moves or hints in two tabs at the same instant", but here the player acts in one
tab only. The false record is permanent.

### Bug 2. After a failed save, a tab can stop saving until it's reloaded, though there's room again

**Input.** Open Day 1 and Night 7 in two tabs, and fill the site's localStorage with another key. In
Day 1, tick red 1→3, 2→1 and 3→2, and dismiss "Your changes couldn't be saved on this device". Remove
the other key. Tick red 1→1 in Night 7, which is saved. Then finish Day 1, and reload it.

**Right answer.** Day 1 is solved, with its 18 ticks, as it is if Night 7 is left alone. Storage had
room for the last 15 moves, and the other tab's move was in another notebook. At the least, the page
should say that this tab still isn't saving. README.md's limit covers only storage that is full.

**What the page did.** It showed no further notice, and said "Logged as solved unaided". Nothing of
Day 1 had been saved, neither marks nor record, and it was blank after the reload.

### Known gaps that could hurt a player, for the owner to decide

README.md names each of these, and the owner has accepted some before.

- **A tab from before the logbook gives hints that aren't counted.** With Day 1 open in that build
  and in this one, a hint in the old tab drew no notice, and the new tab then logged "solved unaided".
  README.md says only that such a tab can't save.
- **Full storage loses hints and giving up, as well as marks.** A hint that was shown then was gone
  after a reload, and the notebook was solved "unaided". A notebook that had only a hint, and was
  given up, was listed again. The page did say that it couldn't save.
- **One bad value hides the whole save.** With one record's hints set to -1, every notebook was blank,
  without a word. Stepping to the next notebook then replaced the save, leaving the old text under
  "progress.unread", which a player can't get at.
- **A rollback to before the logbook loses records for good.** After one move there and a return to
  this version, a solved notebook whose grids had been cleared was no longer listed.
- **A killed browser loses recent moves.** Of 10 ticks made over 20 seconds, 3 were left.
- **"Clear the grids" doesn't ask,** and is next to Hint. Clearing 17 ticks and stepping to the next
  notebook and back lost them for good.
- **Reloading the bare address can change the puzzle.** Day 1 became Night 7 after a move in another
  tab. No marks were lost.

### Tried, with nothing found

- 45 notebooks, including the first and last of each shift, against a separate solver that read the
  calls off the page. Each had one answer, the hints alone reached it, and the count of hints was
  right. Random marks along the way raised 235 contradictions, and none was a false alarm.
- Double clicks and double taps on "Give up" and on the logbook's rows, a held Enter, and Escape
  several times over. (On a phone, "Give it up" can appear under the finger. A double tap doesn't
  press it, but a second tap about half a second later does.)
- Giving up a notebook while its page was in the back-forward cache, and going back to it.
- Giving up the last rows of 3,000 at five window sizes, down to 568×320.
- Plugging cords into each leg of a four-leg call at seven sizes, by mouse and by touch, and the room
  left for the grids at 17 sizes.
- Links with a capital, a sign, leading zeros, a huge number, a missing part or an extra one.

## 2027-01-09, a second look, of 4e1b4ac

No new bug was found. The code hasn't changed since the review above, so its two bugs are still open.
Everything was tried on the release build, in Chromium.

### Gaps that could hurt a player, for the owner to decide

- **In a short, narrow window, hints and contradictions are worded out of sight.** At 1093×525 (about
  what a 1366×768 laptop shows at 125%), 844×390 and 375×553, the message is under all the calls.
  In Day 1, ticking red 6→3 put "Crossed wires!" 430 to 1,150 px below the window. After an undo, H
  counted a hint, which ends "unaided" for good, and its words were just as far away. README.md says
  only that a smaller window may scroll.
- **A tab of the last release gives hints that aren't counted, too.** The review above found this for
  a tab from before the logbook. With Day 1 open in d31a1c2, just before "Give up", and a move saved by
  this version, a hint in the old tab drew "couldn't be saved". This version then logged "solved
  unaided". The old tab also kept its marks when the notebook was given up.
- **A rollback stops this version's open tabs from saving.** After one move in a newly loaded d31a1c2,
  Day 1 was finished in a tab of this version. It showed "couldn't be saved", but also "Logged as
  solved unaided", and 17 of the 18 ticks were gone after a reload. README.md says this only of the
  older version's tabs. A given-up notebook that had a hint was also listed again, as README.md
  warns, and stayed listed once this version was back.
- **If the browser blocks storage,** the page plays, and says that it couldn't save. But it too ends
  with "Logged as solved unaided", and is blank after a reload.
- **A notebook that's given up keeps its hints,** though TICKET.md says that it "starts afresh". It
  can then never be unaided. README.md and the question both say so.
- **Holding T or X flips the mark at each repeat.** With red 1→1 ticked, holding T on red 1→2 unplugged
  it and could leave both cells blank. Each flip is a step of Undo.

### Tried, with nothing found

- 14,400 random clicks, right clicks, drags, hints, undos and redos, in 195 visits to notebooks at four
  window sizes. After each, the page was compared with a separate model: the lit path from both ends,
  the glowing sockets, every drawn and dotted cord, the calls' tags, the cells, Undo and Redo, and
  whether a contradiction or a win was due. So were the numbers that each cord can take, in 260
  explanations of two missing cords.
- The widest call in Night 1 to 1199, at 16 widths from 320 to 1280. (At 280 it spills from its row.)
  A four-leg call in a high-contrast theme, and a browser font of 24 px.
- Two fingers on the drawing, turning the phone with a cord in hand, and scrolling from a cell.
- Double clicks on "Explain" and the last "Write it in". Double taps on "To the switchboard", which
  lies over Hint and "Clear the grids" on a phone. (A second tap 0.6 s later does press them.)
- The game's keys behind "How to play", from a notice too, and after Undo has disabled itself.
- A frozen tab that wakes after its notebook was given up, going back to a page that missed a hint,
  clearing the site's data during a game, and storage that fills and then has room, with one tab.
- Odd text in the logbook's number box, and links with a fragment, a repeated part or a bad escape.
- A move takes under 50 ms with 3,000 solved notebooks, and at most 250 ms with all 29,997.
