# Turns of Copper Wire

A logic puzzle in a web page. One wire leaves a battery, wanders along the grid, crosses itself
wherever it likes, and comes back. Each number counts the wire's clockwise laps around its cell, and
counterclockwise laps are negative. Close the right circuit, and a magnet spins in every cell at the
speed of its number.

There are seven short lessons, and then four levels from 4 × 4 to 7 × 7. Each level has 9,999
numbered puzzles, which are set in the browser, so an address such as `?puzzle=dynamo-12` gives a
friend the same one. Your work is kept in the browser.

    stet run --watch            # serves it at http://127.0.0.1:8080
    stet test                   # needs Chromium
    stet prove
    slow/every-puzzle.sh        # sets all 39,996 puzzles again, in a few minutes
    slow/every-hint.sh          # follows the hints through every puzzle, in a few minutes
    slow/planted-mistakes.py    # sees that the page's tests catch 37 mistakes
    stet release                # writes the site to site/dist

It's written in Stet, whose pages are experimental. It has been tried only in Chromium.

## Playing

- **Drag** from peg to peg to lay wire, and drag against a strand to take it up. Clicking an edge
  lays a strand, then turns it around, then takes it up.
- **Click a blank cell** and then a number, to pencil it in. Only the wire has to be right.
- **Maybe** (M) is a switch. While it's on, a number is added to the picked cell's maybes, or removed
  if it's there, so you can note "0 or 1".
- **Wire it up** (W) lays the wire that the numbers call for, once every blank has one.
- **Try** (T) opens a trial, in which you can follow a guess. **Keep** (K) leaves the board as it
  stands, and **Drop** (D) puts it back as it was.
- **Hint** points out a mistake if you've made one. Otherwise it says where to look, then gives the
  reasoning and draws what goes wrong with each other number, and then makes the move.
- **Controls** lists the keys. The whole game can be played from the keyboard.

## The rules it keeps

1. The outside counts as zero, and stepping across a strand changes the count by one. The higher
   number is on the current's right.
2. An edge carries one strand at most. The battery is a strand that can't be moved.
3. Strands go straight through crossings, so wire never touches itself and turns away. They form one
   circuit.
4. The setter removes a number only if its deductions still recover the whole wire. It has four
   kinds, and each level adds one: limits from nearby numbers and the battery, no checkerboards, no
   loop that leaves wire out, and trying a number to see if it leaves a neighbor with none.

The brief leaves some things open. Here the battery's place and direction are given, a wire stays
within the board's outer edge, no cell is circled more than three times, and pencil never blocks a
win. A solved board takes no more wire until you undo or start over, and it keeps its mark as solved
even then. While it's solved, the page doesn't say how many numbers are missing.

Every number keeps its puzzle, repeats and all. Spark's 9,999 numbers give 6,170 different puzzles,
and the first repeat is no. 124, which is no. 43. Coil has 9,923 and Dynamo 9,994.

Start over doesn't ask first, and nor does Drop. Undo takes either back until the player reloads or
opens another puzzle, or another tab changes this one.

Faults are marked from the rules alone, never from the answer, so right wire can be marked too. A
crossing that has just the way in of one pass and the way out of the other is a corner for now. If
such corners close a loop, the page says so, and marks the wire that's cut off or else the clues that
the loop misses. For a wire that's drawn on from the battery, that happens only if it stops at a
crossing right behind the battery, and the next strand clears it.

A fault's message names up to three of the places that it marks, and counts the rest. A hint about a
strand names its edge and its heading. A cell is "B1", and a peg is "B1's northwest corner". An edge is
"the edge between B1 and C1", or on the rim "B1's north side".

Hints lay wire one strand at a time, once every number is known. Each gives the first missing strand
from the battery that leaves no fault marked, or simply the first if they all would leave one. So a
player who starts afresh and only follows hints finishes, and never sees a fault.

Capitals in a link's `puzzle=` and the name after it don't matter. If that names no puzzle, the page
opens the last one that was played, or else Lesson 1, and says so until the player opens another or
reloads. An address with no `puzzle=` opens the same one, with no notice.

Saved work comes back as it was, with its maybes and any open trial, and reaches other tabs. A solved
puzzle's pencil marks and maybes are dropped. A saved strand or note that breaks the rules is left
out, and a damaged maybe costs all of its cell's maybes and nothing else. That goes for the board that
a trial began with too. If that can't be read at all, the board comes back as it stood, with no trial
open. If a solved mark or one puzzle's work can't be read at all, only that is lost. A save that can't
be read at all starts afresh with no message, and its text is kept in the browser as
`copper-wire.unread`.

The board never moves when a message or a control comes or goes, whether by mouse, finger or key. A
typed minus waits for the next key however long that takes, unless the player picks another cell or
changes the board.

Holding one of the game's keys does just what one press does, so each stage of a hint takes a fresh
press. Only the keys for Undo and Redo, and the plain arrows that pick a cell, go on repeating.

On a phone that's held sideways, the tools, Hint and the status are beside the board, and the rules are
below. The board is at least 300 px across, and one scroll brings it into view with every tool. That
layout is for windows from 544 to 1,023 px wide and at most 480 px tall.

### Fingers

- A pinch never changes the player's work. If a second finger lands before the first has changed any
  wire, that touch lays nothing, takes nothing up and picks nothing, until every finger has lifted.
- If it lands later, it's ignored and nothing zooms, even if the first has since put the wire back as it
  was. Only a finger that lands with no other down can draw.
- A finger anywhere on the page counts, since a pinch may be half on the board.
- Two fingers that land together zoom the page in and out, on the board as off it.

### Maybes

- The switch comes with the number pad, and is off whenever a puzzle opens.
- Maybes are drawn small, lowest first, and read out as "B1, maybe −1, 0 or 1." They're hidden while a
  hint tries a number on in their cell, or crosses it out.
- A cell has a penciled number or maybes, never both. Writing either replaces the other, and Rub out
  clears either. Each change is one step of Undo. A clue takes none.
- A maybe isn't a number, even when it's alone. No fault or deduction rests on one, and none blocks a
  win.
- Maybes that leave out their cell's true number are a mistake, which Hint offers to rub out. That
  comes after a wrong number and before a wrong strand. Other maybes change no hint. A hint's number
  is penciled in as a number, even with the switch on.

### Trials

- There's one trial at a time, and none opens on a solved board. While one is open the page says so,
  and Keep and Drop take Try's place.
- Each strand, number or cell's maybes that's on the board, and wasn't so when the trial began, is on
  trial. Its cell is hatched, or its wire is striped with a hollow arrow, and it's read out as "on
  trial". What a trial has taken away isn't marked.
- Drop gives back exactly the board that the trial began with, whatever came between, reloads
  included.
- Try, Keep and Drop are each one step of Undo and Redo, so undoing Keep or Drop opens the same trial
  again, with its work.
- Faults and hints take the board as it stands, and a hint's move joins the trial.
- Solving the puzzle keeps the trial and ends it. Start over ends it and clears everything, and is
  offered even if there are only maybes or an open trial. Each is undone in one step, trial and all.

### Wire it up

- The button comes with the number pad, so Lessons 1 to 3 don't have it. It can be used once every
  blank has a penciled number, right or wrong, and maybes don't count. Until then it's seen but can't
  be used, and W does nothing. The same goes for a solved board, which takes no more wire.
- It replaces all of the player's wire. Wherever two neighbors differ by exactly one, it lays a strand
  between them with the higher number on the current's right, and the outside counts as 0. Wire on any
  other edge is taken up. The battery stays as it is, whatever the numbers beside it call for.
- The wire comes from the numbers on the board, never from the answer, and a press changes no number.
  If every number is right, one press solves the puzzle, whatever wire was there.
- The board is then judged as if that wire had been drawn by hand, so it may be solved or show a
  fault. Changing a number afterward changes no wire until the next press.
- A press is one step of Undo and Redo, or no step if it changes nothing. It's saved like any other
  move, and joins an open trial.

## What's proved

The proofs cover the game's rules, and stop short of the page. What a click, a drag or a key does, how
things are worded and drawn, Undo, other tabs, and the trip through an address or the browser's storage
are only tested.

A *circuit* here is any closed wire on the board that keeps rules 2 and 3, as `is_circuit` in
site/src/rules/circuit.stet defines it.

**Puzzles**

- Rule 1 holds for every circuit's lap counts.
- **Every puzzle has exactly one answer:** one circuit goes through its battery and fits its clues,
  and no other does.
- Rule 4: a puzzle's deductions fill each blank once, with the answer's number. Each rests only on the
  clues and the deductions before it, and is of a kind that its level allows.
- No answer circles a cell more than three times, either way.
- A puzzle's name, such as `dynamo-12`, leads back to that level and number.

**Hints**

- There's a hint until the puzzle is solved.
- A strand or a penciled number that a hint calls wrong is there and is wrong. Maybes that it calls
  wrong are there and leave out the cell's true number.
- A hint gives a number or a strand only when there's no mistake, and what it gives is missing and is
  right.
- Following a hint clears or fills that one edge or cell, and changes nothing else.
- Wrong maybes are pointed out after any wrong number, and before anything else.
- The strand that a hint gives leaves a fault only if every missing strand would. Telling whether a
  strand would leave one is only tested.
- A hint's reasons are true of the board. How high and how low it says a cell can be follows from the
  numbers that it names. Every number in that range but the right one really would make a checkerboard,
  close a loop that leaves wire out, or leave a neighbor with no number, whichever the hint says.

**The player's work**

- A wire wins exactly when it's a circuit that fits the battery and the clues, whatever numbers or
  maybes are penciled in.
- The player's wire stays on the board, has the battery in it, and never has two strands on one edge.
  No penciled number or maybe covers a clue, and no cell has both.
- Within those rules, each move on an edge or a cell does what was asked, and changes no other.
- If the player's wire and numbers are right so far, the only fault that can be marked is a loop that
  has closed. On an unfinished wire, that takes a crossing that's still a corner, as described above.
  Maybes make no difference to this. That real faults are noticed is only tested.
- A maybe is never among the numbers that faults and deductions start from.

**Wire it up**

- The board counts as having every number exactly when each blank has a penciled one.
- Apart from the battery's edge, Wire it up leaves a strand exactly where the number on its right is
  one more than the number on its left. It changes no number.
- **If every number is right, Wire it up solves the puzzle,** whatever wire was there.

**Trials and saves**

- Try opens a trial exactly when none is open and the board is unsolved. Keep leaves the board as it
  stands, and so does solving, and both end the trial.
- **Drop gives back the board that the trial began with,** whatever unsolved boards came between, and
  however often the work was saved and opened again. That the player's moves leave the trial open, with
  its beginning untouched, is only tested.
- Saved work comes back as it was, apart from a solved puzzle's penciled numbers and maybes, and no
  trial comes back that wasn't open.
- Saving takes away no solved mark, and changes no other puzzle's work, trial or mark.

The proofs about hints and saves take it for granted that the board in play belongs to the open puzzle,
which is only tested. No proof speaks of a call that panics or never ends, and the prover assumes that
eleven functions that the claims use, such as the one that finds a strand's far end, return.

## What's checked as it runs

- Each time that a puzzle is made, proved code checks that its answer keeps the rules, fits the clues
  and circles no cell more than three times, and refuses the puzzle otherwise.
- The setter checks that the coil that it starts winding from has three turns at most, and each hint
  checks that the player's board belongs to its puzzle.

## What's only tested

- That the setter finds a puzzle at all, and that it's hard enough for its level. A sample of each
  level is tried, and its lap counts are compared with the angle that the wire sweeps out.
- That a number always gives the same clues and battery. pins/digests.txt covers every puzzle.
  `stet test --scripts` sets a tenth of them again, and slow/every-puzzle.sh sets them all. Both run
  the setter as native code, and one puzzle of each level is pinned on the page itself.
- That a hint's words match its reasons. A test reads each sentence of the hints that fill in 100
  puzzles, and checks it against the board.
- That hints find every number before they lay wire, and that from a fresh start they finish with no
  fault on the way. slow/every-hint.sh follows them through every puzzle.
- That a fault's message and a hint about a strand name just what's marked. A test reads the places
  back on 200 drawn sketches, and another reads back the name of every peg and edge.
- That each broken rule is noticed and marked in the right places, exactly which loops right wire is
  faulted for, and that the finished answer has no fault.
- That maybes change no fault and no other hint. A test follows the hints through 24 drawn sketches,
  with maybes and without.
- What's on trial, that maybes come lowest first, and what Undo, Redo and Start over do to both. The
  page is played at random beside a plain model.
- When Wire it up can be pressed, and what a press does to Undo, a trial, the save and other tabs.
- That a save survives JSON, that one from before maybes and trials still opens, and what's kept of a
  damaged one.
- The rule for fingers. Up to three land, slide and lift at random, on an emulated touch screen.
- That a held key does what one press does. Each shortcut and arrow is held in one tab, and pressed in
  another.
- That the board stays put, and fits a phone that's held sideways. Each shortcut is pressed on a page
  that's scrolled to its end, in three windows, and the fit is measured at drawn sizes.
- Everything on the page: what a drag, a click or a key does, what's drawn, the magnets' speeds,
  undo, addresses, a bad link's notice and saving. What a screen reader is given is tested as text,
  but not with a reader.

## The code

All of it is in site/src.

| | |
|-|-|
| rules/grid, circuit, numbers | The board, what a finished wire is, and what numbers say about it |
| rules/position, limits, deduction, puzzle | The setter's reasoning, and why the answer is unique |
| rules/winder, setter | Winding a random circuit, and removing its clues |
| rules/sketch, current, inspection, hint | The player's work, what's wrong with it, and what comes next |
| rules/attempt | That work together with any open trial, which is what Undo and a save keep |
| catalog, lessons, progress, pointing, explanation, words | Plain helpers for the page |
| game, hints, keys, fingers | The page's state, and what keys and fingers do to it |
| views/ | What's drawn |

Any change to the winder, the setter or the deductions may change which puzzle a number gives, and so
spoil links and saved work. Run slow/every-puzzle.sh after such a change, or a new version of Stet.

The page uses Stet's look, icons, dialog, tooltips, shortcuts and extra/undo. It leaves out tabs,
since levels are links with their own addresses; toasts, since a message about the board or a link
should last as long as it's true; extra/gestures, which turns several fingers into one pan or pinch,
where wire has to follow just the first; and extra/zoomable, since a drag lays wire and a pinch zooms
the whole page.
