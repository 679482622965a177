# Turns of Copper Wire

This is a logic puzzle in a web page. You draw one wire that leaves a battery, wanders along the grid,
crosses itself wherever it likes, and comes back. Each number counts the wire's clockwise laps around
its cell, and counterclockwise laps are negative. Close the right circuit, and a magnet spins in every
cell at the speed of its number. Seven lessons lead to four levels, from 4 × 4 to 7 × 7.

## Solve Lesson 1

You need Stet, whose pages are experimental, and node 22.15 or later. In this folder, run:

    stet run --watch

Open http://127.0.0.1:8080/?puzzle=lesson-1. Press on the glowing peg by the battery's +, and drag from
peg to peg: east, south, east, south, south, west, west, north, west, north and north.

          A     B     C
       o-[=+]o-->--o     o
    1  ^  1     1  v  0
       o     o     o-->--o
    2  ^  1     1     1  v
       o--<--o     o     o
    3     0  ^  1     1  v
       o     o--<--o--<--o

The wire has gone once clockwise around every 1, so the page says "It's alive!"

## How to play

Drag to lay wire, and drag against a strand to take it up. Clicking an edge lays a strand, then turns it
around, then takes it up. Click a blank cell and then a number to pencil it in. If you're stuck, press
Hint. The whole game can be played from the keyboard, and Controls lists the keys.

## The rules

### Wire

1. The outside counts as zero, and stepping across a strand changes the count by one. The higher
   number is on the current's right.
2. An edge carries one strand at most, and wire stays on the board. The battery is a strand whose
   place and direction are given, and it can't be moved.
3. Strands go straight through crossings, so wire never touches itself and turns away. They form one
   circuit.

Only the wire has to be right, so no penciled number or maybe blocks a win. A solved board doesn't say
how many numbers are missing. It takes no more wire until you undo or start over, and keeps its solved
mark even then.

### Puzzles and links

- The setter, which runs in the browser, removes a number only if its deductions still recover the
  whole wire. Each level adds one kind: limits from nearby numbers and the battery, no checkerboards,
  no loop that leaves wire out, and trying a number to see if it leaves a neighbor with none.
- No cell is circled more than three times.
- Each level has 9,999 numbers, and each keeps its puzzle, so you can share `?puzzle=dynamo-12`. Some
  repeat: Spark has 6,170 different puzzles, Coil 9,923 and Dynamo 9,994. Spark's first repeat is
  no. 124, which is no. 43.
- Capitals in `puzzle=` and its name don't matter. Without it, the page opens the last puzzle played,
  or else Lesson 1. A link that names no puzzle does the same, with a notice that stays until you open
  another or reload.

### Maybes

- While the Maybe switch (M) is on, a number is added to the picked cell's maybes, or removed if it's
  there. The switch comes with the number pad, and is off whenever a puzzle opens.
- A cell has a penciled number or maybes, never both. Writing either replaces the other, and Rub out
  clears either. A clue takes neither.
- A maybe isn't a number, even when it's alone, so no fault or deduction rests on one.
- Maybes are drawn small, lowest first, and read out as "B1, maybe −1, 0 or 1." They're hidden while a
  hint tries a number on in their cell, or crosses it out.

### Wire it up

- Wire it up (W) comes with the number pad, so Lessons 1 to 3 lack it. It's disabled, and W does
  nothing, on a solved board and until every blank has a penciled number, right or wrong.
- It replaces all wire but the battery. It lays a strand by rule 1 wherever two neighbors differ by
  exactly one, and leaves every other edge bare.
- It goes by the numbers on the board, never by the answer, and changes none. The result is judged as
  if you had drawn it, so right numbers solve the puzzle. Changing a number afterward changes no wire
  until the next press.

### Trials

- Try (T) opens a trial, in which you can follow a guess. There's one at a time, and none opens on a
  solved board. While it's open the page says so, and Keep and Drop take Try's place.
- Keep (K) ends it and leaves the board as it stands, and so does solving the puzzle. Drop (D) gives
  back exactly the board that it began with, whatever came between, reloads included.
- A strand, a number or a cell's maybes is on trial if it differs from what was there when the trial
  began. Its cell is hatched, or its wire is striped with a hollow arrow, and it's read out as "on
  trial". What a trial has taken away isn't marked.
- Faults and hints take the board as it stands. A hint's move joins the trial, as does Wire it up.

### Undo and Start over

- A drag, or a change to one edge or cell, is one step of Undo and Redo. So is each press of Try, Keep,
  Drop, Start over or Wire it up. A move that changes nothing is no step.
- Undoing a step that ended a trial opens the same trial again, with its work.
- Start over clears everything and ends any trial. It's offered even if there are only maybes or an
  open trial.
- Neither Start over nor Drop asks first. Undo takes either back until you reload or open another
  puzzle, or another tab changes this one.

### Faults

- Faults are marked from the rules alone, never from the answer, so right wire can be marked too. A
  crossing that has just the way in of one pass and the way out of the other is a corner for now. If
  such corners close a loop, the page says so, and marks the wire that's cut off or else the clues that
  the loop misses. Wire that's drawn on from the battery does that only if it stops at a crossing right
  behind the battery, and the next strand clears it.
- A fault's message names up to three of the places that it marks, and counts the rest. A cell is "B1",
  and a peg is "B1's northwest corner". An edge is "the edge between B1 and C1", or on the rim "B1's
  north side".

### Hints

- Hint (H) points out any mistake first: a wrong number, then maybes that leave out their cell's true
  number, which it offers to rub out, and then a wrong strand. Other maybes change no hint.
- Otherwise it says where to look, then gives the reasoning and draws what goes wrong with each other
  number, and then makes the move. It pencils in a number even with Maybe on.
- Once every number is known, hints lay one strand at a time. Each is the first missing one from the
  battery that leaves no fault marked, or simply the first if they all would. So a player who starts
  afresh and only follows hints finishes, and never sees a fault.
- A hint about a strand names its edge and its heading.

### Saves

- Every move is saved in the browser, and reaches other tabs. Work comes back as it was, with any open
  trial, but a solved puzzle's penciled numbers and maybes are dropped.
- A saved strand or number that breaks the rules is left out, and a damaged maybe costs just its cell's
  maybes. That goes for the board that a trial began with too. If that can't be read at all, the board
  comes back as it stood, with no trial open.
- If a solved mark or one puzzle's work can't be read, only that is lost. A save that can't be read at
  all starts afresh with no message, and its text is kept in the browser as `copper-wire.unread`.

### Keys

- A typed minus waits for the next key however long that takes, unless you pick another cell or change
  the board.
- Holding a key does just what one press does, so each stage of a hint takes a fresh press. Only the
  keys for Undo and Redo, and the plain arrows that pick a cell, repeat.

### Fingers

- Only a finger that lands with no other down can draw. Fingers count anywhere on the page, since a
  pinch may be half on the board.
- Two that land together zoom the page in and out, on the board as off it.
- A pinch never changes your work. If a second finger lands before the first has changed any wire, the
  touch changes and picks nothing until every finger has lifted.
- If it lands later, it's ignored and nothing zooms, even if the first has since put the wire back.

### Layout

- The board never moves when a message or a control comes or goes, whether by mouse, finger or key.
- In a window 544 to 1,023 px wide and at most 480 px tall, such as a sideways phone's, the tools, Hint
  and the status are beside the board, and the rules are below. The board is at least 300 px across,
  and one scroll brings it into view with every tool.

## Known limits

- At 320 px wide, the row of puzzle numbers runs off the screen from no. 995 on.
- At 390 × 664, the words for a win or a fault are below the screen's end.
- In a light high-contrast theme, the 0s and the picked cell's frame are pale on white.
- The letter keys do nothing on a Russian keyboard.
- If the browser loses a mouse button's release, the drag goes on.
- A finger can't draw while a thumb rests on the page.
- No real phone or screen reader has been tried, and no browser but Chromium.

## What's proved

The proofs cover the game's rules, and stop short of the page. A *circuit* here is any closed wire that
keeps rules 2 and 3, as `is_circuit` in rules/circuit.stet defines it.

**Puzzles**

- Rule 1 holds for every circuit's lap counts.
- **Every puzzle has exactly one answer:** just one circuit goes through its battery and fits its
  clues. It circles no cell more than three times, either way.
- A puzzle's deductions fill each blank once, with the answer's number. Each rests only on the clues and
  the deductions before it, and is of a kind that its level allows.
- A puzzle's name leads back to its level and number.

**Hints**

- There's a hint until the puzzle is solved. Following it clears or fills one edge or cell, and changes
  nothing else.
- What a hint calls wrong is there and is wrong. Wrong maybes come after any wrong number, and before
  anything else.
- A hint gives a number or a strand only when there's no mistake, and what it gives is missing and
  right. Its strand leaves a fault only if every missing strand would. Telling whether one would is
  only tested.
- A hint's reasons are true of the board. Its range for a cell follows from the numbers that it names,
  and every number in that range but the right one fails in the way that it says.

**The player's work**

- A wire wins exactly when it's a circuit that fits the battery and the clues, whatever is penciled in.
- The wire stays on the board, has the battery in it, and never has two strands on one edge. No number
  or maybe covers a clue, and no cell has both. Within those rules, each move on an edge or a cell does
  what was asked, and changes no other.
- If the wire and numbers are right so far, the only fault that can be marked is a closed loop. On an
  unfinished wire, that takes a crossing that's still a corner.
- A maybe is never among the numbers that faults and deductions start from.
- The board counts as having every number exactly when each blank has a penciled one.
- Apart from the battery's edge, Wire it up leaves a strand exactly where the number on its right is
  one more than the number on its left. It changes no number. **If every number is right, it solves the
  puzzle,** whatever wire was there.

**Trials and saves**

- Try opens a trial exactly when none is open and the board is unsolved. Keep and solving each end it,
  and leave the board as it stands.
- **Drop gives back the board that the trial began with,** whatever unsolved boards came between, and
  however often the work was saved and opened again. That the player's moves leave the trial open, with
  its beginning untouched, is only tested.
- Saved work comes back as it was, apart from a solved puzzle's penciled numbers and maybes, and no
  trial comes back that wasn't open. The trip through JSON and the browser is only tested.
- Saving takes away no solved mark, and changes no other puzzle's work, trial or mark.

The proofs about hints and saves take it for granted that the board in play belongs to the open puzzle.
That's tested, and each hint checks it. No proof speaks of a call that panics or never ends, and the
prover assumes that eleven functions that the claims use return.

Proved code checks each puzzle as it's made, and refuses it unless its answer keeps the rules, fits the
clues and has three laps at most. The setter also checks that its first coil has three turns at most.

## What's only tested

- Tests alone cover the page: the pointer, fingers, keys, words, drawing, layout, Undo, links, other
  tabs and damaged saves. Maybes, trials and Undo are played at random beside a plain model. A page test
  can't click the middle button, so only the function that refuses it is tested.
- A sample of each level shows that the setter finds a puzzle, and that it's hard enough.
- pins/digests.txt shows that every number keeps its puzzle. The scripts set puzzles again as native
  code, and one of each level is checked on the page.
- Tests show that each broken rule is noticed, and is marked and named in the right places. They also
  show which loops right wire is faulted for, and that the answer has no fault.
- Tests show that a hint's words match its reasons, that hints find every number before they lay wire,
  and that they finish with no fault. They also show that maybes change no fault and no other hint.

## Working on it

    stet prove
    stet test --scripts         # needs Chromium, and sets a tenth of the puzzles again
    slow/every-puzzle.sh        # sets all 39,996 puzzles again
    slow/every-hint.sh          # follows the hints through every puzzle
    slow/planted-mistakes.py    # sees that the page's tests catch 37 mistakes
    stet release                # writes the site to site/dist

A change to the winder, the setter or the deductions may change which puzzle a number gives, and so
spoil links and saves. Run slow/every-puzzle.sh after one, or after a new version of Stet.

The code is in site/src, with each file's tests and styles beside it. site/style.css lays out the page.

| Files | What they hold |
|-|-|
| rules/grid, circuit, numbers | The board, what a finished wire is, and what numbers say about it |
| rules/position, limits, deduction, puzzle | The setter's reasoning, and why the answer is unique |
| rules/winder, setter | Winding a random circuit, and removing its clues |
| rules/sketch, current, inspection, hint | The player's work, what's wrong with it, and what comes next |
| rules/attempt | That work together with any open trial |
| progress, rescue | What a save is, and reading a damaged one |
| proofs/, rules/proofs/ | Code that's only there for proofs |
| catalog, lessons, pointing, explanation, words | Plain helpers for the page |
| game, hints | The open puzzle with its moves, and the hint that's showing |
| address, saving | Links, and the browser's storage with its other tabs |
| pointer, fingers, keys | Clicks and drags, the rule for fingers, and the keyboard |
| app, views/ | What's drawn |
| views/steady | What keeps the board still, and how to add a message |
| layout, maybes, trials, trial_model, wiring (.tests) | Tests of subjects that span several files |
| player, rules/helpers (.tests) | The tests' helpers |

The page uses Stet's look, icons, dialog, tooltips, shortcuts and extra/undo. It leaves out tabs,
since levels are links; toasts, since a message should last as long as it's true; extra/gestures, since
wire has to follow just the first finger; and extra/zoomable, since a drag lays wire and a pinch zooms
the whole page.
