# Turns of Copper Wire

A logic puzzle in a web page. One wire leaves a battery, wanders along the grid, crosses itself
wherever it likes, and comes back. Each number counts the wire's clockwise laps around its cell, and
counterclockwise laps are negative. Close the right circuit, and a magnet spins in every cell at the
speed of its number.

There are seven short lessons, and then four levels from 4 × 4 to 7 × 7. Each level has 9,999
numbered puzzles, which are set in the browser, so an address such as `?puzzle=dynamo-12` gives a
friend the same one. Your work is kept in the browser.

    stet run --watch    # serves it at http://127.0.0.1:8080
    stet test           # needs Chromium
    stet prove
    stet release        # writes the site to site/dist

It's written in Stet, whose pages are experimental. It has been tried only in Chromium.

## Playing

- **Drag** from peg to peg to lay wire, and drag against a strand to take it up. Clicking an edge
  lays a strand, then turns it around, then takes it up.
- **Click a blank cell** and then a number, to pencil it in. Only the wire has to be right.
- **Hint** points out a mistake if you've made one. Otherwise it says where to look, then gives the
  reasoning and draws what goes wrong with each other number, and then makes the move.
- **Controls** lists the keys. The whole game can be played from the keyboard.

## The rules it keeps

1. The outside counts as zero, and stepping across a strand changes the count by one. The higher
   number is on the current's right.
2. An edge carries one strand at most. The battery is a strand that can't be moved.
3. Strands go straight through crossings, so wire never touches itself and turns away. They form one
   circuit.
4. The setter removes a number only if its deductions still recover the whole wire. It has four
   kinds, and each level adds one: limits from nearby numbers and the battery, no checkerboards, no
   loop that leaves wire out, and trying a number to see if it leaves a neighbor with none.

The brief leaves some things open. Here the battery's place and direction are given, a wire stays
within the board's outer edge, and no cell is circled more than three times. A solved board takes no
more wire until you undo or start over, and it keeps its mark as solved even then.

## What's proved

A *circuit* here is any closed wire on the board that keeps rules 2 and 3, as `is_circuit` in
site/src/rules/circuit.stet defines it.

- Rule 1 holds for every circuit's lap counts.
- Each number that the setter deduces is right for every circuit that fits what it reasoned from.
- **Every puzzle has exactly one answer:** one circuit goes through its battery and fits its clues,
  and no other does. That there's no other is proved from the deductions. That the answer keeps the
  rules and fits is checked, by proved code, each time that a puzzle is made.
- The test for a win accepts a wire exactly when it's a circuit that fits the battery and the clues.
- The player's wire stays on the board, has the battery in it, and never has two strands on one edge.
  Pencil never covers a clue.

These say nothing of a call that panics or never ends, and the prover assumes that a few small
helpers, such as the one that finds a strand's far end, return.

## What's only tested

- That the setter finds a puzzle at all, that its deductions fill every blank, that it suits its
  level, and that a number always gives the same puzzle. A sample of each level is tried, and its lap
  counts are compared with the angle that the wire sweeps out.
- That hints lead from any sketch to the answer, and that their words and marks match the deductions.
- The marks and messages for broken rules.
- Everything on the page: what a drag, a click or a key does, what's drawn, the magnets' speeds,
  undo, addresses and saving. What a screen reader is given is tested as text, but not with a reader.

## The code

All of it is in site/src.

| | |
|-|-|
| rules/grid, circuit, numbers | The board, what a finished wire is, and what numbers say about it |
| rules/position, limits, deduction, puzzle | The setter's reasoning, and why the answer is unique |
| rules/winder, setter | Winding a random circuit, and removing its clues |
| rules/sketch, current, inspection, hint | The player's work, what's wrong with it, and what comes next |
| catalog, lessons, progress, pointing, explanation, words | Plain helpers for the page |
| game, hints, keys | The page's state |
| views/ | What's drawn |

Any change to the winder, the setter or the deductions may change which puzzle a number gives, and so
spoil links and saved work. A test pins two puzzles to warn of that.

The page uses Stet's look, icons, dialog, tooltips, shortcuts and extra/undo. It leaves out tabs,
since levels are links with their own addresses; toasts, since a message about the board should last
as long as it's true; and extra/gestures, which turns several fingers into one pan or pinch, where
wire has to follow just the first.
