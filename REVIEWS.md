# Reviews

## 2027-01-09, of ed41cb7

Two small bugs, both with the keyboard. No wrong puzzle, wrong hint, false win or panic turned up, and
no work was lost but in the ways that README.md names.

### Bugs

**1. The board jumps when a key takes a message away.**

- Input: in a 1280 × 800 window, open `?puzzle=lesson-7`. Press H twice, so that the hint is
  explained, and scroll to the page's end. Press Escape, or H again.
- Right: the board stays put. README.md says that it "never moves under the player's hand when a
  message or a control comes or goes", and it does stay if the hint is closed with the mouse.
- Seen: the board drops 182 px, which is more than a cell. At 390 × 800 it drops 258 px.
- A fault's message does it too. At 1366 × 650, pencil 3 in B1 of Lesson 7, scroll to the end, and
  press Backspace or 0. The board drops 39 px.

**2. A negative number turns positive if its digit is held until the key repeats.**

- Input: open `?puzzle=spark-1`, and click B2. Type a minus, and then hold 1 down.
- Right: B2 is −1, which is what was typed, and Controls says to type the digit "after a minus if it's
  negative". With Maybe on, the same keys do leave just −1.
- Seen: B2 shows −1, and at the key's first repeat it becomes 1. The page then marks a fault, though
  −1 was right.

### For the owner to decide

Each of these was seen. README.md allows them, or doesn't speak of them.

- **Start over and Drop can lose work for good.** Neither asks first, and Drop is the bare key D. In
  Lesson 4, press T, pencil two numbers, press D, open Lesson 5 and go Back. Undo has nothing to bring
  back. The same goes for Start over and then a reload.
- **Right wire can be marked as a fault.** In Spark no. 5, drag from the battery's + south 1, east 3,
  north 2 and west 3, and let go. Every strand is in the answer, but the page says that the circuit
  "misses 5 clues". One more strand west clears that.
- **A damaged save can cost a lot, with no message.** One that's cut short loses every puzzle's work and
  solved mark, and its text is kept only where a player won't look. One strand whose heading is "up",
  or one note of 1.5, costs all of that puzzle's work, where a note of 9 costs only itself.
- **Holding H gives the puzzle away.** Thirty repeats, or about a second's worth, penciled in 10 of Spark
  no. 1's 11 missing numbers.
- **On a phone held sideways, the board doesn't fit.** At 844 × 390 it's 576 px tall, with the pad
  below that.

### What was tried

- **All 39,996 numbered puzzles,** as native code. Each is hard enough for its level. Hints were
  followed in each from six starts, with random right numbers and wire, and never laid wire before
  every number was known. Wire it up, with one or two numbers changed at random, always solved the
  puzzle or showed a fault. README.md's counts of repeats are right.
- **The built page in Chromium.** 400 puzzles have the same clues and battery as in native code, and
  the slowest opened in 0.8 s.
- **Two tabs,** with 2,640 random drags, numbers, maybes, hints, trials, presses of W, Undos and
  reloads. The tabs kept the same work, and Undo and Redo gave back the board after each number, W,
  Try, Keep, Drop and Start over. Also a frozen tab, and one that came back by Back after the other had
  played.
- **Saves:** full and blocked storage, and twelve kinds of damage.
- **Input:** odd and huge numbers in links, drags and touches that end off the board, two mouse buttons
  at once, shifted digits, the numeric keypad, keys while Controls is open, and windows from 320 px
  wide.

No real phone, screen reader or other browser was tried.

## 2027-01-09, a second look, of 606ecdb

The code is the same as in the review above, so its two bugs stand. This one looked elsewhere, and
found one small bug in the layout, and none in the puzzles, the rules or the saves.

### Bug

**3. On a narrow phone, the row of puzzle numbers runs off the screen from no. 995 on.**

- Input: open `?puzzle=spark-1234` at 320 × 640.
- Right: the page fits, as it does for no. 994. The test "the page fits a phone" asks that at this
  width.
- Seen: the page is 357 px wide and scrolls sideways. No. 1239 is cut off, and Later puzzles is wholly
  off the screen. Nos. 995 and 9996 do it too. It fits at 360 px, but with the browser's text size at
  20 px it's 442 px wide, which is too much even at 390.

### For the owner to decide

Each of these was seen. README.md allows them, or doesn't speak of them.

- **A pinch on the board changes the wire, and doesn't zoom.** In Turbine no. 3 at 390 × 800, lay three
  strands east from B4's northwest corner. Spread two fingers, with the first going west from D4's
  northwest corner. Two of the strands are taken up. Also, while a thumb rests on the board's margin,
  another finger can't draw.
- **A drag whose release is lost goes on with no button down.** In Lesson 1, a press and a drag of one
  edge, and then two moves with no button, left three strands. Those events were sent by hand. Whether
  a real menu or a switch of windows loses the release wasn't tried.
- **In a light high-contrast theme, the board loses its dark ground.** With forced colors, the 0s are
  pale gray on white, the picked cell's frame is cream on white, and blank cells have no outline.
- **The letter keys do nothing on a Russian keyboard.** H, M and T were tried. Ctrl+Z works, and so do
  the buttons.
- **On a short phone, messages are out of sight.** At 390 × 664, winning Lesson 1 puts "It's alive!"
  and the link to Lesson 2 at 716 px, below the screen's end. A fault's words go in the same place.

### What was tried

- **One answer each.** A brute-force solver in C, which shares no code with the game and has no limit
  of three laps, found exactly one answer to each of the 39,996 puzzles and the seven lessons.
- **The built page beside a separate model,** for 1,885 random steps by mouse and by touch, moving
  between lessons and levels with no reload. They agreed on the wire, numbers, maybes, what's on trial,
  Undo, Redo, wins, and which fault is shown. A closed circuit that misses clues never came up. At 125
  of those steps, a fresh tab drew the same board.
- **Doing it twice:** quick repeated clicks and taps on the tools, Hint and an edge, and Enter or Space
  held on a button. Chromium ignores a tap just after a flick across the board, but it does that on a
  plain page too.
- **Saves:** a browser that was closed or killed with a trial open, and a 4 MB save with every
  numbered puzzle marked solved, where a move took 0.2 s. A solved board's memory didn't grow in a
  minute.
- **Hosting and links:** the site in a subfolder, `index.html` in the address, broken escapes, repeated
  parameters, fragments, and Back from another page with Maybe on.
- **Input and display:** a pen, a zoomed page, turning the phone during a drag, Caps Lock, French,
  German and Dvorak keys, larger text, and eleven window sizes up to 2560 × 1440.

The page was tried only in headless Chromium, with phones and keyboards emulated.
