# Reviews

## 2027-01-08, of d99a223

One small bug was found. No ordinary play lost work, tore the paper or earned a wrong star. Squares are (column, row), counted from 0 at the top left of the sheet.

### The bug

**The page says that no flap reaches a face, when the next fold covers it.**

- Input: on the Calf, take three hints, which place the sheet and cut both slits. With Fold, pick (3, 6). Drag the giraffe round, and pick the middle of the body's far side.
- Right answer: the fold that covers that face, or at least words that are true. README.md said, as proved, that a face with a fold that can be made is offered a fold.
- What it did: it made no move, and said "No flap reaches that face yet." Picking (2, 6) straight afterward covers that face in one fold, and the bare faces go from 27 to 22.

### For the owner to decide

These are gaps that README.md names or allows. Each was seen in Chromium.

1. **"Tape all" can leave slits,** though the ticket has it mend every one. On the Calf, take three hints, fold (7, 6) and press it: the slits read "1 of 4". On the wrapped Calf it's enabled and mends nothing. The page says why both times. This is README.md's open question.
2. **Picking a flap again doesn't always open it.** On the Showpiece, pick the ring, cut below (7, 2) to (9, 2), and fold (8, 2). Picking (8, 2) again is refused as a tear, though picking (7, 6) opens the fold. That follows the rule of the nearest hinge, but the page says that a slit is needed when none is. In random play, 3 to 5 picks in 100 were refused as tears though that square had another fold that works. Nearly all were of loose squares.
3. **Two tabs that move at the same moment lose a move, with no warning,** even on different giraffes. One tab goes back to the game before its move, and has no Undo or Redo. That happened in 13 of 15 tries at once, in 1 of 15 at 5 ms apart, and in none at 20 ms. If the second tab was kept busy until its move, it also happened at 100 ms. One person is unlikely to be that quick.
4. **One lost character can cost a giraffe its stars.** Change `"calf":{"played"` to `"calf":{"played` in the save. The Calf loses its moves and its three stars, though `"best_stars":3` is still there. The page says that work was lost.

### What was tried

- **The rules, built as a native program,** on the five giraffes and random orders: 1.6 million random moves and 1.8 million placings against the plain model, and hints, "Tape all" and replay from some 50,000 positions. Hints always reached three stars, and the slowest move took 30 ms. In 1.4 million picks of squares, none was offered nothing when the model had a move.
- The code and the model disagreed on two placings, on the Showpiece and Hard 125, each with many slits and paper riding up the wood. The code accepted them and the model had no way to lay them. Neither result was torn or inside the wood, so a player isn't hurt, but a random test could one day fail on such a case.
- **The built page, in Chromium:** "Tape all" twice, with Undo, Redo and a reload; touch; strokes that leave the mat; odd order numbers; widths from 320 to 1280; and 1,500 random clicks, drags and keys, with a reload after every 100.
- **Saves:** a second tab, a frozen tab, Back to a cached page, full storage, a game of 3,600 moves, and over 30 saves that were cut short, doubled, garbled or given huge numbers. A tab with the build from before "Tape all" followed a press and its Undo.
