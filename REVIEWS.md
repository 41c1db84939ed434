# Reviews

Each review is of the commit that it names. Both bugs below, and the three gaps about Hint, have since been fixed. README.md has the other gaps, as rules or limits.

## 2027-01-08, of d99a223

One small bug was found. No ordinary play lost work, tore the paper or earned a wrong star. Squares are (column, row), counted from 0 at the top left of the sheet.

### The bug

**The page says that no flap reaches a face, when the next fold covers it.**

- Input: on the Calf, take three hints, which place the sheet and cut both slits. With Fold, pick (3, 6). Drag the giraffe round, and pick the middle of the body's far side.
- Right answer: the fold that covers that face, or at least words that are true. README.md said, as proved, that a face with a fold that can be made is offered a fold.
- What it did: it made no move, and said "No flap reaches that face yet." Picking (2, 6) straight afterward covers that face in one fold, and the bare faces go from 27 to 22.

### For the owner to decide

These are gaps that README.md names or allows. Each was seen in Chromium.

1. **"Tape all" can leave slits,** though the ticket has it mend every one. On the Calf, take three hints, fold (7, 6) and press it: the slits read "1 of 4". On the wrapped Calf it's enabled and mends nothing. The page says why both times. This is README.md's open question.
2. **Picking a flap again doesn't always open it.** On the Showpiece, pick the ring, cut below (7, 2) to (9, 2), and fold (8, 2). Picking (8, 2) again is refused as a tear, though picking (7, 6) opens the fold. That follows the rule of the nearest hinge, but the page says that a slit is needed when none is. In random play, 3 to 5 picks in 100 were refused as tears though that square had another fold that works. Nearly all were of loose squares.
3. **Two tabs that move at the same moment lose a move, with no warning,** even on different giraffes. One tab goes back to the game before its move, and has no Undo or Redo. That happened in 13 of 15 tries at once, in 1 of 15 at 5 ms apart, and in none at 20 ms. If the second tab was kept busy until its move, it also happened at 100 ms. One person is unlikely to be that quick.
4. **One lost character can cost a giraffe its stars.** Change `"calf":{"played"` to `"calf":{"played` in the save. The Calf loses its moves and its three stars, though `"best_stars":3` is still there. The page says that work was lost.

### What was tried

- **The rules, built as a native program,** on the five giraffes and random orders: 1.6 million random moves and 1.8 million placings against the plain model, and hints, "Tape all" and replay from some 50,000 positions. Hints always reached three stars, and the slowest move took 30 ms. In 1.4 million picks of squares, none was offered nothing when the model had a move.
- The code and the model disagreed on two placings, on the Showpiece and Hard 125, each with many slits and paper riding up the wood. The code accepted them and the model had no way to lay them. Neither result was torn or inside the wood, so a player isn't hurt, but a random test could one day fail on such a case.
- **The built page, in Chromium:** "Tape all" twice, with Undo, Redo and a reload; touch; strokes that leave the mat; odd order numbers; widths from 320 to 1280; and 1,500 random clicks, drags and keys, with a reload after every 100.
- **Saves:** a second tab, a frozen tab, Back to a cached page, full storage, a game of 3,600 moves, and over 30 saves that were cut short, doubled, garbled or given huge numbers. A tab with the build from before "Tape all" followed a press and its Undo.

## 2027-01-08, second review, of 2ddebca

This looked where the review above didn't: the camera, hints that are followed by hand, and the worst cases for the rules. It found one more small bug, and nothing that loses work, tears the paper or earns a wrong star. The code hasn't changed, so all that's above still stands.

### The bug

**Once the player has zoomed in, "Find bare wood" points at a face that's out of the picture.**

- Input: at 1280 by 800, take 14 hints on the Calf, which leaves 2 bare faces. Roll the wheel three notches in over the giraffe, and press "Find bare wood". At 390 by 800, pinching to twice the size does the same.
- Right answer: the yellow face is in view, as it is without the zoom. Showing it is all that the button is for.
- What it did: it said "Wood still shows on the yellow face", and no face on the screen was yellow. That face is the hind hoof's sole, which was below the picture's edge. Nothing tells the player to zoom out.

### For the owner to decide

Each was seen in Chromium. "Do it" gets past the first two.

1. **Picking the flap that Hint lights can be refused as a tear.** On Medium 1, take three hints, choose Fold and press Hint. It says to fold the yellow flap. Pick that flap's lowest square, (6, 12), and the page says that it needs a slit, though all the shopkeeper's slits are cut and "Do it" folds it. Of the flap's 38 squares, 17 are refused, 8 make the hinted fold and 13 do something else. Some hinted flap is refused in this way on the Showpiece and on 39 orders. This is the rule of the nearest hinge again, but here it sends a player who follows the hint to cut a slit over par.
2. **Hint asks for a placing that has just been made, and never says to turn the sheet.** On the Sleeper, press Hint: "lay the sheet flat, with the yellow square on the yellow face". Pick that face, and press Hint again. It says the same, though that square is on that face. What's needed is "Turn sheet", and only a faint outline shows it. The same happens on every giraffe but the Calf, every Medium and 140 of the Hard orders.
3. **On a short phone screen, Hint's words are out of sight.** Scroll down to Hint at 844 by 390, and press it. The advice and "Do it" are some 100 pixels above the top of the screen. At 375 by 553 only the button's edge shows, and at 390 by 664 all of it does.
4. **Undo stops after 1,000 steps,** which README.md's list of what ends it leaves out. After a placing and 1,100 turns of the Calf's sheet, the first 101 moves couldn't be undone.

### What was tried

- **All 600 orders in the built page,** in one browser, by Hint and "Next customer". Each saved the same moves as a native build of the rules makes, and earned three stars. No more than ten kept their moves, and the sum was 1,800 after a reload.
- **Hints with the pin moved,** natively: the pin in every square of every answer, with and without extra slits and folds. From all 119,000 positions they reached three stars, and never went in a circle. Every square of every flap in the 605 hinted answers was also picked by hand.
- **The slowest moves,** natively: a search for the slowest placing on the five giraffes and every Hard order, and 1.3 million folds and openings on Hard sheets full of long slits. The worst took 36 ms.
- **The page:** storage that's blocked, which it reports, or cleared during play; changing giraffe in the middle of a swing or a spin; Undo and Redo across the finish; shortcuts with Caps Lock, with French and Russian layouts, and after the focused button is disabled; dark mode; and short windows.
