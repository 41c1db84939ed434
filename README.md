# Gift Wrap a Giraffe

This is a folding puzzle that you play in a browser. The shop has one oddly cut sheet of paper left, and the present is a giraffe made of cubes. You lay the sheet against it, cut a few slits, and fold until no wood shows. There are five giraffes and 600 walk-in orders to wrap.

## Start it

The game is written in Stet, whose pages are experimental, and has been tried only in Chromium. With Node 22.15 or later, run this and open the address that it prints.

    stet run --watch

## Wrap your first present

The page opens on the Calf, with its sheet on the green mat. Squares are given as (column, row), counted from 0 at the top left. Each row shows the page's figures after that step.

| Step | Bare faces | Doubled faces | Loose squares | Slits |
|-|-|-|-|-|
| Open the page. | 38 of 38 | 0 | 40 | 0 of 4 |
| With Place chosen, pick the blue ring on the giraffe. | 29 of 38 | 0 | 31 | 0 of 4 |
| Choose Cut, and drag along both dashed lines on the mat. | 29 of 38 | 0 | 31 | 2 of 4 |
| Choose Fold, and pick (7, 6) on the mat, just right of the brass pin. | 25 of 38 | 0 | 27 | 2 of 4 |
| Pick (8, 6), (6, 8), (5, 8) and (3, 6). | 15 of 38 | 0 | 17 | 2 of 4 |
| Pick (5, 4), (2, 6), (6, 2) and (2, 5). | 5 of 38 | 0 | 7 | 2 of 4 |
| Pick (8, 3), (6, 1), (2, 8) and (7, 0). The Calf is wrapped, for two stars. | 0 of 38 | 0 | 2 | 2 of 4 |
| Pick the last pale squares, (5, 1) and (0, 4), for the third star. | 0 of 38 | 2 | 0 | 2 of 4 |

Drag the giraffe to look around it. Hint offers a next move, and the ? button lists the keys.

## The rules

A rule that's marked **Always** must always hold, whatever else is changed. The others say how the game works today.

The *pin* is in the square that touches first. A *joint* is the edge between two squares, and a *hinge* is the joint at which a fold is made. A sheet's *par* is the number of slits in the shopkeeper's answer.

### Paper and stars

- **Always:** Each square of paper lies on at most one face.
- **Always:** Squares stay joined unless a slit was cut, and a fold that would tear the sheet is refused.
- **Always:** The present is wrapped only when every outside face has at least one layer, even the soles of its feet.
- Paper that lies print inward counts as cover. The horns and the tail are decoration, and lie flat under it.
- A wrapped parcel gets a bow, a spin and one star. Leaving no flap loose earns another, and keeping the slits to par earns a third.
- Start over doesn't ask first, and the stars stay.

### Placing, cutting and taping

- With Place, you pick the square and the face that touch first, and turn the sheet. Moving the sheet opens its folds, and keeps its slits.
- A slit is a straight cut of any length. Each sheet allows two more than its par. No cut may take a piece right off.
- Picking part of a slit tapes one square's length, if the two sides meet there. In the middle of a slit, that leaves two.
- "Tape all" is under the mat while Cut is chosen, and is disabled when there's no slit. It mends the slits whether or not the sheet is placed, but leaves the whole of any whose sides are apart somewhere, and says why. A press that mends nothing isn't a change. Any other is saved as single tapes, so that a tab with an older page can follow the game.
- **Always:** "Tape all" never moves or cuts any paper, and one Undo gives back exactly the game that was there before.

### Folding

- You pick a pale flap, on the giraffe or on the mat, to fold it. A fold makes one straight crease, and swings the whole flap beyond it, smoothed flat. A flap never includes the pin.
- Paper that would end up inside the wood rides up it instead, at the nearest wood first. If that would tear it, the other orders are tried, and the move is refused only if none works.
- Only where a flap lands matters, and it lands on top. It may pass through wood or paper on its way, and loose flaps may cross. Paper doesn't block paper, so a square can be opened from under another.
- Picking a square takes the nearest hinge, unless Hint has lit its flap, and shows its tear even if a farther hinge would work. To make that other fold, pick a square next to its hinge.
- Picking a square that lies on the wood opens a crease of its own flap, if it has one with room to open.
- Picking a bare face covers it if one allowed fold, made where the paper leaves the wood, would do so, however far along the flap the face is. A hinge at the face's own edge comes first. Other ties go to the first hinge in reading order, by its square on the wood, and then clockwise from that square's right side. If no fold would cover the face, one at its edge shows why it's refused.
- **Always:** The page never says that no flap reaches a face that such a fold would cover.

### Hint and "Find bare wood"

- **Always:** A player who does by hand what Hint says gets the same parcel as by "Do it".
- A hint stays showing when its tool is chosen. Picking any square of its yellow flap with Fold makes that fold. If a pick of its yellow square with Place would be refused, the sheet is laid as hinted instead.
- "Do it" lays the sheet right in one move, but by hand that may take two hints, since picking the yellow face turns the sheet only on Easy. When the pin is in the right square, on the right face, and only the turn is wrong, Hint says how many times to press "Turn sheet".
- **Always:** After one press of either button, the face that's named is wholly on the screen, and so is the advice, with any "Do it". The zoom ends the same wherever the page was scrolled before.
- The page scrolls only as far as it takes to show the words, and the picture too if a face is lit. The picture turns until no wood hides that face's middle. From any zoom, it zooms out only as far as it must to have the whole face inside it, clear of the awning and the advice. It also tries to clear the figures, the button and the gift tag.

### Small screens

- On a phone, the heading and its blurb are above the giraffe.
- In a wide window under about 400 pixels high, the picture is made shorter, so that any face fits on the screen with the advice.

### Walk-ins

The sixth place on the shelf has three grades of order, each numbered 1 to 200. Grade and number settle an order's giraffe, sheet, print and answer.

| Grade | Cubes | Par | Penciled in |
|-|-|-|-|
| Easy | 6 to 9 | 1 or 2 | The first touch. A pick that brings the two rings together lays the sheet the right way round, however it was turned. |
| Medium | 10 to 14 | 2 to 4 | The first touch. The sheet always needs turning from upright. |
| Hard | 15 to 22 | 4 to 8 | Only the slits. |

- **Always:** Every order can be wrapped for three stars by moves that the page offers, and Hint leads there from any position.
- Each grade has at least ten shapes, and consecutive numbers differ in shape. The giraffes on four legs are all in Hard, since the smallest takes 18 cubes.
- A sheet has 2 to 6 more squares than its toy has outside faces. It fits in 16 by 16, and fills at least two fifths of the rectangle around it. No two orders have the same sheet, even turned. The shopkeeper's parcel parts the paper along each of his slits.
- Walk-ins opens the order last opened, at first Easy 1, and a grade opens its own last order, at first number 1. A move counts as opening its order, which matters only with several tabs.
- Enter or Open opens a typed number. Anything but a whole number from 1 to 200, in digits, gets a message and leaves the game as it was.
- "Next customer" opens the next higher number in the grade that has no star, going round from 200 to 1. If every other has a star, it opens the next number.

### Saving

- **Always:** The browser keeps every giraffe's and order's best stars. No play loses a star, and no moves or stars are credited to another game.
- **Always:** Old saves open as they were left, and every order keeps its giraffe, sheet and answer.
- Moves are kept for the five giraffes, and for the ten orders whose parcels changed most recently. Any other order opens untouched. Undo and Start over are changes, but looking at an order isn't, and nor is a pick that changes nothing.
- Tabs that show the same giraffe or order share one game. Undo lasts until a reload, a change of giraffe or order, another tab's move in that game, or the order's being pushed out of the ten.
- A damaged save keeps what it can. An unreadable move costs that game's moves, and no stars. A move that can be read but is refused costs the moves from there on. Stars outside 0 to 3 count as none. The page says when something was lost, until that's dismissed, or until a reload finds the save mended by later play.

### Limits

- Undo goes back 1,000 steps at most.
- Par may not be the fewest slits possible.
- Picking a folded flap again may be refused, when another of its squares opens it.
- A leg can hide much of a yellow face, and an ear can hide a corner.
- A refused pick on the mat doesn't scroll the page, so on a short screen its words may be out of sight.
- In a wide window about 260 pixels high, the figures touch the advice.
- Damage to the names in a save can cost that game its stars.
- If two tabs save within a few milliseconds, what one saved can be lost with no warning, since a browser has no lock on its storage.

## What's proved

The proofs hold for any toy and any sheet, but don't rule out a panic or a search that never ends.

- **The score is right.** Every square is in one place, unmirrored, and on at most one outside face. The four figures are counted rightly, and each star is earned exactly by its rule.
- **A move does no more than it should.** None changes the toy, the slit limit or the amount of paper, and a refused one changes nothing. Only a cut slits a joint and only tape mends one, just where asked, and neither moves paper. Placing puts the chosen square on the chosen face. Folding or opening moves only its flap, about one straight crease, and never the pin.
- **A fair move is accepted.** That's any cut or tape that the rules allow, and any placing, fold or opening in which the paper can lie flat, untorn and clear of the wood. It then lies flat. A tear is never reported at a slit.
- **"Tape all" is never refused.** It moves and cuts nothing, and adds no slit. It mends every slit whose sides meet all along, and each wholly or not at all.
- **A pick with Fold finds its flap.** Given a hint, each square of its flap gets that fold. Otherwise a square gets only a move of its own flap, and a loose one gets some fold if that flap can be folded down from where the paper leaves the wood. If such a fold would cover a bare face, that face gets one that's accepted and covers it, from its own edge first.
- **Recording a game loses no star.** It keeps the greater of that game's best stars and those just earned, and replaces its moves. No other game changes, unless it's pushed out of the ten. Opening a game changes no moves or stars. The compiler checks that nothing else writes to storage.
- **Mending a save drops nothing in silence.** Of what was read, it keeps stars from 0 to 3, the five giraffes' moves, and all or none of an order's. Any loss marks the save as damaged.
- **The right order is chosen.** The last opened is remembered, of all and of each grade. Given the orders that have a star, "Next customer" follows its rule.

Four rules are checked on every move that could break them, and the move is refused if it does: nothing tears, no square is between two cubes, the slits are within the limit, and the sheet is in one piece. What's proved is that each check is exact, and that no move gets around it.

## What's only tested

- **The page** is only tested, in Chromium. That covers which move a pick, key or button asks for, the picture, the figures and tag as shown, Undo, and the example above.
- **Paper that rides up the wood** is only tested. So are how the sheet turns and hangs, that a flap lands on top, which crease a pick opens, and other ties between hinges. Random play is compared with a plain model.
- **Hints** are tested to finish any random game, and to end the same by hand as by "Do it". That an answer comes into sight is tested in several windows, and room for its face down to 240 pixels high.
- **Every puzzle** is tested to be wrappable for three stars and to allow two slits over par, and every order to keep its grade's rules. A checksum of all 600 stops a change that would spoil saved games.
- **That a game comes back as it was left** is only tested. That covers saving the game in play, reading and replaying it, reporting a loss, sharing between tabs, and finding and adding up the orders' stars.

Speed was timed by hand. The slowest order opened in 0.12 s, or 0.26 s with 1,000 saved moves, and the slowest pick of a face took about 0.06 s.

## The code

    stet prove --thorough
    stet test --thorough --scripts    # the page tests need Chromium
    stet release                      # writes the site to site/dist

The code is in site/src.

- rules/ has the game. Start at wrapping.stet. Then moves.stet says what a move does, and picks.stet which one a pick asks for.
- state/ has the game in play. progress.stet records it, saves.stet stores it, and reading.stet reads it back.
- scene/ has the camera, paint/ the drawing, and views/ the markup. views/answers.stet brings a hint into sight.
- The page tests share player.tests and views/sight.tests.

The page uses Stet's look, icons, tabs, dialog, shortcuts, extra/gestures and extra/undo. It has no toasts, since a refusal has to stay while its tear is marked and news of lost work until it's been read, and no tooltips, since the game's buttons have words on them.
