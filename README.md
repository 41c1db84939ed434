# Gift Wrap a Giraffe

A folding puzzle on a 2D canvas. The shop has one oddly cut sheet left, and the present is a giraffe made of cubes. There are five giraffes, each with its own sheet, and 600 walk-in orders.

1. **Place.** Pick the square and the face that touch first, and turn the sheet.
2. **Cut.** Drag along the grid of the green mat to slit the paper. Pick part of a slit to tape that part up, or press "Tape all".
3. **Fold.** Pick a pale flap, on the giraffe or on the mat. Pick it again to open it.

Drag the giraffe to look around it. When no wood shows, the parcel gets a bow and a spin. That earns one star, leaving no flap loose earns another, and keeping the slits to par earns the third. Hint offers a next move, and the ? button lists the keys.

It's written in Stet, whose pages are experimental. It has been tried only in Chromium.

    stet run --watch                  # serves the page, and needs Node 22.15 or later
    stet prove --thorough
    stet test --thorough --scripts    # the page tests need Chromium
    stet release                      # writes the site to site/dist

## The rules

These are from SPEC.md.

- Each square of paper lies on at most one face.
- Squares stay joined unless a slit was cut, and a fold that would tear the sheet is refused.
- The present is wrapped only when every outside face has at least one layer. That includes the soles of its feet.

These are the owner's too.

- Paper doesn't block paper, so a square can be opened from under another.
- A pick tapes one square's length at a time, where the two sides meet. In the middle of a slit it leaves two.
- Picking a bare face with Fold covers it if one allowed fold, made where the paper leaves the wood, would do so, however far along the flap the face is. The page never says that no flap reaches such a face.
- While a hint to fold is showing, picking any square of its yellow flap with Fold makes that fold. Choosing the tool that a hint needs leaves the hint showing.
- Any other pick of a square takes the nearest hinge, and shows its tear even if one farther off would work. The other fold is made by picking a square next to its hinge.
- When the pin is in the shopkeeper's square, on his face, and the turn is wrong, Hint says to press "Turn sheet". "Do it" lays the sheet right in one move.
- Picking the yellow face doesn't turn the sheet, except on Easy, so placing by hand may take two hints. The second says how many times to press "Turn sheet".
- A player who does by hand what Hint says gets the same parcel as by "Do it".
- At any zoom, the face that Hint or "Find bare wood" names ends up wholly in the picture, clear of the awning and the advice.
- After one press of either, the face that's named is wholly on the screen, and so is the advice, with any "Do it".
- The picture zooms out only as far as it must to show that face, so a zoom that has it in the clear stays. The zoom ends the same wherever the page was scrolled before the press.
- Start over doesn't ask first. The stars stay.
- Paper that lies print inward counts as cover.
- "Tape all" mends the slits in one press, placed or not, and never moves or cuts any paper. It's under the mat while Cut is chosen, and is disabled when there's no slit. A press is one change, so one Undo gives back exactly the game that was there before.
- "Tape all" leaves a slit whole if its sides are apart anywhere along it, mends the others, and says why.
- On a phone, the heading and its blurb are above the giraffe.

These were decided here.

- A slit is a straight cut of any length. Each sheet allows two more than its par, which is the number in the shopkeeper's answer, and may not be the fewest possible. No cut may take a piece right off.
- A fold makes one straight crease, and swings the whole flap beyond it, smoothed flat. Paper that would end up inside the wood rides up it instead, at the nearest wood first. If that would tear it, the other orders are tried, and the move is refused only if none works.
- If several folds would cover a picked face, one that's hinged at the face's own edge comes first. Other ties go to the first hinge in reading order, by its square on the wood, and then clockwise from that square's right side. If none would, a fold at the face's edge shows why it's refused.
- A flap never includes the pinned square. Picking a square that lies on the wood opens a crease of its own flap, if it has one with room to open.
- Only where a flap lands matters. It may pass through wood or paper on its way, and it lands on top. Loose flaps may cross each other.
- The horns and the tail are decoration, and lie flat under the paper.
- Moving the sheet opens its folds, and keeps its slits.
- While a hint to lay the sheet is showing, a pick of its yellow square with Place that would be refused lays the sheet as hinted instead.
- To show a face, the picture also tries to clear the figures, the button and the gift tag. It turns until no wood hides the face's middle, so a leg or an ear may still hide a corner.
- Hint and "Find bare wood" scroll the page only as far as it takes to show their words, and the picture too if they light a face.
- In a wide window under about 400 pixels high, the picture is made shorter, so that any face can be on the screen with the advice.
- A press of "Tape all" that mends nothing isn't a change. A press is saved as the single tapes that it's made of, so a tab with the page from before the button can still follow the game.

### Walk-ins

The sixth place on the shelf has three grades of order, each numbered 1 to 200. Grade and number settle an order's giraffe, sheet, print and answer.

| Grade | Cubes | Par | Penciled in |
|-|-|-|-|
| Easy | 6 to 9 | 1 or 2 | The first touch. Picking its ring lays the sheet the right way round. |
| Medium | 10 to 14 | 2 to 4 | The first touch, but not its turn |
| Hard | 15 to 22 | 4 to 8 | Only the slits |

- Each grade has at least ten shapes, and consecutive numbers differ in shape. The giraffes on four legs are all in Hard, since the smallest takes 18 cubes.
- A sheet has 2 to 6 more squares than its toy has outside faces. It fits in 16 by 16, and fills at least two fifths of the rectangle around it. No two orders have the same sheet, even turned.
- Every order can be wrapped for three stars by moves that the page offers, and Hint leads there from any position. The shopkeeper's parcel parts the paper along each of his slits.
- On Easy, a pick that brings the ringed square to the ringed face lays the sheet the right way round, however it was turned before. On Medium, the sheet always needs turning from upright.
- Walk-ins opens the order last opened, at first Easy 1, and a grade opens its own last order, at first number 1. A move counts as opening its order, which matters only with several tabs.
- A typed number is opened by Enter or Open. Anything but a whole number from 1 to 200, in digits, gets a message and leaves the game as it was.
- "Next customer" opens the next higher number in the grade that has no star, going round from 200 to 1. If every other has a star, it opens the next number.

### What's kept

- The browser keeps every giraffe's and order's best stars for good. No play loses a star, and no moves or stars are credited to another giraffe or order.
- It keeps the moves of the five giraffes, and of the ten orders whose parcels changed most recently. Undo and Start over are changes. Looking at an order isn't one, and nor is a pick that changes nothing. Any other order opens untouched.
- Tabs that show the same giraffe or order share one game. Undo lasts until a reload, a change of giraffe or order, another tab's move in that game, or the order's being pushed out of the ten.
- A damaged save keeps what it can. An unreadable move costs that game's moves, and no stars. A move that can be read but is refused costs the moves from there on. Stars outside 0 to 3 count as none. The page says when something was lost, until that's dismissed, or until a reload that finds the save mended by later play.

### Limits

- Undo goes back 1,000 steps at most.
- Picking a folded flap again may be refused, when another of its squares opens it.
- A refused pick on the mat doesn't scroll the page, so on a short screen its words may be out of sight.
- Damage to the names in a save can cost that game its stars.

## What's proved

These hold for any toy and any sheet. A *joint* is the edge between two squares of paper, and a *hinge* is the joint at which a fold is made. The *pin* is in the square that touches first.

The proofs are about the rules, and don't rule out a panic or a search that never ends. **That a pick, a key or a button asks for the right move, and that the page shows the right picture, figures and tag, are only tested.**

**The paper**

- Every square is in exactly one place. Its sides are at right angles, and its print isn't mirrored.
- A square lies on a face exactly when its four corners are that face's four corners, so one that stands on edge covers nothing. It lies on at most one outside face.
- Each straight run of cut joints counts as one slit.

**The moves**

- No move changes the toy or the slit limit, or adds or removes paper. A refused move changes nothing.
- Only a cut slits a joint, and only tape mends one. Each works just where it was asked to, and moves no paper.
- A cut is accepted unless it's off the paper, is a slit too many or takes a piece off.
- Tape is accepted unless the two sides don't meet, or it would split a slit in two and so go over the limit.
- "Tape all" is never refused, moves no paper and no pin, cuts nothing, and adds no slit. It mends every slit whose sides meet all along, and mends a slit wholly or not at all. **That one Undo takes it back is only tested.**
- A tear is never reported at a joint that's already slit.
- Placing puts the chosen square on the chosen face, print outward.
- A flap is joined to the rest of the sheet only along its straight crease. Folding or opening it moves no other paper, and never the pin. A fold puts the square just past the hinge on the wood.
- A placing is accepted if the sheet can lie flat there, untorn and clear of the wood, and the sheet then lies flat. The same goes for folding or opening a flap of a placed sheet. **Whether paper that has to ride up the wood is accepted, and where it goes, is only tested.**

**Picking with Fold**

- Given the hint that's showing, any square of its flap is offered the hinted fold, and no other square's pick changes. **That the page passes on its hint, and lights that flap, is only tested.** The rest of this list is about the other picks.
- Picking a square only ever offers to fold or open a flap that has that square, and picking a face only offers a fold that covers it or is hinged at its edge. Once the sheet is placed, only a tear or the wood can stop that move.
- A loose square is offered a fold if it's in a flap that can be folded down from where the paper leaves the wood.
- If such a fold would cover a bare face, picking that face is offered a fold that's accepted and covers it. One at the face's own edge comes first. **The order of other ties is only tested.**
- **The fold that a square is offered may be refused, even if another would work. That a square on the wood is offered a crease to open is only tested.**

**The score**

- A toy's outside faces are exactly those with no cube against them. The bare ones have no square on them, and the doubled ones have two or more. The loose squares are those on no face.
- A game counts as wrapped, and earns its first star, exactly when no face is bare. It then earns one more for having no loose square, and one more for having no more slits than its par. Neither of those two needs the other.

**Saving, and choosing an order**

- A game always has its own giraffe's or order's puzzle.
- Saving a game keeps the greater of its best stars and those just earned, and leaves all other stars alone. So it never loses a star, adds one while wood shows, or credits one to another giraffe or order.
- Saving a game replaces its own moves. No other game loses any, except an order that's pushed out of the ten most recently changed. Saving a game whose moves haven't changed pushes none out.
- Opening a giraffe or an order changes no moves or stars, and doesn't reorder the ten. An order becomes the last opened, both of all and of its grade, and the other grades keep theirs.
- Once a save's text has been read, its stars from 0 to 3 are kept, and any others count as none. The five giraffes keep the moves that were read, and an order keeps all of its own or none. If any of that is dropped, the save is marked as damaged. **Reading the text, replaying its moves, and telling the player of a loss are only tested. So it isn't proved that a game comes back as it was left.**
- The compiler checks that only `progress.save` and `progress.visit` write to storage. **That they save the game in play, and that no tab saves an old game over a newer one, are only tested.** If two tabs save within a few milliseconds, what one of them saved can be lost with no warning, since a browser has no lock on its storage.
- Given the orders that have a star, "Next customer" is the one that its rule names. **Finding those orders, and the sum on the shelf, are only tested.**

## What's checked on every move

The code proposes a result, and the move is refused unless these hold. What's proved is that each check is exact, and that no move can get around it.

- Neighboring squares meet at both corners of their shared edge, unless there's a slit between them.
- No square is between two cubes.
- The slits are within the sheet's limit, and the sheet is in one piece. These two are checked whenever the slits change.

## What's only tested

- Random play is compared with a plain model, in rules/model.tests. Each placing, fold, opening, cut and taping has to be refused exactly when the model refuses it, and otherwise leave the paper in a way that the model allows. A pick may offer nothing only if the model has no move for it, and has to cover each face that the model can. "Tape all" has to leave the same slits as the model does.
- Which way the sheet is turned, that it hangs clear when it's lifted, and that each tool asks for the right move.
- That every giraffe can be wrapped for three stars, that its limit is two more than its par, and that hints finish the job after random play.
- That doing as Hint says ends as "Do it" does. Its words for placing are followed on every sheet from each wrong turn, and all its hints from random positions.
- The orders. Each of the 600 is checked against its grade's rules, has a sheet of its own, and is wrapped for three stars both with the player's tools and by hints. That hints finish from any position is tested on random play. A checksum of all their toys, sheets and answers stops a change that would spoil saved games.
- That Hint's answer is on the screen, and that a yellow face is in sight at the same zoom from any scroll, in windows of several sizes. That there's room for any face is tested down to 240 pixels high.
- The drawing, the pointer, touch, the keys, undo and saving, that a saved game comes back as it was left, and that a flap lands on top. Page tests play in Chromium, and read back the figures, the tag, the saved stars and some pixels of both canvases.

An order is designed when it's opened, by a search that its grade and number seed. That was timed by hand in Chromium for all 600: the slowest opened in 0.12 s, and in 0.26 s with 1,000 saved moves.

Pointing at a bare face with Fold may try every fold. In the slowest position of 96,000 random picks, that took about 0.06 s as JavaScript.

## The code

| In site/src | What it has |
|-|-|
| rules/ | The game, in whole numbers, with nearly all the claims. Start at wrapping.stet, and then read moves.stet. walk_ins.stet makes the orders |
| scene/ | The camera, how it finds a face, the swing of a flap, and what the pointer is on |
| paint/ | The drawing on the two canvases |
| state/ | The game in play, its animations and what's saved. progress.stet has the claims about saving |
| views/ | The markup and its handlers |

It uses Stet's look, icons, tabs, dialog, shortcuts, extra/gestures and extra/undo. It leaves out toasts, since a refusal has to stay for as long as its tear is marked and news of lost work until it's been read, and tooltips, since the game's buttons all have words on them.
