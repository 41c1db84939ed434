# Gift Wrap a Giraffe

A folding puzzle on a 2D canvas. The shop has one oddly cut sheet left, and the present is a giraffe made of cubes. There are five giraffes, each with its own sheet.

1. **Place.** Pick the square and the face that touch first, and turn the sheet.
2. **Cut.** Drag along the grid of the green mat to slit the paper. Pick a slit to tape it up.
3. **Fold.** Pick a pale flap, on the giraffe or on the mat. Pick it again to open it.

Drag the giraffe to look around it. When no wood shows, the parcel gets a bow and a spin. That earns one star, leaving no flap loose earns another, and keeping the slits to par earns the third. Hint offers a next move, and the ? button lists the keys.

It's written in Stet, whose pages are experimental. It has been tried only in Chromium.

    stet run --watch                  # serves the page, and needs Node 22.15 or later
    stet prove --thorough
    stet test --thorough --scripts    # the page tests need Chromium
    stet release                      # writes the site to site/dist

## The rules

These are from SPEC.md.

- Each square of paper lies on at most one face.
- Squares stay joined unless a slit was cut, and a fold that would tear the sheet is refused.
- The present is wrapped only when every outside face has at least one layer. That includes the soles of its feet.

These were decided here.

- A slit is a straight cut of any length. Each sheet allows two more than its par, which is the number in the shopkeeper's answer, and may not be the fewest possible. No cut may take a piece right off.
- A fold makes one straight crease, and swings the whole flap beyond it, smoothed flat. Paper that would end up inside the wood rides up it instead, unless that would tear it.
- Only where a flap lands matters. It may pass through wood or paper on its way, and it lands on top. Loose flaps may cross each other.
- The horns and the tail are decoration, and lie flat under the paper.
- Moving the sheet opens its folds, and keeps its slits.
- The browser keeps each giraffe's moves and best stars. Undo lasts until a reload or a change of giraffe. If two tabs work on the same giraffe, the later one's work is kept.

## What's proved

These hold for any toy and any sheet. The proofs are about calls that return, and don't rule out a panic.

- Every square is in exactly one place, and no place is on two outside faces.
- Neighboring squares meet at both corners of their shared edge, unless there's a slit between them. This is checked on every move. What's proved is that the check finds a tear exactly when there is one, and that no move can get around it.
- Only a cut adds a slit, and only where it was asked to. No move adds or removes paper, and a refused move changes nothing.
- A toy's outside faces are exactly those with no cube against them. The bare ones are exactly those with no square on them. The present is wrapped, and earns a star, exactly when there are none.
- The count of slits never passes the sheet's limit, which is checked on every cut. How slits are counted is only tested.

## What's only tested

- That placing and folding put the paper where it should go, that fair folds are allowed, that paper stays out of the wood, and that the sheet stays in one piece.
- The counts of doubled faces and loose squares, which are compared with a plain model after random play, and the second and third stars.
- That every giraffe can be wrapped for three stars, and that hints finish the job after random play.
- The drawing, the pointer, touch, the keys, undo and saving. Page tests play in Chromium, and read back the figures and some pixels of both canvases.

## The code

| In site/src | What it has |
|-|-|
| rules/ | The game, in whole numbers, with all the claims. Start at wrapping.stet, and then read folding.stet |
| scene/ | The camera, the swing of a flap, and what the pointer is on |
| paint/ | The drawing on the two canvases |
| state/ | The game in play, its animations and what's saved |
| views/ | The markup and its handlers |

It uses Stet's look, icons, tabs, dialog, shortcuts, extra/gestures and extra/undo. It leaves out toasts, since a refusal has to stay for as long as its tear is marked, and tooltips, since the game's buttons all have words on them.
