// All that a player can do to the paper.
import json { Json }
import ./flaps { flap_beyond, is_in_flap }
import ./folding { Touch, folds_flat }
import ./laying { have_same_poses, is_smoothed, moves_only }
import ./pose { Bend, lies_on }
import ./refusal { Refusal }
import ./sheet { Joint, Square, Step, is_uncut }
import ./tally { is_covered, layers_on }
import ./toy { Face }
import ./wrapping { Wrapping, are_whole, is_loose, is_untorn }

pub type Move =
  | hold(pin: Square)
  | place(Touch)
  | fold(Step)
  | unfold(Step)
  | cut(List<Joint>)
  | tape(Joint)

Move is Json

pub fn after(wrapping: Wrapping, move: Move) -> Wrapping {
  // No move changes the toy, adds or removes paper, or grants more slits.
  claim if succeeds {
    identical(result.toy, wrapping.toy)
      and identical(result.sheet.squares, wrapping.sheet.squares)
      and result.sheet.slit_limit == wrapping.sheet.slit_limit
  }

  // Only the scissors part a joint, and only where they're told to.
  claim if succeeds {
    every joint in result.sheet.cuts {
      wrapping.sheet.cuts.has(joint) or (move is :cut(joints) and joints.has(joint))
    }
  }

  // Only tape mends a joint, and neither it nor the scissors move any paper.
  claim if succeeds {
    is_still = identical(result.poses, wrapping.poses) and result.pin == wrapping.pin
    match move {
      :cut(joints) => is_still and every joint: Joint {
        result.sheet.cuts.has(joint) == (wrapping.sheet.cuts.has(joint) or joints.has(joint))
      }
      :tape(taped) => is_still and every joint: Joint {
        result.sheet.cuts.has(joint) == (wrapping.sheet.cuts.has(joint) and joint != taped)
      }
      else => identical(result.sheet, wrapping.sheet)
    }
  }

  // The chosen square gets the pin, and is placed on the chosen face.
  claim if succeeds and move is :hold(pin) { result.pin == pin }
  claim if succeeds and move is :place(touch) {
    result.pin == touch.square
      and result.poses.get(touch.square) == touch.pose()
      and not is_loose(result, touch.square)
  }

  // A crease moves nothing outside its flap, and never the pin.
  claim if succeeds and move is :fold(hinge) | :unfold(hinge) {
    moves_only(flap_beyond(wrapping.sheet, hinge), wrapping.poses, result.poses)
      and not is_in_flap(wrapping.sheet, hinge, wrapping.pin)
      and result.pin == wrapping.pin
      and result.poses.get(result.pin) == wrapping.poses.get(wrapping.pin)
  }

  // A fold puts the square beyond its hinge on the wood.
  claim if succeeds and move is :fold(hinge) { not is_loose(result, hinge.to()) }

  // A fair move is accepted, and puts every square where it should be.
  claim every fair: Wrapping {
    if is_fair(wrapping, move, fair) { succeeds and have_same_poses(result, fair) }
  }

  // A fold isn't refused if there's any face beyond its hinge on which the flap can lie flat.
  claim every fair: Wrapping {
    every bend: Bend {
      if move is :fold(hinge)
          and can_crease(wrapping, hinge)
          and folds_flat(wrapping, hinge, bend, fair) {
        succeeds
      }
    }
  }

  // Only a tear or the wood can stop a crease from opening, or a flap from folding off the wood.
  claim if (move is :unfold(hinge) and can_crease(wrapping, hinge))
      or (move is :fold(hinge)
        and can_crease(wrapping, hinge)
        and not is_loose(wrapping, hinge.from)) {
    succeeds or fails Refusal.would_tear(_) or fails Refusal.wood_in_the_way
  }

  // A cut is refused only if the sheet refuses it. Tape also needs the two sides to meet.
  claim if move is :cut(joints) { succeeds == (wrapping.sheet.after_cutting(joints) succeeds) }
  claim if move is :tape(joint) {
    succeeds
      == (wrapping.sheet.after_taping(joint) returns taped
        and is_untorn(wrapping.poses, taped.cuts))
  }

  // A player is never sent to slit paper that's slit already, and only a cut is a slit too many.
  claim if fails Refusal.would_tear(tears) { are_whole(tears, wrapping.sheet.cuts) }
  claim if fails Refusal.out_of_slits { move is :cut(_) }

  match move {
    :hold(pin) => folding.held_clear(wrapping.toy, wrapping.sheet, pin)
    :place(touch) => folding.placed(wrapping, touch)
    :fold(hinge) => folding.folded(wrapping, hinge)
    :unfold(hinge) => folding.unfolded(wrapping, hinge)
    :cut(joints) => wrapping.with_sheet(wrapping.sheet.after_cutting(joints))
    :tape(joint) => with_tape(wrapping, joint)
  }
}

// Tape has to keep the same rules as any other move, but it breaks them for reasons of its own.
fn with_tape(wrapping: Wrapping, joint: Joint) -> Wrapping {
  sheet = wrapping.sheet.after_taping(joint) catch :out_of_slits { fail Refusal.would_split_slit }
  wrapping.with_sheet(sheet) catch :would_tear(_) { fail Refusal.sides_apart }
}

// Whether a move leads to `goal` with no need to ride up the wood.
spec fn is_fair(wrapping: Wrapping, move: Move, goal: Wrapping) -> Bool {
  match move {
    :place(touch) => wrapping.sheet.squares.has(touch.square)
      and wrapping.toy.outside.has(touch.face)
      and is_smoothed(wrapping, goal, wrapping.sheet.squares, touch.square, touch.pose())
    :fold(hinge) => can_crease(wrapping, hinge)
      and folding.landing(wrapping, hinge) is some(pose)
      and is_smoothed(wrapping, goal, flap_beyond(wrapping.sheet, hinge), hinge.to(), pose)
    :unfold(hinge) => can_crease(wrapping, hinge)
      and is_smoothed(
        wrapping,
        goal,
        flap_beyond(wrapping.sheet, hinge),
        hinge.to(),
        wrapping.poses[hinge.from].beyond(hinge.side, :flat),
      )
    else => false
  }
}

// A placed sheet can be creased at any uncut joint, unless that would move the pin.
spec fn can_crease(wrapping: Wrapping, hinge: Step) -> Bool {
  not is_loose(wrapping, wrapping.pin) and can_swing(wrapping, hinge, hinge.to())
}

spec fn can_swing(wrapping: Wrapping, hinge: Step, square: Square) -> Bool {
  sheet = wrapping.sheet
  is_uncut(sheet, hinge)
    and is_in_flap(sheet, hinge, square)
    and not is_in_flap(sheet, hinge, wrapping.pin)
}

// Whether paper leaves the wood at this hinge, and could be folded down there.
spec fn can_fold(wrapping: Wrapping, hinge: Step) -> Bool {
  not is_loose(wrapping, hinge.from)
    and is_loose(wrapping, hinge.to())
    and after(wrapping, :fold(hinge)) succeeds
}

// Whether this face is bare, and would have paper on it after the fold.
spec fn fold_covers(wrapping: Wrapping, hinge: Step, face: Face) -> Bool {
  opaque

  not is_covered(wrapping, face)
    and after(wrapping, :fold(hinge)) returns next
    and is_covered(next, face)
}

// What pressing on a square means: a loose one is folded down, and one that lies on the wood is
// opened out again.
pub fn for_square(wrapping: Wrapping, square: Square) -> Move? {
  // What's offered is a crease that can be made, and its flap has the square.
  claim match result {
    some(:fold(hinge)) => is_loose(wrapping, square)
      and can_swing(wrapping, hinge, square)
      and not is_loose(wrapping, hinge.from)
    some(:unfold(hinge)) => not is_loose(wrapping, square) and can_swing(wrapping, hinge, square)
    some(_) => false
    none => true
  }

  // A loose square is offered a fold whenever any flap that has it can be folded down.
  claim every hinge: Step {
    if is_loose(wrapping, square)
        and can_swing(wrapping, hinge, square)
        and can_fold(wrapping, hinge) {
      result is not none
    }
  }

  if wrapping.is_on_wood(square) {
    :unfold(try last_crease_before(wrapping, square))
  } else {
    // The nearest hinge is offered even if it would tear, to show where a slit is needed.
    :fold(nearest_hinge(wrapping, square) else try any_hinge_that_folds(wrapping, square))
  }
}

// A fold that would put paper on this face.
pub fn for_face(wrapping: Wrapping, face: Face) -> Move? {
  claim if result is some(move) {
    move is :fold(hinge)
      and can_swing(wrapping, hinge, hinge.to())
      and not is_loose(wrapping, hinge.from)
      and (is_at_edge(wrapping, hinge, face) or fold_covers(wrapping, hinge, face))
  }

  claim every hinge: Step {
    if can_swing(wrapping, hinge, hinge.to())
        and can_fold(wrapping, hinge)
        and is_at_edge(wrapping, hinge, face) {
      result is not none
    }
  }

  // If any fold off the wood would cover the face, so does the one that's offered. One at the
  // face's own edge comes first.
  claim every hinge: Step {
    if is_uncut(wrapping.sheet, hinge)
        and can_fold(wrapping, hinge)
        and fold_covers(wrapping, hinge, face) {
      result is some(:fold(offered))
        and fold_covers(wrapping, offered, face)
        and (is_at_edge(wrapping, offered, face) or not is_at_edge(wrapping, hinge, face))
    }
  }

  hinges = open_hinges(wrapping)
  at_edge = hinges.filter(hinge => lands_on(wrapping, hinge, face))
  covering = first_to_cover(wrapping, at_edge, face) else first_to_cover(wrapping, hinges, face)
  if covering is some(hinge) { return :fold(hinge) }

  // A fold at the face's edge is offered even if it would tear, to show where a slit is needed.
  folds =
    at_edge.filter(hinge => swings(wrapping, hinge, hinge.to())).map(hinge => Move.fold(hinge))
  folds.min_by(fold => not is_allowed(wrapping, fold))
}

// Whether the square just past the hinge would land on this face.
spec fn is_at_edge(wrapping: Wrapping, hinge: Step, face: Face) -> Bool {
  opaque

  folding.landing(wrapping, hinge) is some(pose) and lies_on(pose, face)
}

fn lands_on(wrapping: Wrapping, hinge: Step, face: Face) -> Bool {
  claim result == is_at_edge(wrapping, hinge, face)

  folding.landing(wrapping, hinge)?.center == face.center()
}

fn first_to_cover(wrapping: Wrapping, hinges: [Step], face: Face) -> Step? {
  claim match result {
    some(hinge) => hinges.has(hinge)
      and fold_covers(wrapping, hinge, face)
      and not is_in_flap(wrapping.sheet, hinge, wrapping.pin)
    none => every hinge in hinges { not fold_covers(wrapping, hinge, face) }
  }

  if layers_on(wrapping, face) > 0 { return none }
  hinges.first_where(hinge => {
    next = after(wrapping, :fold(hinge)) catch _ { return false }
    layers_on(next, face) > 0
  })
}

pub fn is_allowed(wrapping: Wrapping, move: Move) -> Bool {
  _ = after(wrapping, move) catch _ { return false }
  true
}

// The steps at which the paper leaves the wood.
fn open_hinges(wrapping: Wrapping) -> List<Step> {
  claim every hinge: Step {
    result.has(hinge)
      == (is_uncut(wrapping.sheet, hinge)
        and not is_loose(wrapping, hinge.from)
        and is_loose(wrapping, hinge.to()))
  }

  wrapping.sheet.steps()
    .filter(step => wrapping.is_on_wood(step.from) and not wrapping.is_on_wood(step.to()))
}

// Whether a crease at this hinge would move the square, and leave the pin alone.
fn swings(wrapping: Wrapping, hinge: Step, square: Square) -> Bool {
  claim if is_uncut(wrapping.sheet, hinge) { result == can_swing(wrapping, hinge, square) }

  flap = flap_beyond(wrapping.sheet, hinge)
  flap.has(square) and not flap.has(wrapping.pin)
}

fn nearest_hinge(wrapping: Wrapping, square: Square) -> Step? {
  hinges = open_hinges(wrapping)
  for loose in wrapping.sheet.region(square, other => not wrapping.is_on_wood(other)) {
    for hinge in hinges.filter(hinge => hinge.to() == loose) {
      if swings(wrapping, hinge, square) { return hinge }
    }
  }

  none
}

// A flap can also reach a square by way of other paper that's on the wood.
fn any_hinge_that_folds(wrapping: Wrapping, square: Square) -> Step? {
  open_hinges(wrapping)
    .first_where(hinge => swings(wrapping, hinge, square) and is_allowed(wrapping, :fold(hinge)))
}

// The last bend on the way from the pin to a square that has room to be straightened. A way that
// goes around a slit can enter a flap and leave it again, and those bends aren't this square's.
fn last_crease_before(wrapping: Wrapping, square: Square) -> Step? {
  var at = square
  for step in reverse wrapping.sheet.walk(wrapping.pin, _ => true) {
    if step.to() != at { continue }
    straight = wrapping.poses[step.from].beyond(step.side, :flat)
    can_open = wrapping.poses[at] != straight and not wrapping.toy.buries(straight.center)
    if can_open and swings(wrapping, step, square) { return step }
    at = step.from
  }

  none
}
