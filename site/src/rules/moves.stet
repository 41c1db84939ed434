// All that a player can do to the paper. picks.stet says which of these moves a pick asks for.
import json { Json }
import ./flaps { flap_beyond, is_in_flap }
import ./folding { Touch, folds_flat }
import ./laying { have_same_poses, is_smoothed, moves_only }
import ./pose { Bend }
import ./refusal { Refusal }
import ./sheet { Joint, Square, Step, is_uncut }
import ./wrapping { Wrapping, are_whole, is_loose, is_untorn }

pub type Move =
  | hold(pin: Square)
  | place(Touch)
  | fold(Step)
  | unfold(Step)
  | cut(List<Joint>)
  | tape(Joint)

Move is Json

pub fn after(wrapping: Wrapping, move: Move) -> Wrapping {
  // No move changes the toy, adds or removes paper, or grants more slits.
  claim if succeeds {
    identical(result.toy, wrapping.toy)
      and identical(result.sheet.squares, wrapping.sheet.squares)
      and result.sheet.slit_limit == wrapping.sheet.slit_limit
  }

  // Only the scissors part a joint, and only where they're told to.
  claim if succeeds {
    every joint in result.sheet.cuts {
      wrapping.sheet.cuts.has(joint) or (move is :cut(joints) and joints.has(joint))
    }
  }

  // Only tape mends a joint, and neither it nor the scissors move any paper.
  claim if succeeds {
    is_still = identical(result.poses, wrapping.poses) and result.pin == wrapping.pin
    match move {
      :cut(joints) => is_still and every joint: Joint {
        result.sheet.cuts.has(joint) == (wrapping.sheet.cuts.has(joint) or joints.has(joint))
      }
      :tape(taped) => is_still and every joint: Joint {
        result.sheet.cuts.has(joint) == (wrapping.sheet.cuts.has(joint) and joint != taped)
      }
      else => identical(result.sheet, wrapping.sheet)
    }
  }

  // The chosen square gets the pin, and is placed on the chosen face.
  claim if succeeds and move is :hold(pin) { result.pin == pin }
  claim if succeeds and move is :place(touch) {
    result.pin == touch.square
      and result.poses.get(touch.square) == touch.pose()
      and not is_loose(result, touch.square)
  }

  // A crease moves nothing outside its flap, and never the pin.
  claim if succeeds and move is :fold(hinge) | :unfold(hinge) {
    moves_only(flap_beyond(wrapping.sheet, hinge), wrapping.poses, result.poses)
      and not is_in_flap(wrapping.sheet, hinge, wrapping.pin)
      and result.pin == wrapping.pin
      and result.poses.get(result.pin) == wrapping.poses.get(wrapping.pin)
  }

  // A fold puts the square beyond its hinge on the wood.
  claim if succeeds and move is :fold(hinge) { not is_loose(result, hinge.to()) }

  // A fair move is accepted, and puts every square where it should be.
  claim every fair: Wrapping {
    if is_fair(wrapping, move, fair) { succeeds and have_same_poses(result, fair) }
  }

  // A fold isn't refused if there's any face beyond its hinge on which the flap can lie flat.
  claim every fair: Wrapping {
    every bend: Bend {
      if move is :fold(hinge)
          and can_crease(wrapping, hinge)
          and folds_flat(wrapping, hinge, bend, fair) {
        succeeds
      }
    }
  }

  // Only a tear or the wood can stop a crease from opening, or a flap from folding off the wood.
  claim if (move is :unfold(hinge) and can_crease(wrapping, hinge))
      or (move is :fold(hinge)
        and can_crease(wrapping, hinge)
        and not is_loose(wrapping, hinge.from)) {
    succeeds or fails Refusal.would_tear(_) or fails Refusal.wood_in_the_way
  }

  // A cut is refused only if the sheet refuses it. Tape also needs the two sides to meet.
  claim if move is :cut(joints) { succeeds == (wrapping.sheet.after_cutting(joints) succeeds) }
  claim if move is :tape(joint) {
    succeeds
      == (wrapping.sheet.after_taping(joint) returns taped
        and is_untorn(wrapping.poses, taped.cuts))
  }

  // A player is never sent to slit paper that's slit already, and only a cut is a slit too many.
  claim if fails Refusal.would_tear(tears) { are_whole(tears, wrapping.sheet.cuts) }
  claim if fails Refusal.out_of_slits { move is :cut(_) }

  match move {
    :hold(pin) => folding.held_clear(wrapping.toy, wrapping.sheet, pin)
    :place(touch) => folding.placed(wrapping, touch)
    :fold(hinge) => folding.folded(wrapping, hinge)
    :unfold(hinge) => folding.unfolded(wrapping, hinge)
    :cut(joints) => wrapping.with_sheet(wrapping.sheet.after_cutting(joints))
    :tape(joint) => with_tape(wrapping, joint)
  }
}

// Tape has to keep the same rules as any other move, but it breaks them for reasons of its own.
fn with_tape(wrapping: Wrapping, joint: Joint) -> Wrapping {
  sheet = wrapping.sheet.after_taping(joint) catch :out_of_slits { fail Refusal.would_split_slit }
  wrapping.with_sheet(sheet) catch :would_tear(_) { fail Refusal.sides_apart }
}

// Whether a move leads to `goal` with no need to ride up the wood.
spec fn is_fair(wrapping: Wrapping, move: Move, goal: Wrapping) -> Bool {
  match move {
    :place(touch) => wrapping.sheet.squares.has(touch.square)
      and wrapping.toy.outside.has(touch.face)
      and is_smoothed(wrapping, goal, wrapping.sheet.squares, touch.square, touch.pose())
    :fold(hinge) => can_crease(wrapping, hinge)
      and folding.landing(wrapping, hinge) is some(pose)
      and is_smoothed(wrapping, goal, flap_beyond(wrapping.sheet, hinge), hinge.to(), pose)
    :unfold(hinge) => can_crease(wrapping, hinge)
      and is_smoothed(
        wrapping,
        goal,
        flap_beyond(wrapping.sheet, hinge),
        hinge.to(),
        wrapping.poses[hinge.from].beyond(hinge.side, :flat),
      )
    else => false
  }
}

// A placed sheet can be creased at any uncut joint, unless that would move the pin.
spec fn can_crease(wrapping: Wrapping, hinge: Step) -> Bool {
  not is_loose(wrapping, wrapping.pin) and can_swing(wrapping, hinge, hinge.to())
}

// Whether a crease at this hinge would move the square, and leave the pin alone.
pub spec fn can_swing(wrapping: Wrapping, hinge: Step, square: Square) -> Bool {
  sheet = wrapping.sheet
  is_uncut(sheet, hinge)
    and is_in_flap(sheet, hinge, square)
    and not is_in_flap(sheet, hinge, wrapping.pin)
}

pub fn is_allowed(wrapping: Wrapping, move: Move) -> Bool {
  _ = after(wrapping, move) catch _ { return false }
  true
}
