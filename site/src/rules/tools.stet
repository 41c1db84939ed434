// The player's tools, how the sheet is turned, and how a move is shown before it's made.
import ./flaps { flap_beyond }
import ./folding { Touch }
import ./moves { Move }
import ./pose { Pose }
import ./sheet { Joint, Square }
import ./toy { Face }
import ./wrapping { Wrapping }

pub table Tool | label: Str {
  place        | "Place"
  cut          | "Cut"
  fold         | "Fold"
}

pub fn Tool.that_makes(move: Move) -> Tool {
  match move {
    :hold(_) | :place(_) => :place
    :cut(_) | :tape(_) => :cut
    :fold(_) | :unfold(_) => :fold
  }
}

// Turns the sheet clockwise about its pin, passing over any angle at which it would tear.
pub fn turn(wrapping: Wrapping) -> Move? {
  first_turn_that_fits(wrapping, try touch_of(wrapping), [1, 2, 3])
}

// How many quarters the sheet is short of this touch, if its pin is in the right place already.
pub fn turns_to(wrapping: Wrapping, goal: Touch) -> Int? {
  touch = try touch_of(wrapping)
  if touch.square != goal.square or touch.face != goal.face { return none }
  (goal.quarters - touch.quarters).floor_mod(4)
}

pub fn touch_of(wrapping: Wrapping) -> Touch? {
  face = try wrapping.face_under(wrapping.pin)
  pose = wrapping.poses[wrapping.pin]
  quarters = try [0, 1, 2, 3].first_where(count => Pose.on(face).turned(count) == pose)
  Touch { square: wrapping.pin, face, quarters }
}

// If none fits, this gives the first, so that its refusal can be shown.
pub fn first_turn_that_fits(wrapping: Wrapping, touch: Touch, turns: [Int]) -> Move {
  tries = turns.map(extra => Move.place(Touch { ..touch, quarters: touch.quarters + extra }))
  tries.first_where(move => moves.is_allowed(wrapping, move)) else tries[0]
}

// What to light up in order to show what a move would do.
pub data Preview {
  squares: List<Square> = [],
  landings: List<Pose> = [],
  snips: List<Joint> = [],
  tears: List<Joint> = [],
  face: Face? = none,
}

pub fn Preview.of(wrapping: Wrapping, move: Move) -> Preview {
  preview = match move {
    :hold(square) => Preview { squares: [square] }
    :place(touch) => Preview { squares: [touch.square], face: touch.face }
    :fold(hinge) | :unfold(hinge) => Preview { squares: flap_beyond(wrapping.sheet, hinge).keys() }
    :cut(joints) => Preview { snips: joints }
    :tape(joint) => Preview { snips: [joint] }
  }

  next = moves.after(wrapping, move) catch refusal {
    return if refusal is :would_tear(tears) { Preview { ..preview, tears } } else { preview }
  }

  moved = next.poses.filter((square, pose) => pose != wrapping.poses[square])
  Preview { ..preview, landings: moved.values() }
}
