// Works out where the paper goes when it's placed or folded. `Wrapping` then accepts or refuses
// that.
import json { Json }
import ./flaps { flap_beyond }
import ./laying { is_smoothed, laid }
import ./pose { Bend, Pose, every_edge_leads_to_a_face, lies_on }
import ./refusal { Refusal }
import ./sheet { Sheet, Square, Step, is_uncut }
import ./space { Point }
import ./toy { Face, Toy }
import ./wrapping { Wrapping, is_loose }

// Which square touches which face first, and by how many quarters the sheet is turned.
pub data Touch { square: Square, face: Face, quarters: Int }
Touch is Json

pub fn Touch.pose(self) -> Pose {
  claim lies_on(result, @face) and result.out == @face.normal

  Pose.on(@face).turned(@quarters)
}

// The sheet hangs flat behind the toy, without touching it.
pub fn held_clear(toy: Toy, sheet: Sheet, pin: Square) -> Wrapping {
  nose = toy.cubes.map(cube => cube.x).max() else 0
  crown = toy.cubes.map(cube => cube.y).max() else 0
  cube = Point { x: (nose - sheet.columns() + 1) / 2, y: (crown + sheet.rows() - 1) / 2, z: -3 }
  pose = Pose.on(Face { cube, normal: :south })
  top_left = Square { column: 0, row: 0 }
  poses = Map.of(sheet.squares.keys(), square => (square, pose.extended(top_left, square)))
  Wrapping(toy, sheet, poses, pin)
}

// Smooths the whole sheet out, and holds it against a face.
pub fn placed(wrapping: Wrapping, touch: Touch) -> Wrapping {
  (toy, sheet) = (wrapping.toy, wrapping.sheet)
  if not sheet.squares.has(touch.square) or not toy.outside.has(touch.face) { fail Refusal.missed }
  laid(wrapping, touch.square, sheet.squares, touch.square, touch.pose())
}

// Presses the flap beyond the hinge onto the wood.
pub fn folded(wrapping: Wrapping, hinge: Step) -> Wrapping {
  claim every fair: Wrapping {
    every bend: Bend {
      if is_uncut(wrapping.sheet, hinge)
          and not is_loose(wrapping, wrapping.pin)
          and not flap_beyond(wrapping.sheet, hinge).has(wrapping.pin)
          and folds_flat(wrapping, hinge, bend, fair) {
        succeeds
      }
    }
  }

  check_hinge(wrapping, hinge)
  first = landing(wrapping, hinge) else fail Refusal.nothing_to_fold
  swung(wrapping, hinge, first) catch refusal {
    // A square in the air can be at an edge where two faces meet.
    for at, bend in Bend.all {
      invariant every fair: Wrapping {
        every tried in Bend.all[..at] {
          flap_beyond(wrapping.sheet, hinge).has(wrapping.pin)
            or not folds_flat(wrapping, hinge, tried, fair)
        }
      }

      other = wrapping.poses[hinge.from].beyond(hinge.side, bend)
      if other == first or wrapping.toy.face_at(other.center) is none { continue }
      return swung(wrapping, hinge, other) catch _ { continue }
    }

    fail refusal
  }
}

// Whether `goal` has the flap lying flat beyond this bend, with its first square on the wood.
pub spec fn folds_flat(wrapping: Wrapping, hinge: Step, bend: Bend, goal: Wrapping) -> Bool {
  pose = wrapping.poses[hinge.from].beyond(hinge.side, bend)
  is_on_toy(wrapping.toy, pose)
    and is_smoothed(wrapping, goal, flap_beyond(wrapping.sheet, hinge), hinge.to(), pose)
}

// Straightens the paper at the hinge.
pub fn unfolded(wrapping: Wrapping, hinge: Step) -> Wrapping {
  check_hinge(wrapping, hinge)
  swung(wrapping, hinge, wrapping.poses[hinge.from].beyond(hinge.side, :flat))
}

fn check_hinge(wrapping: Wrapping, hinge: Step) {
  claim succeeds == (is_uncut(wrapping.sheet, hinge) and not is_loose(wrapping, wrapping.pin))

  sheet = wrapping.sheet
  if not sheet.squares.has(hinge.from) or not sheet.steps_from(hinge.from).has(hinge) {
    fail Refusal.missed
  }

  if not wrapping.is_placed() { fail Refusal.not_placed }
}

// How the square beyond the hinge would lie on the wood, if it can reach any.
pub fn landing(wrapping: Wrapping, hinge: Step) -> Pose? {
  require wrapping.poses.has(hinge.from)
  spec near = wrapping.poses[hinge.from]
  claim match result {
    some(pose) => is_on_toy(wrapping.toy, pose)
      and any bend: Bend { pose == near.beyond(hinge.side, bend) }
    none => every bend: Bend { not is_on_toy(wrapping.toy, near.beyond(hinge.side, bend)) }
  }

  // From a square on the wood, the next can always reach some.
  claim if is_on_toy(wrapping.toy, near) { result is not none }

  choices = Bend.all.map(bend => wrapping.poses[hinge.from].beyond(hinge.side, bend))
  prove every face in wrapping.toy.outside {
    if lies_on(near, face) {
      any choice in choices { is_on_toy(wrapping.toy, choice) }
    }
  } by {
    every_edge_leads_to_a_face(wrapping.toy, face, near, hinge.side)
  }

  choices.first_where(pose => wrapping.toy.face_at(pose.center) is not none)
}

spec fn is_on_toy(toy: Toy, pose: Pose) -> Bool {
  any face in toy.outside { lies_on(pose, face) }
}

fn swung(wrapping: Wrapping, hinge: Step, pose: Pose) -> Wrapping {
  proved require wrapping.sheet.squares.has(hinge.to())

  flap = flap_beyond(wrapping.sheet, hinge)
  if flap.has(wrapping.pin) { fail Refusal.nothing_to_fold }
  laid(wrapping, wrapping.pin, flap, hinge.to(), pose)
}
