// Works out where the paper goes when it's placed or folded. `Wrapping` then accepts or refuses
// that.
import json { Json }
import ./pose { Bend, Pose }
import ./refusal { Refusal }
import ./sheet { Sheet, Square, Step }
import ./space { Point }
import ./toy { Face, Toy }
import ./wrapping { Poses, Wrapping }

// Which square touches which face first, and by how many quarters the sheet is turned.
pub data Touch { square: Square, face: Face, quarters: Int }
Touch is Json

// The sheet hangs flat behind the toy, without touching it.
pub fn held_clear(toy: Toy, sheet: Sheet, pin: Square) -> Wrapping {
  nose = toy.cubes.map(cube => cube.x).max() else 0
  crown = toy.cubes.map(cube => cube.y).max() else 0
  center = Point { x: nose - sheet.columns() + 1, y: crown + sheet.rows() - 1, z: -5 }
  pose = Pose { center, across: :east, down: :down, out: :south }
  top_left = Square { column: 0, row: 0 }
  poses = Map.of(sheet.squares.keys(), square => (square, pose.extended(top_left, square)))
  Wrapping(toy, sheet, poses, pin)
}

// Smooths the whole sheet out, and holds it against a face.
pub fn placed(wrapping: Wrapping, touch: Touch) -> Wrapping {
  (toy, sheet) = (wrapping.toy, wrapping.sheet)
  if not sheet.squares.has(touch.square) or not toy.outside.has(touch.face) { fail Refusal.missed }
  var poses: Poses = Map()
  lay(wrapping, edit poses, sheet.squares, touch.square, Pose.on(touch.face).turned(touch.quarters))
  Wrapping(toy, sheet, poses, touch.square)
}

// Presses the flap beyond the hinge onto the wood.
pub fn folded(wrapping: Wrapping, hinge: Step) -> Wrapping {
  check_hinge(wrapping, hinge)
  swung(wrapping, hinge, landing(wrapping, hinge) else fail Refusal.nothing_to_fold)
}

// Straightens the paper at the hinge.
pub fn unfolded(wrapping: Wrapping, hinge: Step) -> Wrapping {
  check_hinge(wrapping, hinge)
  swung(wrapping, hinge, wrapping.poses[hinge.from].beyond(hinge.side, :flat))
}

fn check_hinge(wrapping: Wrapping, hinge: Step) {
  sheet = wrapping.sheet
  if not sheet.squares.has(hinge.from) or not sheet.steps_from(hinge.from).has(hinge) {
    fail Refusal.missed
  }

  if not wrapping.is_placed() { fail Refusal.not_placed }
}

// How the square beyond the hinge would lie on the wood, if it can reach any.
pub fn landing(wrapping: Wrapping, hinge: Step) -> Pose? {
  choices = Bend.all.map(bend => wrapping.poses[hinge.from].beyond(hinge.side, bend))
  choices.first_where(pose => wrapping.toy.face_at(pose.center) is not none)
}

// The squares that move when the sheet is creased at a hinge. A crease is straight, and runs as far
// as it has to for the flap to swing.
pub fn flap_beyond(sheet: Sheet, hinge: Step) -> Set<Square> {
  held = Set.of(sheet.region(hinge.from, square => not is_past(hinge, square)))
  Set.of(sheet.region(hinge.to(), square => not held.has(square)))
}

fn is_past(hinge: Step, square: Square) -> Bool {
  Step { from, side } = hinge
  (square.column - from.column) * side.columns + (square.row - from.row) * side.rows > 0
}

fn swung(wrapping: Wrapping, hinge: Step, pose: Pose) -> Wrapping {
  flap = flap_beyond(wrapping.sheet, hinge)
  if flap.has(wrapping.pin) { fail Refusal.nothing_to_fold }

  // The flap is taken out and added last, so that it lands on top of any other paper.
  var poses = wrapping.poses.filter((square, _) => not flap.has(square))
  lay(wrapping, edit poses, flap, hinge.to(), pose)
  Wrapping(wrapping.toy, wrapping.sheet, poses, wrapping.pin)
}

// Lays a piece of the sheet out flat from its root. Wherever it runs into wood, the rest of it
// rides up that wall.
fn lay(wrapping: Wrapping, edit poses: Poses, piece: Set<Square>, root: Square, pose: Pose) {
  (toy, sheet) = (wrapping.toy, wrapping.sheet)
  for square in piece { poses[square] = pose.extended(root, square) }

  for step in sheet.walk(root, square => piece.has(square)) {
    if not toy.buries(poses[step.to()].center) { continue }
    choices = Bend.all.map(bend => poses[step.from].beyond(step.side, bend))
    clear = choices.first_where(choice => not toy.buries(choice.center)) else continue
    rest = flap_beyond(sheet, step).filter(square => piece.has(square) and square != root)
    lay(wrapping, edit poses, rest, step.to(), clear)
  }
}
