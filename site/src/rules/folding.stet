// Works out where the paper goes when it's placed or folded. `Wrapping` then accepts or refuses
// that.
import json { Json }
import ./pose { Bend, Pose }
import ./refusal { Refusal }
import ./sheet { Sheet, Square, Step }
import ./space { Point }
import ./toy { Face, Toy }
import ./wrapping { Poses, Wrapping }

// Which square touches which face first, and by how many quarters the sheet is turned.
pub data Touch { square: Square, face: Face, quarters: Int }
Touch is Json

pub fn Touch.pose(self) -> Pose { Pose.on(@face).turned(@quarters) }

// The sheet hangs flat behind the toy, without touching it.
pub fn held_clear(toy: Toy, sheet: Sheet, pin: Square) -> Wrapping {
  nose = toy.cubes.map(cube => cube.x).max() else 0
  crown = toy.cubes.map(cube => cube.y).max() else 0
  cube = Point { x: (nose - sheet.columns() + 1) / 2, y: (crown + sheet.rows() - 1) / 2, z: -3 }
  pose = Pose.on(Face { cube, normal: :south })
  top_left = Square { column: 0, row: 0 }
  poses = Map.of(sheet.squares.keys(), square => (square, pose.extended(top_left, square)))
  Wrapping(toy, sheet, poses, pin)
}

// Smooths the whole sheet out, and holds it against a face.
pub fn placed(wrapping: Wrapping, touch: Touch) -> Wrapping {
  (toy, sheet) = (wrapping.toy, wrapping.sheet)
  if not sheet.squares.has(touch.square) or not toy.outside.has(touch.face) { fail Refusal.missed }
  laid(wrapping, touch.square, sheet.squares, touch.square, touch.pose())
}

// Presses the flap beyond the hinge onto the wood.
pub fn folded(wrapping: Wrapping, hinge: Step) -> Wrapping {
  check_hinge(wrapping, hinge)
  swung(wrapping, hinge, landing(wrapping, hinge) else fail Refusal.nothing_to_fold)
}

// Straightens the paper at the hinge.
pub fn unfolded(wrapping: Wrapping, hinge: Step) -> Wrapping {
  check_hinge(wrapping, hinge)
  swung(wrapping, hinge, wrapping.poses[hinge.from].beyond(hinge.side, :flat))
}

fn check_hinge(wrapping: Wrapping, hinge: Step) {
  sheet = wrapping.sheet
  if not sheet.squares.has(hinge.from) or not sheet.steps_from(hinge.from).has(hinge) {
    fail Refusal.missed
  }

  if not wrapping.is_placed() { fail Refusal.not_placed }
}

// How the square beyond the hinge would lie on the wood, if it can reach any.
pub fn landing(wrapping: Wrapping, hinge: Step) -> Pose? {
  choices = Bend.all.map(bend => wrapping.poses[hinge.from].beyond(hinge.side, bend))
  choices.first_where(pose => wrapping.toy.face_at(pose.center) is not none)
}

// The squares that move when the sheet is creased at a hinge. A crease is straight, and runs as far
// as it has to for the flap to swing.
pub fn flap_beyond(sheet: Sheet, hinge: Step) -> Set<Square> {
  held = sheet.region(hinge.from, square => not is_past(hinge, square))
  sheet.region(hinge.to(), square => not held.has(square))
}

fn is_past(hinge: Step, square: Square) -> Bool {
  Step { from, side } = hinge
  (square.column - from.column) * side.columns + (square.row - from.row) * side.rows > 0
}

fn swung(wrapping: Wrapping, hinge: Step, pose: Pose) -> Wrapping {
  flap = flap_beyond(wrapping.sheet, hinge)
  if flap.has(wrapping.pin) { fail Refusal.nothing_to_fold }
  laid(wrapping, wrapping.pin, flap, hinge.to(), pose)
}

// Lays a piece of the sheet out flat from its root. Wherever it runs into wood, the rest of it
// rides up that wall.
fn laid(wrapping: Wrapping, pin: Square, piece: Set<Square>, root: Square, pose: Pose) -> Wrapping {
  // The piece is taken out and added last, so that it lands on top of any other paper.
  var flat = wrapping.poses.filter((square, _) => not piece.has(square))
  smooth(edit flat, piece, root, pose)

  var poses = copy flat
  ride_nearest_first(wrapping, edit poses, piece, root)
  Wrapping(wrapping.toy, wrapping.sheet, poses, pin) catch refusal {
    ridden_in_any_order(wrapping, pin, flat, piece, root) else fail refusal
  }
}

fn smooth(edit poses: Poses, piece: Set<Square>, root: Square, pose: Pose) {
  for square in piece { poses[square] = pose.extended(root, square) }
}

fn ride_nearest_first(wrapping: Wrapping, edit poses: Poses, piece: Set<Square>, root: Square) {
  for step in wrapping.sheet.walk(root, square => piece.has(square)) {
    clear = ways_around_wood(wrapping.toy, poses, step).first() else continue
    rest = part_beyond(wrapping.sheet, step, piece, root)
    smooth(edit poses, rest, step.to(), clear)
    ride_nearest_first(wrapping, edit poses, rest, step.to())
  }
}

// A crease at the nearest wood can tear the paper, where one farther off would have carried it
// clear of both. So before a move is refused, the creases are tried in every order, fewest first.
fn ridden_in_any_order(
  wrapping: Wrapping,
  pin: Square,
  flat: Poses,
  piece: Set<Square>,
  root: Square,
) -> Wrapping? {
  var tried: List<Poses> = [flat], next = 0
  while next < tried.size {
    for poses in with_one_more_crease(wrapping, tried[next], piece, root) {
      if tried.has(poses) { continue }
      tried.push(poses)
      return Wrapping(wrapping.toy, wrapping.sheet, poses, pin) catch _ { continue }
    }

    next += 1
  }

  none
}

fn with_one_more_crease(
  wrapping: Wrapping,
  poses: Poses,
  piece: Set<Square>,
  root: Square,
) -> List<Poses> {
  (toy, sheet) = (wrapping.toy, wrapping.sheet)
  clear = piece.keys().filter(square => not toy.buries(poses[square].center))
  var found = List<Poses>()
  for step in clear.flat_map(square => sheet.steps_from(square)) {
    for way in ways_around_wood(toy, poses, step) {
      if flap_beyond(sheet, step).has(root) { continue }
      var creased = copy poses
      smooth(edit creased, part_beyond(sheet, step, piece, root), step.to(), way)
      found.push(creased)
    }
  }

  found
}

// If this step leads into the wood, where the square beyond it can go instead.
fn ways_around_wood(toy: Toy, poses: Poses, step: Step) -> List<Pose> {
  if not toy.buries(poses[step.to()].center) { return [] }
  choices = Bend.all.map(bend => poses[step.from].beyond(step.side, bend))
  choices.filter(choice => not toy.buries(choice.center))
}

fn part_beyond(sheet: Sheet, step: Step, piece: Set<Square>, root: Square) -> Set<Square> {
  flap_beyond(sheet, step).filter(square => piece.has(square) and square != root)
}
