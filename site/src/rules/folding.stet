// Works out where the paper goes when it's placed or folded. `Wrapping` then accepts or refuses
// that.
import json { Json }
import ./pose { Bend, Pose, lies_on }
import ./refusal { Refusal }
import ./sheet { Sheet, Square, Step, are_joined, reaches }
import ./space { Point }
import ./toy { Face, Toy }
import ./wrapping { Poses, Wrapping, is_loose }

// Which square touches which face first, and by how many quarters the sheet is turned.
pub data Touch { square: Square, face: Face, quarters: Int }
Touch is Json

pub fn Touch.pose(self) -> Pose {
  claim lies_on(result, @face) and result.out == @face.normal

  Pose.on(@face).turned(@quarters)
}

// The sheet hangs flat behind the toy, without touching it.
pub fn held_clear(toy: Toy, sheet: Sheet, pin: Square) -> Wrapping {
  nose = toy.cubes.map(cube => cube.x).max() else 0
  crown = toy.cubes.map(cube => cube.y).max() else 0
  cube = Point { x: (nose - sheet.columns() + 1) / 2, y: (crown + sheet.rows() - 1) / 2, z: -3 }
  pose = Pose.on(Face { cube, normal: :south })
  top_left = Square { column: 0, row: 0 }
  poses = Map.of(sheet.squares.keys(), square => (square, pose.extended(top_left, square)))
  Wrapping(toy, sheet, poses, pin)
}

// Smooths the whole sheet out, and holds it against a face.
pub fn placed(wrapping: Wrapping, touch: Touch) -> Wrapping {
  (toy, sheet) = (wrapping.toy, wrapping.sheet)
  if not sheet.squares.has(touch.square) or not toy.outside.has(touch.face) { fail Refusal.missed }
  laid(wrapping, touch.square, sheet.squares, touch.square, touch.pose())
}

// Presses the flap beyond the hinge onto the wood.
pub fn folded(wrapping: Wrapping, hinge: Step) -> Wrapping {
  check_hinge(wrapping, hinge)
  swung(wrapping, hinge, landing(wrapping, hinge) else fail Refusal.nothing_to_fold)
}

// Straightens the paper at the hinge.
pub fn unfolded(wrapping: Wrapping, hinge: Step) -> Wrapping {
  check_hinge(wrapping, hinge)
  swung(wrapping, hinge, wrapping.poses[hinge.from].beyond(hinge.side, :flat))
}

fn check_hinge(wrapping: Wrapping, hinge: Step) {
  sheet = wrapping.sheet
  if not sheet.squares.has(hinge.from) or not sheet.steps_from(hinge.from).has(hinge) {
    fail Refusal.missed
  }

  if not wrapping.is_placed() { fail Refusal.not_placed }
}

// How the square beyond the hinge would lie on the wood, if it can reach any.
pub fn landing(wrapping: Wrapping, hinge: Step) -> Pose? {
  choices = Bend.all.map(bend => wrapping.poses[hinge.from].beyond(hinge.side, bend))
  choices.first_where(pose => wrapping.toy.face_at(pose.center) is not none)
}

// The squares that move when the sheet is creased at a hinge. A crease is straight, and runs as far
// as it has to for the flap to swing.
pub fn flap_beyond(sheet: Sheet, hinge: Step) -> Set<Square> {
  claim result.has(hinge.to()) and not result.has(hinge.from)

  // Wherever the flap is joined to the rest of the sheet, that's on the line of the hinge.
  claim every inside in result {
    every other in sheet.squares {
      if are_joined(sheet.cuts, inside, other) and not result.has(other) {
        lies_past(hinge, inside) and not lies_past(hinge, other)
      }
    }
  }

  // It's all that can be reached from the hinge, without crossing the paper that's held behind it.
  claim every square: Square {
    result.has(square)
      == reaches(sheet, hinge.to(), square, other => not is_held(sheet, hinge, other))
  }

  held = sheet.region(hinge.from, square => not is_past(hinge, square))
  prove every square: Square { held.has(square) == is_held(sheet, hinge, square) }
  sheet.region(hinge.to(), square => not held.has(square))
}

spec fn is_held(sheet: Sheet, hinge: Step, square: Square) -> Bool {
  reaches(sheet, hinge.from, square, other => not lies_past(hinge, other))
}

spec fn lies_past(hinge: Step, square: Square) -> Bool {
  match hinge.side {
    :right => square.column > hinge.from.column
    :left => square.column < hinge.from.column
    :bottom => square.row > hinge.from.row
    :top => square.row < hinge.from.row
  }
}

fn is_past(hinge: Step, square: Square) -> Bool {
  claim result == lies_past(hinge, square)

  Step { from, side } = hinge
  (square.column - from.column) * side.columns + (square.row - from.row) * side.rows > 0
}

fn swung(wrapping: Wrapping, hinge: Step, pose: Pose) -> Wrapping {
  flap = flap_beyond(wrapping.sheet, hinge)
  if flap.has(wrapping.pin) { fail Refusal.nothing_to_fold }
  laid(wrapping, wrapping.pin, flap, hinge.to(), pose)
}

// Lays a piece of the sheet out flat from its root. Wherever it runs into wood, the rest of it
// rides up that wall.
fn laid(wrapping: Wrapping, pin: Square, piece: Set<Square>, root: Square, pose: Pose) -> Wrapping {
  proved require piece.has(root)
  claim if succeeds { is_rearranged(wrapping, result) and result.pin == pin }
  claim if succeeds {
    moves_only(piece, wrapping.poses, result.poses) and result.poses.get(root) == pose
  }

  // The piece is taken out and added last, so that it lands on top of any other paper.
  var flat = wrapping.poses.filter((square, _) => not piece.has(square))
  smooth(edit flat, piece, root, pose)

  var poses = copy flat
  ride_nearest_first(wrapping, edit poses, piece, root)
  Wrapping(wrapping.toy, wrapping.sheet, poses, pin) catch refusal {
    ridden_in_any_order(wrapping, pin, flat, piece, root) else fail refusal
  }
}

// Whether two wrappings have the same toy, and the same paper with the same slits.
pub spec fn is_rearranged(before: Wrapping, after: Wrapping) -> Bool {
  identical(after.toy, before.toy) and identical(after.sheet, before.sheet)
}

pub spec fn moves_only(piece: Set<Square>, before: Poses, after: Poses) -> Bool {
  every square: Square { piece.has(square) or after.get(square) == before.get(square) }
}

spec fn only_rides(piece: Set<Square>, root: Square, before: Poses, after: Poses) -> Bool {
  moves_only(piece, before, after) and after.get(root) == before.get(root)
}

fn smooth(edit poses: Poses, piece: Set<Square>, root: Square, pose: Pose) {
  claim moves_only(piece, old poses, poses)
  claim if piece.has(root) { poses.get(root) == pose }

  for square in piece {
    invariant if piece.has(root) and not _rest.has(root) { poses.get(root) == pose }

    poses[square] = pose.extended(root, square)
  }
}

fn ride_nearest_first(wrapping: Wrapping, edit poses: Poses, piece: Set<Square>, root: Square) {
  claim only_rides(piece, root, old poses, poses)

  for step in wrapping.sheet.walk(root, square => piece.has(square)) {
    invariant only_rides(piece, root, old poses, poses)

    clear = ways_around_wood(wrapping.toy, poses, step).first() else continue
    rest = part_beyond(wrapping.sheet, step, piece, root)
    smooth(edit poses, rest, step.to(), clear)
    ride_nearest_first(wrapping, edit poses, rest, step.to())
  }
}

// A crease at the nearest wood can tear the paper, where one farther off would have carried it
// clear of both. So before a move is refused, the creases are tried in every order, fewest first.
fn ridden_in_any_order(
  wrapping: Wrapping,
  pin: Square,
  flat: Poses,
  piece: Set<Square>,
  root: Square,
) -> Wrapping? {
  claim if result is some(ridden) {
    is_rearranged(wrapping, ridden)
      and ridden.pin == pin
      and only_rides(piece, root, flat, ridden.poses)
  }

  var tried: List<Poses> = [flat], next = 0
  while next < tried.size {
    invariant every earlier in tried { only_rides(piece, root, flat, earlier) }

    for poses in with_one_more_crease(wrapping, tried[next], piece, root) {
      invariant every earlier in tried { only_rides(piece, root, flat, earlier) }

      if tried.has(poses) { continue }
      tried.push(poses)
      return Wrapping(wrapping.toy, wrapping.sheet, poses, pin) catch _ { continue }
    }

    next += 1
  }

  none
}

fn with_one_more_crease(
  wrapping: Wrapping,
  poses: Poses,
  piece: Set<Square>,
  root: Square,
) -> List<Poses> {
  claim every creased in result { only_rides(piece, root, poses, creased) }

  (toy, sheet) = (wrapping.toy, wrapping.sheet)
  clear = piece.keys().filter(square => not toy.buries(poses[square].center))
  var found = List<Poses>()
  for step in clear.flat_map(square => sheet.steps_from(square)) {
    invariant every earlier in found { only_rides(piece, root, poses, earlier) }

    for way in ways_around_wood(toy, poses, step) {
      invariant every earlier in found { only_rides(piece, root, poses, earlier) }

      if flap_beyond(sheet, step).has(root) { continue }
      var creased = copy poses
      smooth(edit creased, part_beyond(sheet, step, piece, root), step.to(), way)
      found.push(creased)
    }
  }

  found
}

// If this step leads into the wood, where the square beyond it can go instead.
fn ways_around_wood(toy: Toy, poses: Poses, step: Step) -> List<Pose> {
  if not toy.buries(poses[step.to()].center) { return [] }
  choices = Bend.all.map(bend => poses[step.from].beyond(step.side, bend))
  choices.filter(choice => not toy.buries(choice.center))
}

fn part_beyond(sheet: Sheet, step: Step, piece: Set<Square>, root: Square) -> Set<Square> {
  flap_beyond(sheet, step).filter(square => piece.has(square) and square != root)
}
