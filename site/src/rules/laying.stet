// Smooths out a flap or the whole sheet, and keeps it out of the wood.
import ./flaps { flap_beyond }
import ./pose { Bend, Pose, are_level }
import ./refusal { Refusal }
import ./sheet { Sheet, Square, Step }
import ./toy { Toy, is_buried }
import ./wrapping { Poses, Wrapping, are_whole }

// Lays a piece of the sheet out flat from its root. Wherever it runs into wood, the rest of it
// rides up that wall.
pub fn laid(
  wrapping: Wrapping,
  pin: Square,
  piece: Set<Square>,
  root: Square,
  pose: Pose,
) -> Wrapping {
  proved require piece.has(root) and wrapping.sheet.squares.has(pin)
  proved require every square in piece { wrapping.sheet.squares.has(square) }
  claim if succeeds { is_rearranged(wrapping, result) and result.pin == pin }
  claim if succeeds {
    moves_only(piece, wrapping.poses, result.poses) and result.poses.get(root) == pose
  }

  claim succeeds or fails Refusal.would_tear(_) or fails Refusal.wood_in_the_way
  claim if fails Refusal.would_tear(tears) { are_whole(tears, wrapping.sheet.cuts) }

  // If the piece can lie flat without breaking a rule, it does.
  claim every fair: Wrapping {
    if is_smoothed(wrapping, fair, piece, root, pose) { succeeds and have_same_poses(result, fair) }
  }

  // The piece is taken out and added last, so that it lands on top of any other paper.
  var flat = wrapping.poses.filter((square, _) => not piece.has(square))
  smooth(edit flat, piece, root, pose)
  prove every fair: Wrapping {
    if is_smoothed(wrapping, fair, piece, root, pose) {
      every square: Square { flat.get(square) == fair.poses.get(square) }
    }
  }

  var poses = copy flat
  ride_nearest_first(wrapping, edit poses, piece, root)
  prove every square: Square { poses.has(square) == wrapping.sheet.squares.has(square) }
  Wrapping(wrapping.toy, wrapping.sheet, poses, pin) catch refusal {
    ridden_in_any_order(wrapping, pin, flat, piece, root) else fail refusal
  }
}

// Whether two wrappings have the same toy, and the same paper with the same slits.
pub spec fn is_rearranged(before: Wrapping, after: Wrapping) -> Bool {
  identical(after.toy, before.toy) and identical(after.sheet, before.sheet)
}

pub spec fn moves_only(piece: Set<Square>, before: Poses, after: Poses) -> Bool {
  every square: Square { piece.has(square) or after.get(square) == before.get(square) }
}

// Whether `after` is `before` with one piece laid flat from its root. Being a Wrapping, it has no
// tear, and no paper in the wood.
pub spec fn is_smoothed(
  before: Wrapping,
  after: Wrapping,
  piece: Set<Square>,
  root: Square,
  pose: Pose,
) -> Bool {
  is_rearranged(before, after)
    and moves_only(piece, before.poses, after.poses)
    and lies_flat(after.poses, piece, root, pose)
}

spec fn lies_flat(poses: Poses, piece: Set<Square>, root: Square, pose: Pose) -> Bool {
  every square in piece {
    poses.get(square) is some(own) and are_level(pose, root, own, square)
  }
}

pub spec fn have_same_poses(a: Wrapping, b: Wrapping) -> Bool {
  every square: Square { a.poses.get(square) == b.poses.get(square) }
}

spec fn only_rides(piece: Set<Square>, root: Square, before: Poses, after: Poses) -> Bool {
  moves_only(piece, before, after) and after.get(root) == before.get(root)
}

fn smooth(edit poses: Poses, piece: Set<Square>, root: Square, pose: Pose) {
  claim moves_only(piece, old poses, poses) and lies_flat(poses, piece, root, pose)
  claim every square: Square {
    poses.has(square) == ((old poses).has(square) or piece.has(square))
  }

  claim if piece.has(root) { poses.get(root) == pose }

  for square in piece {
    invariant if piece.has(root) and not _rest.has(root) { poses.get(root) == pose }

    poses[square] = pose.extended(root, square)
  }
}

fn ride_nearest_first(wrapping: Wrapping, edit poses: Poses, piece: Set<Square>, root: Square) {
  spec is_clear = every _, pose in old poses { not is_buried(wrapping.toy, pose.center) }
  claim every square: Square {
    if (old poses).has(square) { poses.has(square) }
  }

  claim if is_clear { identical(poses, old poses) }
  claim only_rides(piece, root, old poses, poses)

  for step in wrapping.sheet.walk(root, square => piece.has(square)) {
    invariant every square: Square {
      if (old poses).has(square) { poses.has(square) }
    }

    invariant if is_clear { identical(poses, old poses) }
    invariant only_rides(piece, root, old poses, poses)

    clear = ways_around_wood(wrapping.toy, poses, step).first() else continue
    rest = part_that_rides(flap_beyond(wrapping.sheet, step), piece, root)
    smooth(edit poses, rest, step.to(), clear)
    ride_nearest_first(wrapping, edit poses, rest, step.to())
  }
}

// A crease at the nearest wood can tear the paper, where one farther off would have carried it
// clear of both. So before a move is refused, the creases are tried in every order, fewest first.
fn ridden_in_any_order(
  wrapping: Wrapping,
  pin: Square,
  flat: Poses,
  piece: Set<Square>,
  root: Square,
) -> Wrapping? {
  claim if result is some(ridden) {
    is_rearranged(wrapping, ridden)
      and ridden.pin == pin
      and only_rides(piece, root, flat, ridden.poses)
  }

  var tried: List<Poses> = [flat], next = 0
  while next < tried.size {
    invariant every earlier in tried { only_rides(piece, root, flat, earlier) }

    for poses in with_one_more_crease(wrapping, tried[next], piece, root) {
      if tried.has(poses) { continue }
      tried.push(poses)
      return Wrapping(wrapping.toy, wrapping.sheet, poses, pin) catch _ { continue }
    }

    next += 1
  }

  none
}

fn with_one_more_crease(
  wrapping: Wrapping,
  poses: Poses,
  piece: Set<Square>,
  root: Square,
) -> List<Poses> {
  claim every creased in result { only_rides(piece, root, poses, creased) }

  (toy, sheet) = (wrapping.toy, wrapping.sheet)
  clear = piece.keys().filter(square => not toy.buries(poses[square].center))
  var found = List<Poses>()
  for step in clear.flat_map(square => sheet.steps_from(square)) {
    invariant every earlier in found { only_rides(piece, root, poses, earlier) }

    for way in ways_around_wood(toy, poses, step) {
      flap = flap_beyond(sheet, step)
      if flap.has(root) { continue }
      var creased = copy poses
      smooth(edit creased, part_that_rides(flap, piece, root), step.to(), way)
      found.push(creased)
    }
  }

  found
}

// If this step leads into the wood, where the square beyond it can go instead.
fn ways_around_wood(toy: Toy, poses: Poses, step: Step) -> List<Pose> {
  if not toy.buries(poses[step.to()].center) { return [] }
  choices = Bend.all.map(bend => poses[step.from].beyond(step.side, bend))
  choices.filter(choice => not toy.buries(choice.center))
}

fn part_that_rides(flap: Set<Square>, piece: Set<Square>, root: Square) -> Set<Square> {
  claim every square in result { piece.has(square) and square != root }

  flap.filter(square => piece.has(square) and square != root)
}
