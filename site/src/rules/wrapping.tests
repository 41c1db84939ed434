import ./helpers { below, right_of, square }
import ./space { Point }

const front = Pose.on(Face { cube: Point { x: 0, y: 0, z: 0 }, normal: :south })

// Three squares lie around a corner of a cube. The fourth follows the one that's above it.
fn around_a_corner() -> Poses {
  side = front.beyond(:right, :mountain)
  Map.of_pairs([
    (square(0, 0), front),
    (square(1, 0), side),
    (square(0, 1), front.beyond(:bottom, :mountain)),
    (square(1, 1), side.beyond(:bottom, :flat)),
  ])
}

test "four squares can't go around a corner without a slit in the right place" {
  (toy, sheet, pin) = (Toy.from_slices(["#"]), Sheet("##\n##", 1), square(0, 0))
  tear = Refusal.would_tear([right_of(0, 1)])
  for wrong in [sheet, sheet.after_cutting([below(1, 0)])] {
    expect helpers.refusal_of(() => Wrapping(toy, wrong, around_a_corner(), pin)) == tear
  }

  wrapping = Wrapping(toy, sheet.after_cutting([right_of(0, 1)]), around_a_corner(), pin)
  expect wrapping.face_under(square(1, 0))?.normal == :east
  expect wrapping.is_placed() and not wrapping.is_on_wood(square(1, 1))
}

test "paper can't be inside the wood" {
  poses = Map.of_pairs([(square(0, 0), front), (square(1, 0), front.beyond(:right, :mountain))])
  expect Wrapping(
    Toy.from_slices(["##"]),
    Sheet("##", 0),
    poses,
    square(0, 0),
  ) fails Refusal.wood_in_the_way
}
