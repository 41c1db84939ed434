import ./helpers { below, right_of }
import ./sheet { Sheet }

// The poses don't matter to these tests.
fn net_of(picture: Str, cuts: [Joint]) -> Net {
  pose = Pose.on(helpers.face(0, 0, :south))
  poses = Map.of(Sheet(picture, 0).squares.keys(), square => (square, pose))
  Net { poses, cuts: Set.of(cuts) }
}

test "a hole counts until a slit opens it" {
  expect net_of("###\n#.#\n###", []).has_hole()
  expect not net_of("###\n#.#\n###", [right_of(0, 0)]).has_hole()
  expect not net_of("###\n###\n##.", [right_of(0, 0)]).has_hole()
}

test "two slits are in line if there's only paper between them" {
  ends = [below(0, 0), below(2, 0)]
  expect net_of("###\n###", ends).has_slits_in_line()
  expect not net_of("###\n#.#", ends).has_slits_in_line()
  expect not net_of("###\n###", [below(0, 0), below(1, 0)]).has_slits_in_line()
}
