const origin = Point { x: 0, y: 0, z: 0 }

test "four mountain folds go once around a cube" (normal: Direction, side: Side, quarters: u8) {
  start = Pose.on(Face { cube: origin, normal }).turned(quarters)
  var pose = start
  for _ in 0..4 {
    pose = pose.beyond(side, :mountain)
    expect pose.center == Face { cube: origin, normal: pose.out }.center()
  }

  expect pose == start
}

test "the print is never mirrored" (normal: Direction, quarters: u8) {
  Pose { across, down, out, .. } = Pose.on(Face { cube: origin, normal }).turned(quarters)
  expect out.x == down.y * across.z - down.z * across.y
  expect out.y == down.z * across.x - down.x * across.z
  expect out.z == down.x * across.y - down.y * across.x
}

expect Pose.on(Face { cube: origin, normal: :south }).turned(1).across == :down
