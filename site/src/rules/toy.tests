expect Toy.from_slices(["#"]).outside.size == 6
expect Toy.from_slices(["#.\n##"]).outside.size == 14
expect Toy.from_slices(["##\n##", "##\n##"]).outside.size == 24

test "the last line of a slice is the ground" {
  toy = Toy.from_slices([".#\n#.", "#"])
  expect toy.cubes
    == [Point { x: 0, y: 0, z: 0 }, Point { x: 1, y: 1, z: 0 }, Point { x: 0, y: 0, z: 1 }]
}

test "a place is on a face, in the wood or in the air" {
  toy = Toy.from_slices(["##"])
  between = Point { x: 1, y: 0, z: 0 }
  nose = Point { x: 3, y: 0, z: 0 }
  beyond = Point { x: 5, y: 0, z: 0 }
  expect toy.buries(between) and toy.face_at(between) is none
  expect not toy.buries(nose)
  expect toy.face_at(nose) == Face { cube: Point { x: 1, y: 0, z: 0 }, normal: :east }
  expect not toy.buries(beyond) and toy.face_at(beyond) is none
}
