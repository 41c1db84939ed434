import ../rules/orders { Grade }

test "a walk-in's head is atop its neck, with its muzzle in the air and its tail on its rump" {
  for figure in each(Grade.all).figures() {
    toy = figure.toy()
    Anatomy { head, muzzle, facing, rump } = Anatomy.of(toy)
    spine = if figure.has_four_legs { 1 } else { 0 }
    expect head == Point { x: figure.body - 1, y: figure.legs + figure.neck, z: spine }
    expect facing == figure.facing and toy.outside.count(face => face.cube == muzzle) == 5
    expect rump == Point { x: 0, y: figure.legs, z: spine }
    expect toy.outside.has(Face { cube: head, normal: :up })
    expect toy.outside.has(Face { cube: rump, normal: :west })
    expect toy.cubes.count(cube => is_foot(toy, cube))
      == if figure.legs == 0 { 0 } else { 2 + 2 * spine }
  }
}
