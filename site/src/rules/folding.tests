import ./helpers { face, fold, play, square }
import ./presents { Present }

test "paper rides up the farther wood, if a crease at the nearer would tear it" {
  touch = Touch { square: square(6, 7), face: face(2, 0, :east), quarters: 1 }
  wrapping = placed(Present.calf.puzzle().start(), touch)

  // The sheet lies down the calf's chest, and its first three columns turn out under the chin.
  for at, pose in wrapping.poses {
    expect pose.out == if at.column < 3 { :down } else { :east }
  }
}

test "paper that meets a wall in midair may ride along it either way" {
  touch = Touch { square: square(4, 6), face: face(0, 1, :south), quarters: 0 }
  expect placed(Present.grand.puzzle().start(), touch).face_under(touch.square) == touch.face
}

test "a fold is allowed if any order of riding up leaves it whole" {
  rump = Face { cube: Point { x: 0, y: 2, z: 2 }, normal: :south }
  flat =
    placed(Present.grand.puzzle().start(), Touch { square: square(6, 4), face: rump, quarters: 1 })
  expect play(flat, [fold(7, 4, :bottom), fold(6, 7, :left), fold(6, 3, :left)])
    .is_on_wood(square(5, 3))
}
