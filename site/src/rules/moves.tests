import ./folding { Touch }
import ./helpers {
  below, face, fold, lay_out, napkin_on_a_cube, play, refusal_of, right_of, square,
}
import ./presents { Present }
import ./refusal { Refusal }
import ./space { Point }
import ./toy { Face }

test "a fold carries its whole flap, and leaves the rest alone" {
  before = napkin_on_a_cube()
  folded = after(before, fold(1, 1, :right))
  expect folded.face_under(square(2, 1)) == face(0, 0, :east)
  for at, pose in folded.poses {
    expect if at.column == 2 { pose.out == :east } else { pose == before.poses[at] }
  }
}

test "a fold across another is refused until its corner is slit" {
  folded = after(napkin_on_a_cube(), fold(1, 1, :right))
  expect refusal_of(() => after(folded, fold(1, 1, :top))) == :would_tear([below(2, 0)])
  for slit in [below(2, 0), right_of(1, 0)] {
    expect play(folded, [:cut([slit]), fold(1, 1, :top)]).face_under(square(1, 0))
      == face(0, 0, :up)
  }
}

test "a slit can't be taped while its sides are apart" {
  open = play(napkin_on_a_cube(), [:cut([below(2, 0)]), fold(1, 1, :top), fold(1, 1, :right)])
  expect refusal_of(() => after(open, :tape(below(2, 0)))) == :sides_apart
}

test "paper that runs into the neck rides up it" {
  strip = lay_out(".#\n##", "###", square(0, 0), face(0, 0, :up))
  expect strip.face_under(square(1, 0)) == face(1, 1, :west)
  expect not strip.is_on_wood(square(2, 0))
  expect after(strip, fold(1, 0, :right)).face_under(square(2, 0)) == face(1, 1, :up)
}

test "it takes a slit to fold past the neck" {
  flank = lay_out(".#\n##", "##\n##", square(0, 1), face(0, 0, :south))
  expect after(flank, fold(0, 1, :top)) fails Refusal.would_tear(_)
  folded = play(flank, [:cut([right_of(0, 0)]), fold(0, 1, :top)])
  expect folded.face_under(square(0, 0)) == face(0, 0, :up)
  expect folded.face_under(square(1, 0)) == face(1, 1, :south)
}

test "nothing is folded before the sheet touches the toy" {
  expect play(napkin_on_a_cube(), [:hold(square(1, 1)), fold(1, 1, :top)]) fails Refusal.not_placed
}

test "a flap that's hinged in the air takes the second face at its edge, if the first would tear it" {
  cheek = Face { cube: Point { x: 2, y: 6, z: 1 }, normal: :south }
  folded = play(Present.grand.puzzle().start(), [
    :cut([right_of(5, 1), below(6, 1)]),
    :place(Touch { square: square(6, 1), face: cheek, quarters: 0 }),
    fold(7, 2, :left),
  ])
  expect folded.face_under(square(6, 2)) == Face { cube: Point { x: 2, y: 5, z: 1 }, normal: :east }
}
