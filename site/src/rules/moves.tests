import ./folding { Touch }
import ./helpers { below, face, fold, lay_out, play, refusal_of, right_of, square }
import ./presents { Present }
import ./refusal { Refusal }
import ./space { Point }

fn napkin_on_a_cube() -> Wrapping {
  lay_out("#", "###\n###\n###", square(1, 1), face(0, 0, :south))
}

test "a fold carries its whole flap, and leaves the rest alone" {
  before = napkin_on_a_cube()
  folded = after(before, fold(1, 1, :right))
  expect folded.face_under(square(2, 1)) == face(0, 0, :east)
  for at, pose in folded.poses {
    expect if at.column == 2 { pose.out == :east } else { pose == before.poses[at] }
  }
}

test "a fold across another is refused until its corner is slit" {
  folded = after(napkin_on_a_cube(), fold(1, 1, :right))
  expect refusal_of(() => after(folded, fold(1, 1, :top))) == :would_tear([below(2, 0)])
  for slit in [below(2, 0), right_of(1, 0)] {
    expect play(folded, [:cut([slit]), fold(1, 1, :top)]).face_under(square(1, 0))
      == face(0, 0, :up)
  }
}

test "a slit can't be taped while its sides are apart" {
  open = play(napkin_on_a_cube(), [:cut([below(2, 0)]), fold(1, 1, :top), fold(1, 1, :right)])
  expect refusal_of(() => after(open, :tape(below(2, 0)))) == :sides_apart
}

test "paper that runs into the neck rides up it" {
  strip = lay_out(".#\n##", "###", square(0, 0), face(0, 0, :up))
  expect strip.face_under(square(1, 0)) == face(1, 1, :west)
  expect not strip.is_on_wood(square(2, 0))
  expect after(strip, fold(1, 0, :right)).face_under(square(2, 0)) == face(1, 1, :up)
}

test "it takes a slit to fold past the neck" {
  flank = lay_out(".#\n##", "##\n##", square(0, 1), face(0, 0, :south))
  expect after(flank, fold(0, 1, :top)) fails Refusal.would_tear(_)
  folded = play(flank, [:cut([right_of(0, 0)]), fold(0, 1, :top)])
  expect folded.face_under(square(0, 0)) == face(0, 0, :up)
  expect folded.face_under(square(1, 0)) == face(1, 1, :south)
}

test "nothing is folded before the sheet touches the toy" {
  expect play(napkin_on_a_cube(), [:hold(square(1, 1)), fold(1, 1, :top)]) fails Refusal.not_placed
}

test "pressing a square folds it, and pressing it again opens it" {
  flat = napkin_on_a_cube()
  expect for_square(flat, square(1, 1)) is none
  expect for_square(flat, square(0, 1)) == fold(1, 1, :left)
  folded = after(flat, fold(1, 1, :left))
  expect after(folded, for_square(folded, square(0, 1)) else panic("it should open")) == flat
}

test "pressing a bare face finds the fold that covers it" {
  expect for_face(napkin_on_a_cube(), face(0, 0, :down)) == fold(1, 1, :bottom)
  expect for_face(napkin_on_a_cube(), face(0, 0, :north)) is none
}

test "a square that was never folded has no crease to open, though one lies on the way to it" {
  puzzle = Present.sleepy.puzzle()
  slit = play(puzzle.start(), [:place(puzzle.touch), :cut([below(4, 3)])])
  folded = after(slit, for_square(slit, square(7, 5)) else panic("it should fold"))
  expect folded.is_on_wood(square(4, 4)) and for_square(folded, square(4, 4)) is none
  expect after(folded, for_square(folded, square(5, 4)) else panic("it should open")) == slit
}

test "pressing a face never asks for a fold that would move the pin" {
  puzzle = Present.grand.puzzle()
  flat = after(puzzle.start(), :place(puzzle.touch))
  expect after(flat, fold(8, 8, :top)) fails Refusal.nothing_to_fold
  for move in flat.toy.outside.filter_map(bare => for_face(flat, bare)) {
    expect refusal_of(() => after(flat, move)) != :nothing_to_fold
  }
}

test "a pale square folds, though there is paper on the wood between it and its hinge" {
  touch = Touch { square: square(5, 5), face: face(2, 4, :south), quarters: 2 }
  before = play(Present.curious.puzzle().start(), [:place(touch), fold(7, 1, :top)])
  expect not before.is_on_wood(square(6, 1))
  folded = after(before, for_square(before, square(6, 1)) else panic("it should fold"))
  expect folded.poses[square(6, 1)] != before.poses[square(6, 1)]
}

test "a flap that's hinged in the air takes the second face at its edge, if the first would tear it" {
  cheek = Face { cube: Point { x: 2, y: 6, z: 1 }, normal: :south }
  folded = play(Present.grand.puzzle().start(), [
    :cut([right_of(5, 1), below(6, 1)]),
    :place(Touch { square: square(6, 1), face: cheek, quarters: 0 }),
    fold(7, 2, :left),
  ])
  expect folded.face_under(square(6, 2)) == Face { cube: Point { x: 2, y: 5, z: 1 }, normal: :east }
}

fn slit_calf() -> Wrapping {
  puzzle = Present.calf.puzzle()
  play(puzzle.start(), [Move.place(puzzle.touch)] + puzzle.slits.map(slit => Move.cut(slit)))
}

test "pressing a face that's far along a flap makes the fold that covers it" {
  slit = slit_calf()
  folded = after(slit, for_square(slit, square(3, 6)) else panic("it should fold"))
  expect for_face(folded, face(2, 1, :north)) is none
  by_square = after(folded, for_square(folded, square(2, 6)) else panic("it should fold"))
  expect for_face(folded, face(2, 2, :north)).map(move => after(folded, move)) == by_square
}

test "a face is covered from far off, if the fold at its own edge is refused" {
  folded = after(slit_calf(), fold(6, 7, :bottom))
  expect after(folded, fold(4, 8, :right)) fails Refusal.nothing_to_fold
  expect for_face(folded, face(0, 0, :east)) == fold(6, 8, :left)
}

test "a fold at the face's edge is offered, to show its tear, if no other would cover the face" {
  folded = after(napkin_on_a_cube(), fold(1, 1, :right))
  expect after(
    folded,
    for_face(folded, face(0, 0, :up)) else panic("it should be offered"),
  ) fails Refusal.would_tear(_)
}

test "of the hinges that would cover a face from far off, the first on the sheet is taken" {
  flank = lay_out("#\n#\n#", "##\n##\n.#\n.#", square(0, 0), face(0, 2, :south))
  expect for_face(flank, face(0, 0, :east)) == fold(0, 0, :right)
  expect for_face(flank, face(0, 1, :east)) == fold(0, 1, :right)
}
