import ./helpers { below, face, fold, lay_out, napkin_on_a_cube, play, refusal_of, square, use }
import ./jobs { Job }
import ./moves { after }
import ./orders { Order }
import ./presents { Present }
import ./refusal { Refusal }
import ./tools { turn }

test "the sheet keeps its turn as it's moved to another square or face" {
  upright = lay_out("#\n#", "##", square(0, 0), face(0, 1, :south))
  turned = after(upright, turn(upright) else panic("a placed sheet can turn"))
  expect turned.face_under(square(1, 0)) == face(0, 0, :south)
  expect use(:place, turned, :face(face(0, 1, :east))).face_under(square(1, 0)) == face(0, 0, :east)
  slid = use(:place, turned, :square(square(1, 0)))
  expect touch_of(slid) == Touch { square: square(1, 0), face: face(0, 1, :south), quarters: 1 }
}

test "a square that's picked while the sheet is lifted is the next to touch" {
  lifted = play(lay_out("#", "##", square(0, 0), face(0, 0, :south)), [:hold(square(0, 0))])
  picked = use(:place, lifted, :square(square(1, 0)))
  expect not picked.is_placed()
  expect use(:place, picked, :face(face(0, 0, :up))).face_under(square(1, 0)) == face(0, 0, :up)
}

test "snipping a slit again tapes it" {
  whole = lay_out("#", "##\n##", square(0, 0), face(0, 0, :south))
  slit = use(:cut, whole, :joints([below(1, 0)]))
  expect slit.sheet.cuts == [below(1, 0)]
  expect use(:cut, slit, :joints([below(1, 0)])) == whole
}

test "only on Easy does picking a ring set a turned sheet right" {
  easy = Job.order(Order { grade: :easy, number: 7 })
  job = each(easy, Job.order(Order { grade: :medium, number: 7 }), Job.present(:calf))
  puzzle = job.puzzle()
  wrong = Touch { ..puzzle.touch, quarters: (puzzle.touch.quarters + each(1..4)) % 4 }
  turned = after(puzzle.start(), :place(wrong))
  ring = each(Target.face(wrong.face), Target.square(wrong.square))
  expect move_for(puzzle, :place, turned, ring)
    == :place(if job == easy { puzzle.touch } else { wrong })

  // Elsewhere the sheet keeps its turn.
  other = turned.sheet.squares.keys().filter(square => square != wrong.square)[0]
  expect move_for(puzzle, :place, turned, :square(other))
    == :place(Touch { ..wrong, square: other })
}

test "picking a square folds it, and picking it again opens it" {
  flat = napkin_on_a_cube()
  expect for_square(flat, square(1, 1)) is none
  expect for_square(flat, square(0, 1)) == fold(1, 1, :left)
  folded = after(flat, fold(1, 1, :left))
  expect after(folded, for_square(folded, square(0, 1)) else panic("it should open")) == flat
}

test "a square that was never folded has no crease to open, though one lies on the way to it" {
  puzzle = Present.sleepy.puzzle()
  slit = play(puzzle.start(), [:place(puzzle.touch), :cut([below(4, 3)])])
  folded = after(slit, for_square(slit, square(7, 5)) else panic("it should fold"))
  expect folded.is_on_wood(square(4, 4)) and for_square(folded, square(4, 4)) is none
  expect after(folded, for_square(folded, square(5, 4)) else panic("it should open")) == slit
}

test "a pale square folds, though there is paper on the wood between it and its hinge" {
  touch = Touch { square: square(5, 5), face: face(2, 4, :south), quarters: 2 }
  before = play(Present.curious.puzzle().start(), [:place(touch), fold(7, 1, :top)])
  expect not before.is_on_wood(square(6, 1))
  folded = after(before, for_square(before, square(6, 1)) else panic("it should fold"))
  expect folded.poses[square(6, 1)] != before.poses[square(6, 1)]
}

test "picking a bare face finds the fold that covers it" {
  expect for_face(napkin_on_a_cube(), face(0, 0, :down)) == fold(1, 1, :bottom)
  expect for_face(napkin_on_a_cube(), face(0, 0, :north)) is none
}

test "picking a face never asks for a fold that would move the pin" {
  puzzle = Present.grand.puzzle()
  flat = after(puzzle.start(), :place(puzzle.touch))
  expect after(flat, fold(8, 8, :top)) fails Refusal.nothing_to_fold
  for move in flat.toy.outside.filter_map(bare => for_face(flat, bare)) {
    expect refusal_of(() => after(flat, move)) != :nothing_to_fold
  }
}

fn slit_calf() -> Wrapping {
  puzzle = Present.calf.puzzle()
  play(puzzle.start(), [Move.place(puzzle.touch)] + puzzle.slits.map(slit => Move.cut(slit)))
}

test "picking a face that's far along a flap makes the fold that covers it" {
  slit = slit_calf()
  folded = after(slit, for_square(slit, square(3, 6)) else panic("it should fold"))
  expect for_face(folded, face(2, 1, :north)) is none
  by_square = after(folded, for_square(folded, square(2, 6)) else panic("it should fold"))
  expect for_face(folded, face(2, 2, :north)).map(move => after(folded, move)) == by_square
}

test "a face is covered from far off, if the fold at its own edge is refused" {
  folded = after(slit_calf(), fold(6, 7, :bottom))
  expect after(folded, fold(4, 8, :right)) fails Refusal.nothing_to_fold
  expect for_face(folded, face(0, 0, :east)) == fold(6, 8, :left)
}

test "a fold at the face's edge is offered, to show its tear, if no other would cover the face" {
  folded = after(napkin_on_a_cube(), fold(1, 1, :right))
  expect after(
    folded,
    for_face(folded, face(0, 0, :up)) else panic("it should be offered"),
  ) fails Refusal.would_tear(_)
}

test "of the hinges that would cover a face from far off, the first on the sheet is taken" {
  flank = lay_out("#\n#\n#", "##\n##\n.#\n.#", square(0, 0), face(0, 2, :south))
  expect for_face(flank, face(0, 0, :east)) == fold(0, 0, :right)
  expect for_face(flank, face(0, 1, :east)) == fold(0, 1, :right)
}
