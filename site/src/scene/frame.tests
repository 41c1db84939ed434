import ../rules/folding { Touch }
import ../rules/helpers { face, fold, lay_out, play, square }
import ../rules/presents { Present }
import ../rules/space { Direction }

fn expect_near(frames: Map<Square, Frame>, wrapping: Wrapping) {
  for at, frame in frames {
    exact = Frame.of(wrapping.poses[at])
    expect frame.center.minus(exact.center).length() < 0.001
    expect frame.across.minus(exact.across).length() < 0.001
    expect frame.down.minus(exact.down).length() < 0.001
  }
}

test "paper doesn't jump at either end of a move" {
  puzzle = Present.calf.puzzle()
  (flat, parcel) = (puzzle.start(), puzzle.solved())
  for (from, to) in [(flat, parcel), (parcel, flat)] {
    expect_near(frames_between(from, to, 0.0), from)
    expect_near(frames_between(from, to, 0.999999), to)
  }
}

test "the sheet glides to any face at any turn" {
  from = lay_out("#", "##", square(0, 0), face(0, 0, :south))
  to = play(from, [
    :place(Touch {
      square: square(1, 0),
      face: face(0, 0, each(Direction.all)),
      quarters: each(0..4),
    }),
  ])
  expect_near(frames_between(from, to, 0.999999), to)
}

test "halfway through a fold, the flap is at 45 degrees on its hinge" {
  flat = lay_out("#", "##", square(0, 0), face(0, 0, :south))
  flap = frames_between(flat, play(flat, [fold(0, 0, :right)]), 0.5)[square(1, 0)]
  expect flap.center.minus(Vector { x: 0.8536, z: 0.1464 }).length() < 0.001
}
