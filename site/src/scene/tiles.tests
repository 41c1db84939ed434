import ../rules/helpers { face, fold, lay_out, play, square }
import ../rules/wrapping { Wrapping }
import ./camera { Focus, Orbit }

// A cube is 100 pixels wide here, and the one at the origin is centered on (200, 200).
fn subjects_at(wrapping: Wrapping, yaw: F64, x: F64, y: F64) -> List<Subject> {
  lens = Camera(
    Orbit { yaw, pitch: 0.0 },
    Focus { center: Vector {}, radius: 2.0 },
    Spot { x: 400.0, y: 400.0 },
  )
  tiles = tiles_of(lens, wrapping.toy.outside, frame.frames_between(wrapping, wrapping, 1.0))
  hits_at(tiles, Spot { x, y }).map(hit => hit.subject)
}

test "paper hides the wood from the front, and is hidden by it from behind" {
  strip = lay_out("#", ".#\n##", square(0, 1), face(0, 0, :south))
  expect subjects_at(strip, 0.0, 200.0, 200.0) == [:paper(square(0, 1)), :wood(face(0, 0, :south))]
  expect subjects_at(strip, 3.14, 200.0, 200.0) == [:wood(face(0, 0, :north)), :paper(square(0, 1))]
  expect subjects_at(strip, 0.0, 300.0, 100.0) == [:paper(square(1, 0))]
  expect subjects_at(strip, 0.0, 100.0, 200.0).is_empty()
}

test "the square that was folded last is on top" {
  var band = lay_out("#", "#####", square(4, 0), face(0, 0, :south))
  for column in reverse 1..5 { band = play(band, [fold(column, 0, :left)]) }
  expect subjects_at(band, 0.0, 200.0, 200.0)[..2] == [:paper(square(0, 0)), :paper(square(4, 0))]
}
