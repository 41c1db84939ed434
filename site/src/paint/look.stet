// What the painters need to know about the game, worked out once for each move.
import ../rules/presents { Present }
import ../rules/sheet { Square }
import ../rules/tally { Tally, layers_on }
import ../rules/wrapping { Wrapping }
import ./paper { Print, print_for }

pub data Look {
  wrapping: Wrapping,
  tally: Tally,
  // This counts the layers on the face under a square, or is 0 if it's loose.
  layers: Map<Square, Int>,
  print: Print,
}

pub fn Look.of(present: Present, wrapping: Wrapping) -> Look {
  layers = Map.of(wrapping.poses.keys(), square => (square, layers_at(wrapping, square)))
  Look { wrapping, tally: Tally.of(wrapping), layers, print: print_for(present) }
}

fn layers_at(wrapping: Wrapping, square: Square) -> Int {
  layers_on(wrapping, wrapping.face_under(square) else return 0)
}
