// What the painters need to know about the game, worked out once for each move.
import ../rules/folding { Touch }
import ../rules/jobs { Job }
import ../rules/puzzle { Puzzle }
import ../rules/sheet { Joint, Square }
import ../rules/tally { Tally, layers_on }
import ../rules/wrapping { Wrapping }
import ./paper { Print, print_for }

pub data Look {
  wrapping: Wrapping,
  tally: Tally,
  // This counts the layers on the face under a square, or is 0 if it's loose.
  layers: Map<Square, Int>,
  print: Print,
  penciled_touch: Touch?,
  penciled_slits: List<Joint>,
}

pub fn Look.of(job: Job, puzzle: Puzzle, wrapping: Wrapping) -> Look {
  Look {
    wrapping,
    tally: Tally.of(wrapping),
    layers: Map.of(wrapping.poses.keys(), square => (square, layers_at(wrapping, square))),
    print: print_for(job),
    penciled_touch: if puzzle.marks.has(:touch) { puzzle.touch } else { none },
    penciled_slits: if puzzle.marks.has(:slits) { puzzle.slits.flat_map(slit => slit) } else { [] },
  }
}

fn layers_at(wrapping: Wrapping, square: Square) -> Int {
  layers_on(wrapping, wrapping.face_under(square) else return 0)
}
