// A wrapping with the moves that led to it. Only moves are saved, and they're replayed through the
// rules, so a saved game can't hold anything that a player couldn't have made.
import ./moves { Move }
import ./puzzle { Puzzle }
import ./wrapping { Wrapping }

pub type Attempt { pub readonly wrapping: Wrapping, pub readonly played: List<Move> }

// Stops at the first move that's refused.
pub fn Attempt.replay(puzzle: Puzzle, played: [Move]) -> Attempt {
  var attempt = Attempt { wrapping: puzzle.start(), played: [] }
  for move in played {
    attempt.play(move) catch _ { break }
  }

  attempt
}

pub fn Attempt.play(edit self, move: Move) {
  // A move that's refused changes nothing.
  claim if fails { identical(self, old self) }

  @wrapping = moves.after(@wrapping, move)
  @played.push(move)
}
