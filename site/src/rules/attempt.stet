// A wrapping with the moves that led to it. Only moves are saved, and they're replayed through the
// rules, so a saved game can't hold anything that a player couldn't have made.
import ./jobs { Job }
import ./moves { Move }
import ./puzzle { Puzzle }
import ./tally { Star, earns, hides_all_wood, stars_for }
import ./wrapping { Wrapping }

pub type Attempt {
  pub readonly job: Job,
  pub readonly puzzle: Puzzle,
  pub readonly wrapping: Wrapping,
  pub readonly played: List<Move>,
}
  // It has that job's own puzzle, and its toy, paper and slit limit.
  claim identical(@puzzle, @job.puzzle())
  claim identical(@wrapping.toy, @puzzle.toy)
    and identical(@wrapping.sheet.squares, @puzzle.sheet.squares)
    and @wrapping.sheet.slit_limit == @puzzle.sheet.slit_limit

// Stops at the first move that's refused.
pub fn Attempt.replay(job: Job, played: [Move]) -> Attempt {
  claim result.job == job

  puzzle = job.puzzle()
  var attempt = Attempt { job, puzzle, wrapping: puzzle.start(), played: [] }
  for move in played {
    attempt.play(move) catch _ { break }
  }

  attempt
}

pub fn Attempt.play(edit self, move: Move) {
  // A move that's refused changes nothing.
  claim if fails { identical(self, old self) }
  claim succeeds == (moves.after(old @wrapping, move) succeeds)
  claim if succeeds {
    identical(@wrapping, moves.after(old @wrapping, move))
      and @played == old @played + [move]
      and @job == old @job
  }

  @wrapping = moves.after(@wrapping, move)
  @played.push(move)
}

pub fn Attempt.stars(self) -> List<Star> {
  claim result == earned_by(self)

  stars_for(@wrapping, @puzzle.par())
}

pub spec fn earned_by(attempt: Attempt) -> [Star] {
  Star.all.filter(star => earns(attempt.wrapping, attempt.puzzle.slits.size, star))
}

// A finished present. The gift tag is drawn from one of these, which only this file can make.
pub type Parcel { attempt: Attempt, pub readonly stars: List<Star> }
  claim hides_all_wood(@attempt.wrapping) and @stars == earned_by(@attempt)

pub fn Attempt.parcel(self) -> Parcel? {
  claim (result is not none) == hides_all_wood(@wrapping)
  claim if result is some(parcel) { identical(parcel.attempt, self) }

  stars = @stars()
  if stars.is_empty() { none } else { Parcel { attempt: self, stars } }
}
