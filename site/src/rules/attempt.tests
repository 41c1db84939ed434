import ./helpers { fold }
import ./presents { Present }

test "a replay stops at a fold that would tear" {
  puzzle = Present.calf.puzzle()
  attempt =
    Attempt.replay(:present(:calf), [:place(puzzle.touch), fold(6, 6, :right), fold(6, 3, :top)])
  expect attempt.played == [:place(puzzle.touch)]
}

test "no saved moves can crash a replay" (job: Job, played: List<Move>) {
  puzzle = job.puzzle()
  all = [Move.place(puzzle.touch)] + played
  kept = Attempt.replay(job, all).played
  expect kept.size >= 1 and kept == all[..kept.size]
}
