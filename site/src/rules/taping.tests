import random
import ./helpers { below, fold, right_of, square }
import ./jobs { Job }
import ./model { Model }
import ./moves { Move }
import ./picks
import ./presents { Present }
import ./puzzle

fn calf_after(played: [Move]) -> Attempt {
  all = [Move.place(Present.calf.puzzle().touch)] + played
  attempt = Attempt.replay(:present(:calf), all)
  expect attempt.played == all
  attempt
}

test "Tape all mends every slit at the limit, in whatever order its joints were cut" {
  joints = each([3, 2, 4], [2, 4, 3], [4, 3, 2]).map(column => below(column, 7))
  slit = calf_after([:cut(joints), :cut([below(7, 3), right_of(1, 5), right_of(7, 7)])])
  expect slit.wrapping.sheet.slit_count() == 4
  expect all_taped(slit).wrapping == calf_after([]).wrapping
}

test "Tape all leaves a sheet with no slit alone" {
  expect all_taped(calf_after([])) == calf_after([])
}

test "Tape all leaves the whole of a slit that's pulled apart, and mends the others" {
  chin = [below(7, 3), below(8, 3)]
  folded = calf_after([:cut(chin), :cut([below(2, 7), below(3, 7)]), fold(7, 3, :right)])
  expect folded.wrapping.parted_joints() == [below(8, 3)]
  taped = all_taped(folded)
  expect taped.wrapping.sheet.cuts == chin and taped.wrapping.poses == folded.wrapping.poses
  expect all_taped(taped) == taped
}

fn random_move(attempt: Attempt, edit dice: random.Rng) -> Move? {
  wrapping = attempt.wrapping
  (squares, joints) = (wrapping.sheet.squares.keys(), wrapping.sheet.joints())
  match dice.below(12) {
    0 => :hold(squares[dice.below(squares.size)])
    1..=3 => attempt.puzzle.hint(wrapping)
    4..=7 => {
      Joint { first, second } = joints[dice.below(joints.size)]
      length = dice.between(1, 4)
      :cut(
        if first.row == second.row {
          puzzle.slit_right_of(first.column, first.row, length: length)
        } else {
          puzzle.slit_below(first.column, first.row, length: length)
        }
      )
    }
    else => picks.for_square(wrapping, squares[dice.below(squares.size)])
  }
}

test "at any point in a game, Tape all does as the model does, and replays" (job: Job, seed: u32) {
  set_time_limit(5m)
  var dice = random.new(seed), attempt = Attempt.replay(job, [])
  for _ in 0..40 {
    attempt.play(random_move(attempt, edit dice) else continue) catch _ { continue }
    expect Model.of(all_taped(attempt).wrapping) == Model.of(attempt.wrapping).all_taped()
  }

  taped = all_taped(attempt)
  expect Attempt.replay(job, taped.played) == taped
}
