pub fn easy(number: Int) -> Job { :order(Order { grade: :easy, number }) }
pub fn placed(job: Job) -> Attempt { Attempt.replay(job, [:place(job.puzzle().touch)]) }

pub fn easy_numbers_with_moves(progress: Progress) -> List<Int> {
  kept = Grade.easy.orders().filter(order => not progress.work_on(:order(order)).played.is_empty())
  kept.map(order => Int(order.number))
}

pub fn ten_placed() -> Progress {
  var progress = Progress {}
  progress.record(placed(:present(:calf)))
  for number in 1..=10 { progress.record(placed(easy(number))) }
  progress
}

test "the eleventh order to change pushes out the one that changed longest ago" {
  var progress = ten_placed()
  progress.record(Attempt.replay(easy(1), [:hold(easy(1).puzzle().touch.square)]))
  progress.record(placed(easy(11)))
  expect easy_numbers_with_moves(progress) == [1, 3, 4, 5, 6, 7, 8, 9, 10, 11]
  expect progress.work_on(:present(:calf)).played.size == 1
}

test "looking, a pick that changes nothing and play on a giraffe push no order out" {
  var progress = ten_placed()
  progress.open(easy(12))
  progress.record(Attempt.replay(easy(12), []))
  progress.record(placed(:present(:tall)))
  progress.open(easy(1))
  progress.record(placed(easy(1)))
  expect easy_numbers_with_moves(progress) == [1, 2, 3, 4, 5, 6, 7, 8, 9, 10]
  progress.record(placed(easy(11)))
  expect easy_numbers_with_moves(progress) == [2, 3, 4, 5, 6, 7, 8, 9, 10, 11]
}

test "starting an order over makes it the latest of the ten to change" {
  var progress = ten_placed()
  progress.record(Attempt.replay(easy(1), []))
  progress.record(placed(easy(11)))
  expect easy_numbers_with_moves(progress) == [3, 4, 5, 6, 7, 8, 9, 10, 11]
}
