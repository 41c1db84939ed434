import ../rules/folding { Touch }
import ../rules/helpers { face, play, right_of, square }
import ../rules/jobs { Job }
import ../rules/moves
import ../rules/orders { Grade, Order }
import ../rules/presents { Present }
import ../rules/tools

fn pick(puzzle: Puzzle, wrapping: Wrapping, target: Target, hint: Move?) -> Wrapping {
  move =
    picks.move_for(puzzle, :place, wrapping, target, hint: hint) else panic("the tool should apply")
  moves.after(wrapping, move)
}

// Does what the words of a hint to place say, and no more.
fn by_hand(puzzle: Puzzle, start: Wrapping, hint: Move) -> Wrapping {
  said = for_hint(hint, start)
  var wrapping = start
  if said.contains("with the yellow square on the yellow face") {
    // The first pick puts the hint away.
    wrapping = pick(puzzle, wrapping, :square(puzzle.touch.square), hint)
    wrapping = pick(puzzle, wrapping, :face(puzzle.touch.face), none)
  }

  for before, times in ["once", "twice", "three times"] {
    if not said.contains("press “Turn sheet” {times}") { continue }
    for _ in 0..=before {
      wrapping = moves.after(wrapping, tools.turn(wrapping) else panic("a placed sheet can turn"))
    }
  }

  wrapping
}

// Each hint gets somewhere, and two at most lay the sheet as "Do it" does.
fn check_placing(puzzle: Puzzle, start: Wrapping) {
  hint = Move.place(puzzle.touch)
  goal = moves.after(start, hint)
  var wrapping = start
  for _ in 0..2 {
    if wrapping == goal { break }
    next = by_hand(puzzle, wrapping, hint)
    expect next != wrapping
    wrapping = next
  }

  expect wrapping == goal
}

test "a hint's words lay every sheet right, from the start and from each wrong turn" {
  set_time_limit(5m)
  orders = Grade.all.flat_map(grade => grade.orders()).map(order => Job.order(order))
  for job in Present.all.map(present => Job.present(present)) + orders {
    puzzle = job.puzzle()
    check_placing(puzzle, puzzle.start())
    for quarters in 0..4 {
      check_placing(puzzle, moves.after(puzzle.start(), :place(Touch { ..puzzle.touch, quarters })))
    }
  }
}

test "a hint's words lay a sheet right, wherever it lies" (
  job: Job,
  snips: List<u8>,
  at: u8,
  onto: u8,
  quarters: u8,
) {
  set_time_limit(5m)
  puzzle = job.puzzle()
  (joints, squares, faces) =
    (puzzle.sheet.joints(), puzzle.sheet.squares.keys(), puzzle.toy.outside)
  touch = Touch { square: squares[at % squares.size], face: faces[onto % faces.size], quarters }
  var wrapping = puzzle.start()
  for move in snips.map(snip => Move.cut([joints[snip % joints.size]])) + [Move.place(touch)] {
    wrapping = moves.after(wrapping, move) catch _ { continue }
  }

  check_placing(puzzle, wrapping)
}

test "the yellow square isn't refused, though the sheet would tear if it slid there" {
  puzzle = Present.calf.puzzle()
  hint = Move.place(puzzle.touch)
  touch = Touch { square: square(7, 0), face: face(0, 0, :east), quarters: 3 }
  astray = play(puzzle.start(), [:cut([right_of(7, 6)]), :place(touch)])
  expect pick(puzzle, astray, :square(puzzle.touch.square), none) fails Refusal.would_tear(_)
  expect pick(puzzle, astray, :square(puzzle.touch.square), hint) == moves.after(astray, hint)
}
