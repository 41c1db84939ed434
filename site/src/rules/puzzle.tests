import random
import ./jobs { Job }
import ./orders { Grade, Order }
import ./tally
import ./walk_ins { puzzle_for }

fn stars_after_hints(puzzle: Puzzle, start: Wrapping) -> Int {
  goal = puzzle.solved()
  var wrapping = start
  for _ in 0..200 {
    move =
      puzzle.hint_toward(goal, wrapping) else return tally.stars_for(wrapping, puzzle.par()).size
    wrapping = moves.after(wrapping, move)
  }

  panic("the hints go in circles")
}

test "hints wrap every order for three stars, from the start and with every slit used up" {
  set_time_limit(5m)
  for order in each(Grade.all).orders() {
    puzzle = puzzle_for(order)
    expect stars_after_hints(puzzle, puzzle.start()) == 3

    var dice = random.new(order.number), joints = puzzle.sheet.joints(), wrapping = puzzle.start()
    dice.shuffle(edit joints)
    for joint in joints {
      wrapping = moves.after(wrapping, :cut([joint])) catch _ { continue }
    }

    expect wrapping.sheet.slit_count() >= puzzle.par() and stars_after_hints(puzzle, wrapping) == 3
  }
}

test "only on Easy does picking a ring set a turned sheet right" {
  easy = Job.order(Order { grade: :easy, number: 7 })
  job = each(easy, Job.order(Order { grade: :medium, number: 7 }), Job.present(:calf))
  puzzle = job.puzzle()
  wrong = Touch { ..puzzle.touch, quarters: (puzzle.touch.quarters + each(1..4)) % 4 }
  turned = moves.after(puzzle.start(), :place(wrong))
  ring = each(Target.face(wrong.face), Target.square(wrong.square))
  expect puzzle.move_for(:place, turned, ring)
    == :place(if job == easy { puzzle.touch } else { wrong })

  // Elsewhere the sheet keeps its turn.
  other = turned.sheet.squares.keys().filter(square => square != wrong.square)[0]
  expect puzzle.move_for(:place, turned, :square(other)) == :place(Touch { ..wrong, square: other })
}
