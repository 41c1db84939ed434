import random
import ./orders { Grade }
import ./tally
import ./walk_ins { puzzle_for }

fn stars_after_hints(puzzle: Puzzle, start: Wrapping) -> Int {
  goal = puzzle.solved()
  var wrapping = start
  for _ in 0..200 {
    move =
      puzzle.hint_toward(goal, wrapping) else return tally.stars_for(wrapping, puzzle.par()).size
    wrapping = moves.after(wrapping, move)
  }

  panic("the hints go in circles")
}

test "hints wrap every order for three stars, from the start and with every slit used up" {
  set_time_limit(5m)
  for order in each(Grade.all).orders() {
    puzzle = puzzle_for(order)
    expect stars_after_hints(puzzle, puzzle.start()) == 3

    var dice = random.new(order.number), joints = puzzle.sheet.joints(), wrapping = puzzle.start()
    dice.shuffle(edit joints)
    for joint in joints {
      wrapping = moves.after(wrapping, :cut([joint])) catch _ { continue }
    }

    expect wrapping.sheet.slit_count() >= puzzle.par() and stars_after_hints(puzzle, wrapping) == 3
  }
}
