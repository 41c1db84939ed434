// Random play on the five giraffes and the orders, compared with the plain models.
import random
import ./corners { check_against_corners }
import ./folding { Touch }
import ./model { Model }
import ./moves { Move }
import ./orders { Order }
import ./picks { Target }
import ./pose { Pose }
import ./presents { Present }
import ./puzzle { Puzzle }
import ./sheet { Side, Step }
import ./tally { Tally }
import ./tools { Preview, Tool }
import ./walk_ins { puzzle_for }
import ./wrapping { Wrapping }

// What a player might do, with numbers that are taken modulo the size of the list they choose from.
type Whim =
  | hint
  | press(u8)
  | press_face(u8)
  | fold(u8, Side)
  | unfold(u8, Side)
  | snip(u8)
  | place(u8, u8, u8)
  | place_well(u8)

fn choose<T: Copy>(items: [T], number: u8) -> T { items[number % items.size] }

fn move_for(whim: Whim, puzzle: Puzzle, wrapping: Wrapping) -> Move? {
  squares = wrapping.sheet.squares.keys()
  match whim {
    :hint => puzzle.hint(wrapping)
    :press(number) => picks.for_square(wrapping, choose(squares, number))
    :press_face(number) => picks.for_face(wrapping, choose(puzzle.toy.outside, number))
    :fold(number, side) => :fold(Step { from: choose(squares, number), side })
    :unfold(number, side) => :unfold(Step { from: choose(squares, number), side })
    :snip(number) => {
      joint = choose(wrapping.sheet.joints(), number)
      if wrapping.sheet.cuts.has(joint) { :tape(joint) } else { :cut([joint]) }
    }
    :place(square, face, quarters) => :place(Touch {
      square: choose(squares, square),
      face: choose(puzzle.toy.outside, face),
      quarters,
    })
    :place_well(number) => {
      (square, goal) = (choose(squares, number), puzzle.solved())
      face = try goal.face_under(square)
      quarters =
        try [0, 1, 2, 3].first_where(turn => Pose.on(face).turned(turn) == goal.poses[square])
      :place(Touch { square, face, quarters })
    }
  }
}

test "any play on a giraffe keeps the rules, and hints finish it" (
  present: Present,
  whims: List<Whim>,
) {
  set_time_limit(5m)
  check_play(present.puzzle(), whims)
}

// Generated whims move the sheet so often that they seldom pile up folds.
test "a long game on a giraffe keeps the rules, and hints finish it" (present: Present, seed: u32) {
  set_time_limit(5m)
  check_play(present.puzzle(), long_game(seed))
}

test "any play on an order keeps the rules, and hints finish it" (order: Order, whims: List<Whim>) {
  set_time_limit(5m)
  check_play(puzzle_for(order), whims)
}

test "a long game on an order keeps the rules, and hints finish it" (order: Order, seed: u32) {
  set_time_limit(5m)
  check_play(puzzle_for(order), long_game(seed))
}

fn long_game(seed: u32) -> List<Whim> {
  var dice = random.new(seed), whims: List<Whim> = [:hint]
  for _ in 0..30 {
    (a, b, c) = (u8(dice.below(256)), u8(dice.below(256)), u8(dice.below(4)))
    whims.push(match dice.below(20) {
      0 => :place(a, b, c)
      1..=4 => :snip(a)
      5 | 6 => :press_face(a)
      else => :press(a)
    })
  }

  whims
}

// Each move has to be refused if the model refuses it, and otherwise to do as the model does.
fn check_play(puzzle: Puzzle, whims: [Whim]) {
  var wrapping = puzzle.start()
  for whim in whims {
    plain = Model.of(wrapping)
    move = move_for(whim, puzzle, wrapping) else {
      if whim is :press(number) {
        expect not plain.can_move(choose(wrapping.sheet.squares.keys(), number))
      }

      if whim is :press_face(number) {
        expect not plain.can_cover(choose(puzzle.toy.outside, number))
      }

      continue
    }

    allowed = plain.after(move)
    next = moves.after(wrapping, move) catch refusal {
      expect allowed.is_empty() and whim != :hint
      if whim is :press(_) | :press_face(_) { expect refusal is :would_tear(_) | :wood_in_the_way }
      continue
    }

    expect allowed.has(Model.of(next)) and next.sheet.slit_count() == Model.of(next).slits()
    if move is not :place(_) { expect next.poses[next.pin] == wrapping.poses[wrapping.pin] }
    if move is :fold(hinge) { expect next.is_on_wood(hinge.to()) }
    wrapping = next
  }

  check_against_corners(wrapping)
  for face in Model.of(wrapping).coverable(puzzle.toy.outside) {
    move = picks.for_face(wrapping, face)
    expect move is some(fold) and Model.of(moves.after(wrapping, fold)).covers(face)
  }

  for _ in 0..200 {
    hint = puzzle.hint(wrapping) else break
    check_by_hand(puzzle, wrapping, hint)
    wrapping = moves.after(wrapping, hint)
  }

  expect puzzle.hint(wrapping) is none and Tally.of(wrapping).is_wrapped()
  expect tally.stars_for(wrapping, puzzle.par()).size == 3
}

// Picking what a hint lights has to do just what "Do it" does.
fn check_by_hand(puzzle: Puzzle, wrapping: Wrapping, hint: Move) {
  (lit, tool) = (Preview.of(wrapping, hint), Tool.that_makes(hint))
  targets: List<Target> = match tool {
    :place => []
    :cut => [:joints(lit.snips)]
    :fold => lit.squares.map(square => Target.square(square))
  }

  for target in targets {
    expect picks.move_for(puzzle, tool, wrapping, target, hint: hint) == hint
  }
}
