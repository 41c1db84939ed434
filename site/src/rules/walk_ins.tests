import json
import ./helpers { use }
import ./model { Model }
import ./moves
import ./tally
import ./tools

// The same for any sheet that's a turn or a mirror image of this one.
fn outline(sheet: Sheet) -> List<(Int, Int)> {
  var points = sheet.squares.map(square => (square.column, square.row))
  var views = List<List<(Int, Int)>>()
  for turn in 0..8 {
    points = points.map(((x, y)) => if turn == 4 { (y, x) } else { (-y, x) })
    (left, top) = (points.map(it => it.0).min() else 0, points.map(it => it.1).min() else 0)
    views.push(points.map(((x, y)) => (x - left, y - top)).sorted())
  }

  views.sorted()[0]
}

expect outline(Sheet("###\n#..", 0)) == outline(Sheet("##\n.#\n.#", 0))
expect outline(Sheet("###\n#..", 0)) != outline(Sheet("###\n.#.", 0))

test "every order has a sheet of its own, which never changes" {
  set_time_limit(3m)
  puzzles = Grade.all.flat_map(grade => grade.orders()).map(order => puzzle_for(order))
  expect Set.of(puzzles.map(puzzle => outline(puzzle.sheet))).size == 600

  // If this changes, so has some order, and the moves that players have saved for it won't replay.
  var digest = 0
  for Puzzle { toy, sheet, touch, slits, .. } in puzzles {
    text = json.encode(toy.cubes)
      + json.encode(sheet.squares.keys())
      + json.encode(touch)
      + json.encode(slits)
    for byte in text.bytes { digest = (digest * 257 + byte) % 1_000_000_007 }
  }

  expect digest == 560_200_334
}

test "every order is as its grade says" {
  set_time_limit(3m)
  (grade, low_par, high_par) = each((Grade.easy, 1, 2), (Grade.medium, 2, 4), (Grade.hard, 4, 8))
  for order in grade.orders() {
    puzzle = puzzle_for(order)
    Puzzle { toy, sheet, touch, marks, .. } = puzzle
    expect toy == order.figure().toy() and 2 <= sheet.squares.size - toy.outside.size <= 6
    expect sheet.squares.all(square => 0 <= square.column < 16 and 0 <= square.row < 16)
    expect F64(sheet.squares.size) / F64(sheet.columns() * sheet.rows()) >= 0.4
    expect low_par <= puzzle.par() <= high_par and sheet.slit_limit == puzzle.par() + 2
    expect marks.has(:touch) == (grade != :hard) and marks.has(:slits) == (grade == :hard)
    expect grade == :hard or (touch.quarters == 0) == (grade == :easy)
    expect not puzzle.start().is_placed() and sheet.cuts.is_empty()

    parcel = puzzle.solved()
    expect Model.of(parcel).slits() == puzzle.par()
    expect parcel.sheet.cuts.all(joint => Model.of(parcel).is_parted(joint))
  }
}

test "every order can be wrapped for three stars with the player's own tools" {
  set_time_limit(5m)
  for order in each(Grade.all).orders() {
    puzzle = puzzle_for(order)
    touch = puzzle.touch
    var wrapping = use(:place, puzzle.start(), :square(touch.square))
    wrapping = use(:place, wrapping, :face(touch.face))
    for _ in 0..touch.quarters {
      wrapping = moves.after(wrapping, tools.turn(wrapping) else panic("a placed sheet can turn"))
    }

    for slit in puzzle.slits { wrapping = use(:cut, wrapping, :joints(slit)) }
    for step in wrapping.sheet.walk(wrapping.pin, _ => true) {
      if not wrapping.is_on_wood(step.to()) { wrapping = use(:fold, wrapping, :square(step.to())) }
    }

    expect tally.stars_for(wrapping, puzzle.par()).size == 3
  }
}
