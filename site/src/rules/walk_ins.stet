// Makes the puzzle for a walk-in order. Saved games are replayed on these, so none may ever change.
import random { Rng }
import ./folding { Touch }
import ./orders { Grade, Order }
import ./puzzle { Mark, Puzzle }
import ./sheet { Joint, Sheet, Square }
import ./toy { Toy }
import ./unrolling { Net, first_square }

const widest_sheet = 16

// `turns` has the numbers of quarters by which the answer may turn the sheet.
data Recipe { pars: List<Int>, turns: List<Int>, marks: List<Mark>, blurb: Text }

table recipe_for(grade: Grade) -> Recipe {
  :easy   => Recipe {
    pars: [1, 2],
    turns: [0],
    marks: [:touch, :turn],
    blurb: "Pick the ring, and the sheet lies the right way round. Then find where to cut.",
  }
  :medium => Recipe {
    pars: [2, 3, 4],
    turns: [1, 2, 3],
    marks: [:touch],
    blurb: "The first touch is marked, but not which way the sheet turns.",
  }
  :hard   => Recipe {
    pars: [4, 5, 6, 7, 8],
    turns: [0, 1, 2, 3],
    marks: [:slits],
    blurb: "The slits are marked, but where does the sheet go?",
  }
}

// Takes the first design whose answer the rules accept. A few tries are usually enough.
pub fn puzzle_for(order: Order) -> Puzzle {
  (toy, recipe) = (order.figure().toy(), recipe_for(order.grade))
  var dice = random.stream(Int(order.grade), order.number)
  loop {
    puzzle = design(toy, recipe, edit dice) else continue
    _ = puzzle.answer() catch _ { continue }
    return puzzle
  }
}

fn design(toy: Toy, recipe: Recipe, edit dice: Rng) -> Puzzle? {
  // The sheet lies flat on the near flank whatever has been cut, so a hint can always start afresh.
  near = toy.cubes.map(cube => cube.z).max()
  flank = toy.outside.filter(face => face.normal == :south and face.cube.z == near)
  face = one_of(flank, edit dice)
  touch = Touch { square: first_square, face, quarters: one_of(recipe.turns, edit dice) }
  spare = dice.between(2, 6)
  most_slits = one_of(recipe.pars, edit dice)
  net = try unrolling.unrolled(toy, touch.pose(), spare, most_slits, edit dice)
  if not recipe.pars.has(net.slit_count) or net.has_slits_in_line() or net.has_hole() {
    return none
  }

  puzzle = laid_out(toy, recipe, touch, net)
  if is_compact(puzzle.sheet) { puzzle } else { none }
}

fn one_of<T: Copy>(items: [T], edit dice: Rng) -> T { items[dice.below(items.size)] }

fn laid_out(toy: Toy, recipe: Recipe, touch: Touch, net: Net) -> Puzzle {
  var low = first_square, high = first_square
  for square, _ in net.poses {
    low = Square { column: min(low.column, square.column), row: min(low.row, square.row) }
    high = Square { column: max(high.column, square.column), row: max(high.row, square.row) }
  }

  var picture = ""
  for row in low.row..=high.row {
    for column in low.column..=high.column {
      picture += if net.poses.has(Square { column, row }) { "#" } else { "." }
    }

    picture += "\n"
  }

  slits = net.slits().map(slit => slit.map(joint => Joint {
    first: counted_from(low, joint.first),
    second: counted_from(low, joint.second),
  }))

  Puzzle {
    blurb: recipe.blurb,
    toy,
    sheet: Sheet(picture, slits.size + 2),
    touch: Touch { ..touch, square: counted_from(low, touch.square) },
    slits,
    marks: recipe.marks,
  }
}

fn counted_from(corner: Square, square: Square) -> Square {
  Square { column: square.column - corner.column, row: square.row - corner.row }
}

// It also needs a square in its middle, which has the pin if no touch is marked.
fn is_compact(sheet: Sheet) -> Bool {
  (columns, rows) = (sheet.columns(), sheet.rows())
  max(columns, rows) <= widest_sheet
    and 5 * sheet.squares.size >= 2 * columns * rows
    and sheet.squares.has(Square { column: columns / 2, row: rows / 2 })
}
