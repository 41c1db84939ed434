import ./folding { Touch }
import ./moves { Move }
import ./picks { Target }
import ./refusal { Refusal }
import ./sheet { Joint, Sheet, Side, Square, Step }
import ./space { Direction, Point }
import ./tools { Tool }
import ./toy { Face, Toy }
import ./wrapping { Wrapping }

pub fn square(column: Int, row: Int) -> Square { Square { column, row } }

pub fn right_of(column: Int, row: Int) -> Joint {
  Joint { first: square(column, row), second: square(column + 1, row) }
}

pub fn below(column: Int, row: Int) -> Joint {
  Joint { first: square(column, row), second: square(column, row + 1) }
}

pub fn refusal_of<T>(attempt: fn() -> T fails Refusal) -> Refusal? {
  _ = attempt() catch reason { return reason }
  none
}

pub fn face(x: Int, y: Int, normal: Direction) -> Face {
  Face { cube: Point { x, y, z: 0 }, normal }
}

pub fn fold(column: Int, row: Int, side: Side) -> Move {
  :fold(Step { from: square(column, row), side })
}

// A sheet that's held upright against a toy, which is one cube thick.
pub fn lay_out(toy: Str, sheet: Str, pin: Square, onto: Face) -> Wrapping {
  clear = folding.held_clear(Toy.from_slices([toy]), Sheet(sheet, 4), pin)
  moves.after(clear, :place(Touch { square: pin, face: onto, quarters: 0 }))
}

pub fn napkin_on_a_cube() -> Wrapping {
  lay_out("#", "###\n###\n###", square(1, 1), face(0, 0, :south))
}

pub fn play(start: Wrapping, played: [Move]) -> Wrapping {
  var wrapping = start
  for move in played { wrapping = moves.after(wrapping, move) }
  wrapping
}

pub fn use(tool: Tool, wrapping: Wrapping, target: Target) -> Wrapping {
  moves.after(
    wrapping,
    picks.usual_move(tool, wrapping, target) else panic("the tool should apply"),
  )
}
