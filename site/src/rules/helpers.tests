import ./refusal { Refusal }
import ./sheet { Joint, Square }

pub fn square(column: Int, row: Int) -> Square { Square { column, row } }

pub fn right_of(column: Int, row: Int) -> Joint {
  Joint { first: square(column, row), second: square(column + 1, row) }
}

pub fn below(column: Int, row: Int) -> Joint {
  Joint { first: square(column, row), second: square(column, row + 1) }
}

pub fn refusal_of<T>(attempt: fn() -> T fails Refusal) -> Refusal? {
  _ = attempt() catch reason { return reason }
  none
}
