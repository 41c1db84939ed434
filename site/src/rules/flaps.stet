// Which part of the sheet a crease swings.
import ./sheet { Sheet, Square, Step, are_joined, reaches }

// The squares that move when the sheet is creased at a hinge. A crease is straight, and runs as far
// as it has to for the flap to swing.
pub fn flap_beyond(sheet: Sheet, hinge: Step) -> Set<Square> {
  claim result.has(hinge.to()) and not result.has(hinge.from)
  claim every square in result { square == hinge.to() or sheet.squares.has(square) }

  // Wherever the flap is joined to the rest of the sheet, that's on the line of the hinge.
  claim every inside in result {
    every other in sheet.squares {
      if are_joined(sheet.cuts, inside, other) and not result.has(other) {
        lies_past(hinge, inside) and not lies_past(hinge, other)
      }
    }
  }

  claim every square: Square { result.has(square) == is_in_flap(sheet, hinge, square) }

  held = sheet.region(hinge.from, square => not is_past(hinge, square))
  prove every square: Square { held.has(square) == is_held(sheet, hinge, square) }
  sheet.region(hinge.to(), square => not held.has(square))
}

// A flap is all that can be reached from its hinge, without crossing the paper held behind that.
pub spec fn is_in_flap(sheet: Sheet, hinge: Step, square: Square) -> Bool {
  opaque

  reaches(sheet, hinge.to(), square, other => not is_held(sheet, hinge, other))
}

spec fn is_held(sheet: Sheet, hinge: Step, square: Square) -> Bool {
  reaches(sheet, hinge.from, square, other => not lies_past(hinge, other))
}

spec fn lies_past(hinge: Step, square: Square) -> Bool {
  match hinge.side {
    :right => square.column > hinge.from.column
    :left => square.column < hinge.from.column
    :bottom => square.row > hinge.from.row
    :top => square.row < hinge.from.row
  }
}

fn is_past(hinge: Step, square: Square) -> Bool {
  claim result == lies_past(hinge, square)

  Step { from, side } = hinge
  (square.column - from.column) * side.columns + (square.row - from.row) * side.rows > 0
}
