// Paints one square of the sheet.
import browser
import ../rules/jobs { Job }
import ../rules/presents { Present }
import ../rules/sheet { Square }
import ../scene/tiles { Tile }
import ../scene/vector { Spot }
import ./brush { Pen }

const cream = "#fff8ec"

pub data Print { broad: Literal, narrow: Literal }

// The walk-ins take turns with the five giraffes' prints.
pub fn print_for(job: Job) -> Print {
  match job {
    :present(present) => print_of(present)
    :order(order) => print_of(Present.all[(order.number + Int(order.grade)) % Present.all.size])
  }
}

table print_of(present: Present) -> Print {
  :calf    => Print { broad: "#d9304a", narrow: "#178a7a" }
  :sleepy  => Print { broad: "#3d4fb5", narrow: "#f078a0" }
  :curious => Print { broad: "#8a3fb0", narrow: "#35b0c8" }
  :tall    => Print { broad: "#1287c8", narrow: "#e5383b" }
  :grand   => Print { broad: "#d42a86", narrow: "#1fa7c4" }
}

// The stripes run diagonally across the whole sheet, and repeat every two squares.
pub fn paint_print(pen: Pen, tile: Tile, print: Print, square: Square) {
  brush.wash(pen, cream)
  phase = F64((square.column + square.row) % 2)
  for start in [-phase, 2.0 - phase] {
    paint_stripe(pen, print.broad, start, start + 0.8)
    paint_stripe(pen, print.broad, start + 0.92, start + 1.04)
    paint_stripe(pen, print.narrow, start + 1.28, start + 1.52)
    paint_stripe(pen, print.broad, start + 1.76, start + 1.88)
  }

  // The print shows only faintly through the back.
  if not tile.shows_front { brush.wash(pen, "rgb(255 248 236 / 0.6)") }
  brush.shade(pen, tile)
}

// Fills the part of the square in which x + y is between the two sums.
fn paint_stripe(pen: Pen, color: Str, from_sum: F64, to_sum: F64) {
  (low, high) = (max(from_sum, 0.0), min(to_sum, 2.0))
  if low >= high { return }
  upper =
    [low, 1.0.clamp(low, high), high].map(sum => Spot { x: min(sum, 1.0), y: max(sum - 1.0, 0.0) })
  lower = upper.reversed().map(spot => Spot { x: spot.y, y: spot.x })
  brush.polygon(pen, color, upper + lower)
}
