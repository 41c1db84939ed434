// Finds what the pointer is aimed at, on the flat sheet or on the toy.
import ../rules/picks { Target }
import ../rules/sheet { Joint, Sheet, Square }
import ../rules/tools { Tool }
import ./tiles { Hit, Tile }
import ./vector { Spot }

// Where the flat sheet lies on the cutting mat. `scale` is a square's width in pixels.
pub data Plan { corner: Spot, scale: F64 }

pub fn Plan.new(sheet: Sheet, size: Spot) -> Plan {
  (columns, rows) = (F64(sheet.columns()), F64(sheet.rows()))
  scale = min(size.x / (columns + 0.8), size.y / (rows + 0.8))
  Plan {
    corner: Spot { x: (size.x - columns * scale) / 2.0, y: (size.y - rows * scale) / 2.0 },
    scale,
  }
}

pub fn Plan.tile(self, square: Square) -> Tile {
  Tile {
    subject: :paper(square),
    center: Spot {
      x: @corner.x + (F64(square.column) + 0.5) * @scale,
      y: @corner.y + (F64(square.row) + 0.5) * @scale,
    },
    across: Spot { x: @scale, y: 0.0 },
    down: Spot { x: 0.0, y: @scale },
  }
}

// The target of a pointer that was pressed at one pixel of the mat, and is now at another.
pub fn Plan.target(self, sheet: Sheet, tool: Tool, pressed_at: Spot, now_at: Spot) -> Target? {
  (from, to) = (@in_squares(pressed_at), @in_squares(now_at))
  if tool == :cut {
    return if from.distance_to(to) < 0.6 {
      nearest_joint(sheet, from)
    } else {
      joints_along(sheet, from, to)
    }
  }

  square = square_at(to)
  if sheet.squares.has(square) and square == square_at(from) { :square(square) } else { none }
}

fn Plan.in_squares(self, pixel: Spot) -> Spot {
  Spot { x: (pixel.x - @corner.x) / @scale, y: (pixel.y - @corner.y) / @scale }
}

// Placing looks through the paper at any wood behind it. The other tools take whatever is nearest.
pub fn target_among(hits: [Hit], sheet: Sheet, tool: Tool) -> Target? {
  hit = hits.first_where(hit => tool == :place and hit.subject is :wood(_)) else try hits.first()
  match hit.subject {
    :paper(square) if tool == :cut => nearest_joint(sheet, Spot {
      x: F64(square.column) + hit.within.x,
      y: F64(square.row) + hit.within.y,
    })
    :paper(square) => :square(square)
    :wood(face) => :face(face)
    :ghost => none
  }
}

fn square_at(spot: Spot) -> Square {
  Square { column: spot.x.floor().to_int_clamped(), row: spot.y.floor().to_int_clamped() }
}

fn middle_of(joint: Joint) -> Spot {
  Joint { first, second } = joint
  Spot { x: F64(first.column + second.column + 1) / 2.0, y: F64(first.row + second.row + 1) / 2.0 }
}

fn nearest_joint(sheet: Sheet, spot: Spot) -> Target? {
  close = sheet.joints().filter(joint => {
    middle = middle_of(joint)
    (middle.x - spot.x).abs() + (middle.y - spot.y).abs() < 0.5
  })

  :joints([try close.first()])
}

// A stroke keeps to the grid line on which it began, and takes each joint that it runs along.
fn joints_along(sheet: Sheet, from: Spot, to: Spot) -> Target? {
  is_level = (to.x - from.x).abs() > (to.y - from.y).abs()
  passed = sheet.joints().filter(joint => {
    Spot { x, y } = middle_of(joint)
    if is_level {
      y == from.y.round() and min(from.x, to.x) - 0.25 <= x <= max(from.x, to.x) + 0.25
    } else {
      x == from.x.round() and min(from.y, to.y) - 0.25 <= y <= max(from.y, to.y) + 0.25
    }
  })

  if passed.is_empty() { none } else { :joints(passed) }
}
