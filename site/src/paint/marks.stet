// Paints what's on top of the paper and the wood: slits, pencil marks, the pin and highlights.
import browser
import ../rules/sheet { Side, Square, Step }
import ../rules/tools { Preview }
import ../rules/toy { Face }
import ../scene/vector { Spot }
import ./brush { Pen, box, dot }
import ./look { Look }

const ink = "#12302c"
const highlight = "#ffd21f"

pub fn mark_face(pen: Pen, look: Look, preview: Preview, face: Face) {
  if preview.face == face { light_face(pen) }
  if look.penciled_touch?.face == face { paint_target(pen) }
}

// The wood is yellow already, so a face takes a stronger light than a square does.
pub fn light_face(pen: Pen) {
  brush.wash(pen, "rgb(255 240 60 / 0.8)")
  brush.border(pen, ink, 0.05)
}

pub fn mark_square(pen: Pen, look: Look, preview: Preview, square: Square) {
  if preview.squares.has(square) { light_up(pen) }
  for side in Side.all { mark_edge(pen, look, preview, Step { from: square, side }) }
  if look.layers[square] > 1 { paint_doubled(pen) }
  if look.penciled_touch?.square == square { paint_target(pen) }
  if look.wrapping.pin == square { paint_pin(pen) }
}

fn light_up(pen: Pen) {
  brush.wash(pen, "rgb(255 214 51 / 0.5)")
  brush.border(pen, highlight, 0.035)
}

// Each square paints its own half of a joint's mark, with that edge turned to lie along y = 0.5.
fn mark_edge(pen: Pen, look: Look, preview: Preview, step: Step) {
  (sheet, joint, side) = (look.wrapping.sheet, step.joint(), step.side)
  pen.save()
  pen.transform(side.rows, -side.columns, side.columns, side.rows, 0.5, 0.5)
  if not sheet.squares.has(step.to()) { band(pen, "rgb(60 30 40 / 0.4)", 0.02) }
  if preview.snips.has(joint) { band(pen, highlight, 0.14) }
  if sheet.cuts.has(joint) {
    band(pen, "white", 0.09)
    band(pen, ink, 0.06)
  } else if preview.tears.has(joint) {
    paint_tear(pen)
  } else if look.penciled_slits.has(joint) {
    band(pen, "white", 0.08)
    for x in [-0.44, -0.19, 0.06, 0.31] { box(pen, ink, x, 0.465, 0.13, 0.035) }
  }

  pen.restore()
}

fn band(pen: Pen, color: Str, width: F64) { box(pen, color, -0.5, 0.5 - width, 1.0, width) }

fn paint_tear(pen: Pen) {
  band(pen, ink, 0.17)
  teeth =
    List.filled_by(9, i => Spot { x: F64(i) / 8.0 - 0.5, y: if i % 2 == 0 { 0.5 } else { 0.35 } })
  brush.polygon(pen, "#ff8a1f", teeth)
}

fn paint_target(pen: Pen) {
  brush.ring(pen, "white", 0.32, 0.17)
  brush.ring(pen, "#1463d8", 0.32, 0.085)
}

pub fn paint_cursor(pen: Pen) {
  brush.ring(pen, "white", 0.36, 0.12)
  brush.ring(pen, ink, 0.36, 0.06)
}

fn paint_pin(pen: Pen) {
  dot(pen, ink, 0.5, 0.5, 0.19)
  dot(pen, "#f5b81e", 0.5, 0.5, 0.155)
  dot(pen, "#fff3c4", 0.455, 0.455, 0.05)
}

// Two overlapping squares stand for doubled paper, since they read the same at any turn.
fn paint_doubled(pen: Pen) {
  dot(pen, ink, 0.5, 0.5, 0.28)
  box(pen, "white", 0.35, 0.35, 0.2, 0.2)
  box(pen, ink, 0.42, 0.42, 0.2, 0.2)
  box(pen, "white", 0.45, 0.45, 0.2, 0.2)
}
