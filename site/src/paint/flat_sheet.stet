// Paints the sheet as a flat map of itself, on a cutting mat.
import ../rules/sheet { Square }
import ../rules/tools { Preview }
import ../scene/aim { Plan }
import ../scene/vector { Spot }
import ./brush { Pen }
import ./look { Look }
import ./marks
import ./paper

pub fn paint(pen: Pen, size: Spot, look: Look, preview: Preview, cursor: Square?) {
  plan = Plan(look.wrapping.sheet, size)
  paint_grid(pen, size, plan)
  for square in look.wrapping.sheet.squares {
    tile = plan.tile(square)
    brush.inside(pen, tile, () => {
      paper.paint_print(pen, tile, look.print, square)
      if look.layers[square] == 0 { brush.wash(pen, "rgb(255 252 245 / 0.72)") }
      brush.border(pen, "rgb(60 30 40 / 0.35)", 0.016)
      marks.mark_square(pen, look, preview, square)
      if cursor == square { marks.paint_cursor(pen) }
    })
  }
}

fn paint_grid(pen: Pen, size: Spot, plan: Plan) {
  rule = "rgb(255 255 255 / 0.12)"
  reach = (max(size.x, size.y) / plan.scale).ceil().to_int() else return
  for i in -reach..=reach {
    brush.box(pen, rule, plan.corner.x + F64(i) * plan.scale - 0.5, 0.0, 1.0, size.y)
    brush.box(pen, rule, 0.0, plan.corner.y + F64(i) * plan.scale - 0.5, size.x, 1.0)
  }
}
