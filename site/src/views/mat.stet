// The small canvas, which shows the sheet laid flat.
import browser
import ../paint/brush
import ../paint/flat_sheet
import ../rules/tools { Preview }
import ../scene/vector { Spot }
import ../state/game

var size = Spot { x: 0.0, y: 0.0 }

fn watch_size(canvas: HTMLCanvasElement) {
  ResizeObserver(_ => @size = brush.size_of(canvas)).observe(canvas)
}

pub view Mat() {
  task paint {
    restart on @size, game.look

    await next_draw()
    pen = brush.fresh_pen(document.element("canvas#mat"), @size) else return
    flat_sheet.paint(pen, @size, game.look, Preview {})
  }

  <canvas
    id="mat"
    role="img"
    aria-label="The sheet, laid flat"
    on.mount={watch_size(element)}
  ></canvas>
}
