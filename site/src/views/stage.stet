// The large canvas, on which the toy can be turned about.
import browser
import extra/gestures
import ../paint/brush
import ../rules/tools { Preview }
import ../paint/parcel
import ../scene/camera { Camera, Focus, Orbit }
import ../scene/frame { frames_between }
import ../scene/tiles { tiles_of }
import ../scene/vector { Spot }
import ../state/game

var size = Spot { x: 0.0, y: 0.0 }
var pointers = gestures.Pointers.new()
var orbit = Orbit {}

live lens = Camera(@orbit, Focus.on(game.wrapping), @size)
live shown = tiles_of(@lens, game.wrapping.toy, frames_between(game.wrapping, game.wrapping, 1.0))

fn watch_size(canvas: HTMLCanvasElement) {
  ResizeObserver(_ => @size = brush.size_of(canvas)).observe(canvas)
}

pub view Stage() {
  task paint {
    restart on @shown

    await next_draw()
    canvas = document.element("canvas#stage")
    pen = brush.fresh_pen(canvas, @size) else return
    parcel.paint(pen, @lens, @shown, game.look, Preview {})
  }

  <canvas
    id="stage"
    role="img"
    aria-label="The giraffe and its paper"
    on.mount={watch_size(element)}
    on.pointerdown={@pointers.press(event)}
    on.pointermove={
      if @pointers.move(event) is some(motion) {
        @orbit = @orbit.dragged(motion.dx, motion.dy, growth: motion.scale)
      }
    }
    on.pointerup={@pointers.lift(event)}
    on.pointercancel={@pointers.cancel(event)}
  ></canvas>
}
