// The small canvas, which shows the sheet laid flat. Every tool works here too.
import browser
import ../paint/brush
import ../paint/flat_sheet
import ../rules/picks { Target }
import ../rules/sheet { Square, Step }
import ../rules/tools { Tool }
import ../scene/aim { Plan }
import ../scene/vector { Spot }
import ../state/game
import ./canvas_size
import ./keys

data Press { pointer: Int, at: Spot }

live canvas = canvas_size.watched()
var press: Press? = none
var cursor: Square? = none  // This shows only while the keyboard is in use.

// A stroke that was begun with another tool, or on another sheet, is dropped.
task drop_stale_press {
  restart on game.tool, game.wrapping

  @press = none
}

fn target_of(event: PointerEvent) -> Target? {
  (sheet, here) = (game.wrapping.sheet, Spot { x: event.x, y: event.y })
  Plan(sheet, @canvas.size).target(sheet, game.tool, @press?.at else here, here)
}

// A second finger calls the stroke off.
fn begin(event: PointerEvent) {
  if event.button != 0 or @press is not none { return abandon() }
  @cursor = none
  @press = Press { pointer: event.id, at: Spot { x: event.x, y: event.y } }
  game.aim_at(target_of(event))
}

fn finish(event: PointerEvent) {
  target = if @press?.pointer == event.id { target_of(event) } else { none }
  abandon()
  game.use_tool_on(target else return)
}

fn abandon() {
  @press = none
  game.aim_at(none)
}

fn press_key(event: KeyEvent) {
  if event.ctrl or event.meta or event.alt { return }
  square = @cursor else game.wrapping.pin
  match event.key {
    "Escape" => abandon()
    "Enter" | " " => game.use_tool_on(:square(square))
    else => {
      step = Step { from: square, side: keys.arrow(event.key) else return }
      if event.shift { game.use(:cut, :joints([step.joint()])) } else { move_cursor(step) }
    }
  }

  event.prevent_default()
}

fn move_cursor(step: Step) {
  square = if game.wrapping.sheet.squares.has(step.to()) { step.to() } else { step.from }
  @cursor = square
  game.aim_at(:square(square))
}

pub view Mat() {
  task paint {
    restart on @canvas.size, @cursor, game.look, game.preview

    await next_draw()
    pen = brush.fresh_pen(document.element("canvas#mat"), @canvas.size) else return
    flat_sheet.paint(pen, @canvas.size, game.look, game.preview, @cursor)
  }

  <canvas
    id="mat"
    role="application"
    tabindex="0"
    aria-label="The sheet, laid flat"
    class.aimed={game.has_aim}
    class.cutting={game.tool == :cut}
    on.mount={@canvas.watch(element)}
    on.pointerdown={begin(event)}
    on.pointermove={game.aim_at(target_of(event))}
    on.pointerup={finish(event)}
    on.pointercancel={abandon()}
    on.keydown={press_key(event)}
    on.blur={@cursor = none}
    on.pointerleave={game.aim_at(none)}
  ></canvas>
}
