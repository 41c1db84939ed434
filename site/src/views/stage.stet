// The large canvas, on which the toy is turned about and wrapped.
import browser
import extra/gestures
import ../paint/brush
import ../paint/parcel
import ../rules/picks { Target }
import ../scene/aim
import ../scene/camera { Camera, Focus }
import ../scene/frame { frames_between }
import ../scene/tiles { hits_at, tiles_of }
import ../scene/vector { Spot }
import ../state/game
import ../state/motion
import ./canvas_size

live canvas = canvas_size.watched()
var pointers = gestures.Pointers.new()

live before = motion.swung_from else game.wrapping
live focus = Focus.on(@before).blend(Focus.on(game.wrapping), motion.swing_share)
live lens = Camera(motion.orbit, @focus, @canvas.size)
live frames = frames_between(@before, game.wrapping, motion.swing_share)

// Covered wood is left out once the paper has landed, or it would glint through the seams.
live wood = if motion.swung_from is none { game.look.tally.bare } else { game.wrapping.toy.outside }
live shown = tiles_of(@lens, @wood, @frames, ghosts: game.preview.landings)

fn target_of(event: PointerEvent) -> Target? {
  everything = tiles_of(@lens, game.wrapping.toy.outside, @frames)
  hits = hits_at(everything, Spot { x: event.x, y: event.y })
  aim.target_among(hits, game.wrapping.sheet, game.tool)
}

fn move_pointer(event: PointerEvent) {
  if @pointers.move(event) is some(gesture) {
    motion.follow(gesture)
    game.aim_at(none)
  } else {
    game.aim_at(target_of(event))
  }
}

fn lift_pointer(event: PointerEvent) {
  if @pointers.lift(event) and target_of(event) is some(target) { game.use_tool_on(target) }
}

fn press_key(event: KeyEvent) {
  motion.follow(gestures.key(event, @canvas.size.x / 2.0, @canvas.size.y / 2.0) else return)
  event.prevent_default()
}

pub view Stage() {
  task paint {
    restart on @shown, game.look, game.preview

    await next_draw()
    pen = brush.fresh_pen(document.element("canvas#stage"), @canvas.size) else return
    parcel.paint(pen, @lens, @shown, game.look, game.preview)
  }

  <canvas
    id="stage"
    role="application"
    tabindex="0"
    aria-label="The giraffe and its paper"
    class.aimed={game.has_aim}
    on.mount={@canvas.watch(element)}
    on.pointerdown={if event.button == 0 { @pointers.press(event) }}
    on.pointermove={move_pointer(event)}
    on.pointerup={lift_pointer(event)}
    on.pointercancel={@pointers.cancel(event)}
    on.keydown={press_key(event)}
    on.pointerleave={game.aim_at(none)}
    on.wheel.prevent={motion.follow(gestures.wheel(event, always_zooms: true))}
  ></canvas>
}
