// The large canvas, on which the toy is turned about and wrapped.
import browser
import extra/gestures
import ../paint/brush
import ../paint/parcel
import ../rules/picks { Target }
import ../rules/toy { Face }
import ../scene/aim
import ../scene/camera { Camera, Focus }
import ../scene/frame { frames_between }
import ../scene/tiles { hits_at, tiles_of }
import ../scene/vector { Spot }
import ../scene/viewpoint { Area, Picture }
import ../state/game
import ../state/motion

var size = Spot { x: 0.0, y: 0.0 }
var pointers = gestures.Pointers.new()

live before = motion.swung_from else game.wrapping
live focus = Focus.on(@before).blend(Focus.on(game.wrapping), motion.progress)
live lens = Camera(motion.orbit, @focus, @size)
live frames = frames_between(@before, game.wrapping, motion.progress)

// Covered wood is left out once the paper has landed, or it would glint through the seams.
live wood = if motion.swung_from is none { game.look.tally.bare } else { game.wrapping.toy.outside }
live shown = tiles_of(@lens, @wood, @frames, ghosts: game.preview.landings)

fn watch_size(canvas: HTMLCanvasElement) {
  ResizeObserver(_ => @size = brush.size_of(canvas)).observe(canvas)
}

// This measures the page, so that has to be drawn and scrolled first.
pub fn turn_to(face: Face) {
  angle = viewpoint.showing(game.wrapping.toy, face, motion.orbit)
  motion.stop_spinning()
  motion.glide_to(viewpoint.fitting(picture(), Focus.on(game.wrapping), face, angle))
}

fn picture() -> Picture {
  canvas = document.element("canvas#stage")
  corner = canvas.get_bounding_client_rect()
  hidden = document.query_selector_all(".awning, .counts, .corner, .gift-tag").map(element => {
    box = element.get_bounding_client_rect()
    (left, top) = (box.x - corner.x, box.y - corner.y)
    Area { left, top, right: left + box.width, bottom: top + box.height }
  })

  // In a short window, the picture's top may have been scrolled off to make room for the advice.
  scrolled_off = Area { left: 0.0, top: 0.0, right: corner.width, bottom: -corner.y }
  Picture { size: brush.size_of(canvas), hidden: hidden + [scrolled_off] }
}

fn target_of(event: PointerEvent) -> Target? {
  everything = tiles_of(@lens, game.wrapping.toy.outside, @frames)
  hits = hits_at(everything, Spot { x: event.x, y: event.y })
  aim.target_among(hits, game.wrapping.sheet, game.tool)
}

fn move_pointer(event: PointerEvent) {
  if @pointers.move(event) is some(gesture) {
    motion.follow(gesture)
    game.aim_at(none)
  } else {
    game.aim_at(target_of(event))
  }
}

fn lift_pointer(event: PointerEvent) {
  if @pointers.lift(event) and target_of(event) is some(target) { game.use_tool_on(target) }
}

fn press_key(event: KeyEvent) {
  motion.follow(gestures.key(event, @size.x / 2.0, @size.y / 2.0) else return)
  event.prevent_default()
}

pub view Stage() {
  task paint {
    restart on @shown, game.look, game.preview

    await next_draw()
    pen = brush.fresh_pen(document.element("canvas#stage"), @size) else return
    parcel.paint(pen, @lens, @shown, game.look, game.preview)
  }

  <canvas
    id="stage"
    role="application"
    tabindex="0"
    aria-label="The giraffe and its paper"
    class.aimed={game.has_aim}
    on.mount={watch_size(element)}
    on.pointerdown={if event.button == 0 { @pointers.press(event) }}
    on.pointermove={move_pointer(event)}
    on.pointerup={lift_pointer(event)}
    on.pointercancel={@pointers.cancel(event)}
    on.keydown={press_key(event)}
    on.pointerleave={game.aim_at(none)}
    on.wheel.prevent={motion.follow(gestures.wheel(event, always_zooms: true))}
  ></canvas>
}
