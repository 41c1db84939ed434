// Brings an answer from Hint or "Find bare wood" into sight. The page scrolls to it, and if it
// names a face, the stage turns and zooms until that's in the clear.
import browser
import ../paint/brush
import ../rules/toy { Face }
import ../scene/camera { Focus }
import ../scene/viewpoint { Area, Picture }
import ../state/game
import ../state/motion

pub helper brought_into_sight() {
  task show_answer {
    run while game.answers_given > 0
    restart on game.answers_given

    // The answer's words can change the layout, so they have to be drawn first.
    await next_draw()
    match game.named_face {
      some(face) => turn_to(face, scroll_and_measure())
      none => scroll_now_to(document.element("div#advice"))
    }
  }
}

// How much of the stage can be seen depends on the scroll, so it's only ever measured here, after.
fn scroll_and_measure() -> Picture {
  // The advice is scrolled to last, so that it wins if there's no room for the picture too.
  canvas = document.element("canvas#stage")
  scroll_now_to(canvas)
  scroll_now_to(document.element("div#advice"))

  corner = canvas.get_bounding_client_rect()
  covered = document.query_selector_all("[data-covers-stage]").map(element => {
    box = element.get_bounding_client_rect()
    (left, top) = (box.x - corner.x, box.y - corner.y)
    Area { left, top, right: left + box.width, bottom: top + box.height }
  })

  // In a short window, the picture's top may have been scrolled off to make room for the advice.
  scrolled_off = Area { left: 0.0, top: 0.0, right: corner.width, bottom: -corner.y }
  Picture { size: brush.size_of(canvas), hidden: covered + [scrolled_off] }
}

// This scrolls at once, so that the page can be measured next. Window.scroll_into_view acts later.
fn scroll_now_to(element: Element) {
  element.scroll_into_view(block: :nearest, behavior: :instant)
}

fn turn_to(face: Face, picture: Picture) {
  angle = viewpoint.showing(game.wrapping.toy, face, motion.orbit)
  motion.stop_spinning()
  motion.glide_to(viewpoint.fitting(picture, Focus.on(game.wrapping), face, angle))
}
