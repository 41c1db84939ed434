// The shop's counter, with the toy on it and the shopkeeper's advice below.
import browser
import icons { Icon }
import ../state/game
import ../state/words
import ./counts { Counts }
import ./finale { Finale }
import ./stage { Stage }

// This scrolls at once, so that the page can be measured next. Window.scroll_into_view acts later.
fn scroll_now_to(element: Element) {
  element.scroll_into_view(block: :nearest, behavior: :instant)
}

pub view Counter() {
  // The advice is scrolled to last, so that it wins if there's no room for the picture too.
  task show_answer {
    run while game.times_asked > 0
    restart on game.times_asked

    await next_draw()
    if game.named_face is not none { scroll_now_to(document.element("canvas#stage")) }
    scroll_now_to(document.element("div#advice"))
    if game.named_face is some(face) { stage.turn_to(face) }
  }

  <section class="counter" aria-label="Counter">
    <div class="awning"></div>
    <div class="window"><Stage/></div>
    <Counts/>
    if game.parcel is some(parcel) {
      <Finale parcel={parcel}/>
    } else {
      <button class="corner" on.click={game.find_bare_wood()}>
        <Icon name={icons.search}/>"Find bare wood"
      </button>
    }
    <div id="advice" class="advice" class.refused={game.notice is :refused(_, _)} role="status">
      <Advice/>
    </div>
  </section>
}

view Advice() {
  match game.notice {
    :quiet if game.parcel is some(parcel) => {
      <p>{words.praise(parcel.stars)}</p>
      if game.job is :present(_) {
        <button class="primary" on.click={game.choose_next_present()}>"Next present"</button>
      }
    }
    :quiet => {
      <p>{words.guidance(game.tool, game.puzzle, game.wrapping)}</p>
      if game.wrapping.is_placed() { <NextTool/> }
    }
    :bare_face(face) => {
      <p>"Wood still shows on the yellow face."</p>
      if game.tool == :place {
        <button on.click={game.use_tool_on(:face(face))}>"Touch it there"</button>
      }
    }
    :hint(move) => {
      <p>{words.for_hint(move, game.wrapping)}</p>
      <button class="primary" on.click={game.follow_hint()}>"Do it"</button>
    }
    :refused(reason, _) => {
      <Icon name={icons.triangle_alert}/>
      <p>{reason}</p>
    }
  }
}

view NextTool() {
  match game.tool {
    :place => <button class="primary" on.click={game.choose_tool(:cut)}>"Next: cut"</button>
    :cut => <button class="primary" on.click={game.choose_tool(:fold)}>"Next: fold"</button>
    :fold => {}
  }
}
