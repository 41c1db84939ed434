// The shop's counter, with the toy on it and the shopkeeper's advice below.
import icons { Icon }
import ../state/game
import ../state/words
import ./answers
import ./counts { Counts }
import ./finale { Finale }
import ./stage { Stage }

pub view Counter() {
  live _answers = answers.brought_into_sight()

  // Mark whatever is drawn over the stage `data-covers-stage`, or a lit face may end up behind it.
  <section class="counter" aria-label="Counter">
    <div class="awning" data-covers-stage></div>
    <div class="window"><Stage/></div>
    <Counts/>
    if game.parcel is some(parcel) {
      <Finale parcel={parcel}/>
    } else {
      <button class="corner" data-covers-stage on.click={game.find_bare_wood()}>
        <Icon name={icons.search}/>"Find bare wood"
      </button>
    }
    <div id="advice" class="advice" class.warns={game.notice is :warning(_, _)} role="status">
      <Advice/>
    </div>
  </section>
}

view Advice() {
  match game.notice {
    :quiet if game.parcel is some(parcel) => {
      <p>{words.praise(parcel.stars)}</p>
      if game.job is :present(_) {
        <button class="primary" on.click={game.choose_next_present()}>"Next present"</button>
      }
    }
    :quiet => {
      <p>{words.guidance(game.tool, game.puzzle, game.wrapping)}</p>
      if game.wrapping.is_placed() { <NextTool/> }
    }
    :bare_face(face) => {
      <p>"Wood still shows on the yellow face."</p>
      if game.tool == :place {
        <button on.click={game.use_tool_on(:face(face))}>"Touch it there"</button>
      }
    }
    :hint(move) => {
      <p>{words.for_hint(move, game.wrapping)}</p>
      <button class="primary" on.click={game.follow_hint()}>"Do it"</button>
    }
    :warning(text, _) => {
      <Icon name={icons.triangle_alert}/>
      <p>{text}</p>
    }
  }
}

view NextTool() {
  match game.tool {
    :place => <button class="primary" on.click={game.choose_tool(:cut)}>"Next: cut"</button>
    :cut => <button class="primary" on.click={game.choose_tool(:fold)}>"Next: fold"</button>
    :fold => {}
  }
}
