// The shop's counter, with the toy on it and the shopkeeper's advice below.
import icons { Icon }
import ../state/game
import ../state/words
import ./counts { Counts }
import ./stage { Stage }

pub view Counter() {
  <section class="counter" aria-label="Counter">
    <div class="window"><Stage/></div>
    <Counts/>
    <div class="advice" class.refused={game.notice is :refused(_, _)} role="status"><Advice/></div>
  </section>
}

view Advice() {
  match game.notice {
    :quiet => <p>{words.guidance(game.tool, game.puzzle, game.wrapping)}</p>
    :refused(reason, _) => {
      <Icon name={icons.triangle_alert}/>
      <p>{reason}</p>
    }
  }
}
