// The running totals.
import ../state/game

pub view Counts() {
  tally = game.look.tally
  sheet = game.wrapping.sheet

  <dl class="counts" data-covers-stage>
    <div>
      <dt>"Bare faces"</dt>
      <dd>"{tally.bare.size}" <small>" of {game.wrapping.toy.outside.size}"</small></dd>
    </div>
    <div><dt>"Doubled faces"</dt> <dd>"{tally.doubled.size}"</dd></div>
    <div><dt>"Loose squares"</dt> <dd>"{tally.loose_squares}"</dd></div>
    <div>
      <dt>"Slits, par {game.puzzle.par()}"</dt>
      <dd>"{sheet.slit_count()}" <small>" of {sheet.slit_limit}"</small></dd>
    </div>
  </dl>
}
