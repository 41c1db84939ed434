// The news that a save was damaged.
import ../state/game

pub view LostWork() {
  <div class="lost-work alert warning" role="alert">
    <p>"Some saved work was lost, because it couldn't be read. The rest has been kept."</p>
    <button class="small" on.click={game.dismiss_loss()}>"Dismiss"</button>
  </div>
}
