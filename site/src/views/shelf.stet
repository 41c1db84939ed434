// The row of giraffes to choose from, and then the walk-ins, with the best stars earned at each.
import icons { Icon }
import widgets/tabs
import ../rules/presents { Present }
import ../rules/tally { Star }
import ../state/game
import ../state/saves

type Place = present(Present) | walk_ins

pub view Shelf() {
  <tabs.Tabs
    id="shelf"
    class="shelf"
    aria-label="Presents"
    items={Present.all.map(present => Place.present(present)) + [Place.walk_ins]}
    selected={if game.job is :present(present) { Place.present(present) } else { Place.walk_ins }}
    on.select={go_to(value)}
  >
    view label(place) {
      match place {
        :present(present) => <Label present={present}/>
        :walk_ins => <WalkInsLabel/>
      }
    }
  </tabs.Tabs>
}

fn go_to(place: Place) {
  match place {
    :present(present) => game.choose(:present(present))
    :walk_ins => game.choose_walk_ins()
  }
}

view Label(present: Present) {
  <svg viewBox="0 -6 5 7" aria-hidden="true">
    for i, cube in present.puzzle().toy.cubes key i {
      <rect x={cube.x} y={-cube.y} width="1" height="1"/>
    }
  </svg>
  <span class="name">{present.title}</span>
  <Stars count={saves.best_stars(:present(present))}/>
}

view WalkInsLabel() {
  sum = saves.walk_in_stars()

  <Icon name={icons.concierge_bell}/>
  <span class="name">"Walk-ins"</span>
  <span class="sum" role="img" aria-label={sum.with_noun("star", "stars")}>"★ {sum}"</span>
}

pub view Stars(count: Int) {
  <span class="stars" role="img" aria-label={count.with_noun("star", "stars")}>
    for i in 0..Star.all.size {
      if i < count { "★" } else { "☆" }
    }
  </span>
}
