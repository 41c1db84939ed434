// The row of giraffes to choose from, with the best stars that each has earned.
import widgets/tabs
import ../rules/jobs { Job }
import ../rules/presents { Present }
import ../rules/tally { Star }
import ../state/game
import ../state/progress

pub view Shelf() {
  <tabs.Tabs
    id="shelf"
    class="shelf"
    aria-label="Presents"
    items={Present.all.map(present => Job.present(present))}
    selected={game.job}
    on.select={game.choose(value)}
  >
    view label(job) {
      if job is :present(present) { <Label present={present}/> }
    }
  </tabs.Tabs>
}

view Label(present: Present) {
  best = progress.best_stars(:present(present))

  <svg viewBox="0 -6 5 7" aria-hidden="true">
    for i, cube in present.puzzle().toy.cubes key i {
      <rect x={cube.x} y={-cube.y} width="1" height="1"/>
    }
  </svg>
  <span class="name">{present.title}</span>
  <span class="stars" role="img" aria-label={best.with_noun("star", "stars")}>
    for i in 0..Star.all.size {
      if i < best { "★" } else { "☆" }
    }
  </span>
}
