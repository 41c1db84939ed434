// What the browser remembers between visits.
import json { Json }
import storage
import ../rules/moves { Move }
import ../rules/presents { Present }

data Work { played: List<Move> = [], best_stars: Int = 0 }
data Progress { current: Present = :calf, work: Map<Text, Work> = Map() }
Work is Json
Progress is Json

live saved = storage.slot("progress", Progress {})

pub fn last_opened() -> Present { @saved.value.current }
pub fn played_on(present: Present) -> List<Move> { work_on(present).played }
pub fn best_stars(present: Present) -> Int { work_on(present).best_stars }

fn work_on(present: Present) -> Work { @saved.value.work.get(present.name) else Work {} }

pub fn save(present: Present, played: [Move], stars: Int) {
  @saved.change(it => {
    it.current = present
    edit work = it.work.get_or_insert(present.name, Work {})
    work.played = played
    work.best_stars = max(work.best_stars, stars)
  })
}
