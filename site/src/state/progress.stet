// What the browser remembers between visits.
import json { Json }
import storage
import ../rules/attempt { Attempt, earned_by }
import ../rules/moves { Move }
import ../rules/presents { Present }
import ../rules/tally { hides_all_wood }

data Work { played: List<Move> = [], best_stars: Int = 0 }
data Progress { current: Present = :calf, work: Map<Text, Work> = Map() }
Work is Json
Progress is Json

live saved = storage.slot("progress", Progress {})

pub fn last_opened() -> Present { @saved.value.current }
pub fn played_on(present: Present) -> List<Move> { @saved.value.work_on(present).played }
pub fn best_stars(present: Present) -> Int { @saved.value.work_on(present).best_stars }

pub fn save(attempt: Attempt) { @saved.change(it => it.record(attempt)) }

fn Progress.work_on(self, present: Present) -> Work { @work.get(present.name) else Work {} }

fn Progress.record(edit self, attempt: Attempt) {
  spec best = old @work_on(attempt.present).best_stars
  claim @work_on(attempt.present).best_stars == max(best, earned_by(attempt).size)
  claim @current == attempt.present and @work_on(attempt.present).played == attempt.played
  claim every other: Present {
    other == attempt.present or @work_on(other) == (old self).work_on(other)
  }

  // No star is ever lost, and none is gained while any of that present's wood shows.
  claim is_fairly_kept(old self, self, attempt)

  @current = attempt.present
  edit work = @work.get_or_insert(attempt.present.name, Work {})
  work.played = attempt.played
  work.best_stars = max(work.best_stars, attempt.stars().size)
}

spec fn is_fairly_kept(before: Progress, after: Progress, attempt: Attempt) -> Bool {
  every present: Present {
    (had, has) = (before.work_on(present).best_stars, after.work_on(present).best_stars)
    has >= had
      and (has <= max(had, 0) or (present == attempt.present and hides_all_wood(attempt.wrapping)))
  }
}
