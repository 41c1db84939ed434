// The browser's storage, which keeps the player's `Progress`, and whether any of that was lost.
import storage
import ../rules/attempt { Attempt }
import ../rules/jobs { Job }
import ../rules/moves { Move }
import ../rules/orders { Grade, Order }
import ./progress { Progress }
import ./reading

live saved = storage.slot("progress", Progress {}, from_text: reading.read)

pub var has_lost_work = false

task notice_damage {
  restart on @saved.value.is_damaged

  if @saved.value.is_damaged { report_loss() }
}

pub fn last_opened() -> Job { @saved.value.last_opened() }
pub fn last_order() -> Order { @saved.value.last_order() }
pub fn last_in(grade: Grade) -> Order { @saved.value.last_in(grade) }
pub fn played_on(job: Job) -> List<Move> { @saved.value.work_on(job).played }
pub fn best_stars(job: Job) -> Int { @saved.value.work_on(job).best_stars }

pub fn walk_in_stars() -> Int {
  Grade.all.flat_map(grade => grade.orders()).sum(order => best_stars(:order(order)))
}

pub fn visit(job: Job) { write(it => it.open(job)) }
pub fn save(attempt: Attempt) { write(it => it.record(attempt)) }

// A write replaces any damaged text with what was read from it, so the save is whole again. The
// loss is still reported, since this tab may not have read that text until now.
fn write(change: pure fn(edit Progress)) {
  was_damaged = @saved.change(it => {
    change(edit it)
    replace(edit it.is_damaged, false)
  })

  if was_damaged { report_loss() }
}

pub fn report_loss() { @has_lost_work = true }
pub fn dismiss_loss() { @has_lost_work = false }
