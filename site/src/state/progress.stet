// What's remembered between visits, and the rules for recording a game in it. saves.stet stores
// this, and reading.stet reads it back.
import json { Json }
import ../rules/attempt { Attempt, earned_by }
import ../rules/jobs { Job }
import ../rules/moves { Move }
import ../rules/orders { Grade, Order }
import ../rules/presents { Present }
import ../rules/tally { hides_all_wood }

// Only this many orders keep their moves.
const orders_kept = 10

// This is README.md's number, and only the claims use it. It's meant to stand apart from
// `orders_kept`, so that a slip in either fails the proof.
pub const promised_orders = 10

pub data Work { played: List<Move> = [], best_stars: Int = 0 }

// A page from before there were walk-ins can still read this, and keeps all of `work` as it saves.
pub data Progress {
  current: Present = :calf,
  work: Map<Text, Work> = Map(),
  is_on_walk_ins: Bool = false,
  opened: List<Order> = [],   // This has each grade's last opened order, and the latest is last.
  changed: List<Order> = [],  // These orders keep their moves, and the latest to change is last.
  // Some of the text couldn't be read. This is only ever saved as false, but it can't be skipped:
  // a slot writes only if the JSON has changed, and so would leave the damaged text in place.
  is_damaged: Bool = false,
}

Work is Json

Progress is Json

// The name under which a job's work is saved.
pub fn key_of(job: Job) -> Text {
  match job {
    :present(present) => present.name
    :order(order) => "{order.grade.name}-{order.number}"
  }
}

pub fn Progress.work_on(self, job: Job) -> Work { @work.get(key_of(job)) else Work {} }

pub fn Progress.last_opened(self) -> Job {
  if @is_on_walk_ins { :order(@last_order()) } else { :present(@current) }
}

pub fn Progress.last_order(self) -> Order { @opened.last() else Order { grade: :easy, number: 1 } }

pub fn Progress.last_in(self, grade: Grade) -> Order {
  @opened.last_where(order => order.grade == grade) else Order { grade, number: 1 }
}

pub fn Progress.open(edit self, job: Job) {
  claim @last_opened() == job
  claim every grade: Grade {
    @last_in(grade)
      == if job is :order(order) and order.grade == grade {
        order
      } else {
        (old self).last_in(grade)
      }
  }

  claim if job is :present(_) { @last_order() == (old self).last_order() }

  // Looking costs no moves or stars, and brings no order nearer to losing its moves.
  claim identical(@work, old @work) and @changed == old @changed

  @is_on_walk_ins = job is :order(_)
  match job {
    :present(present) => @current = present
    :order(order) => @opened = @opened.filter(other => other.grade != order.grade) + [order]
  }
}

pub fn Progress.record(edit self, attempt: Attempt) {
  spec had = old @work_on(attempt.job)
  claim @work_on(attempt.job).best_stars == max(had.best_stars, earned_by(attempt).size)
  claim @last_opened() == attempt.job and @work_on(attempt.job).played == attempt.played
  claim every other: Job { other == attempt.job or is_left_alone(old self, self, other) }

  claim @changed
    == if attempt.job is :order(order) and attempt.played != had.played {
      with_latest(old @changed, order)
    } else {
      old @changed
    }

  claim if keeps_only_changed(old self) { keeps_only_changed(self) }

  // No star is ever lost, and none is gained while any of that present's wood shows.
  claim is_fairly_kept(old self, self, attempt)

  @open(attempt.job)
  if attempt.job is :order(order) and attempt.played != @work_on(attempt.job).played {
    @note_change(order)
  }

  edit work = @work.get_or_insert(key_of(attempt.job), Work {})
  work.played = attempt.played
  work.best_stars = max(work.best_stars, attempt.stars().size)
}

pub fn Progress.note_change(edit self, order: Order) {
  claim @changed == with_latest(old @changed, order)
  claim identical(self, Progress { ..old self, work: @work, changed: @changed })
  claim every job: Job { is_left_alone(old self, self, job) }

  before = copy @changed
  others = before.filter(other => other != order)
  @changed = others[max(others.size - (orders_kept - 1), 0)..] + [order]
  spec latest = @changed
  for at, other in before {
    invariant identical(self, Progress { ..old self, work: @work, changed: latest })
    invariant every job: Job {
      had = (old self).work_on(job)
      is_out = job is :order(gone) and before[..at].has(gone) and not latest.has(gone)
      @work_on(job) == if is_out { Work { ..had, played: [] } } else { had }
    }

    if not @changed.has(other) and edit @work.get(key_of(:order(other))) is some(work) {
      work.played = []
    }
  }
}

// The last ten different orders to change, once this one has.
spec fn with_latest(changed: [Order], order: Order) -> [Order] {
  all = changed.filter(other => other != order) + [order]
  all[max(all.size - promised_orders, 0)..]
}

// A job's stars are as they were. So are its moves, unless it's an order that was pushed out.
spec fn is_left_alone(before: Progress, after: Progress, job: Job) -> Bool {
  (had, has) = (before.work_on(job), after.work_on(job))
  is_pushed_out =
    job is :order(order) and before.changed.has(order) and not after.changed.has(order)
  has.best_stars == had.best_stars
    and if is_pushed_out { has.played.is_empty() } else { has.played == had.played }
}

pub spec fn keeps_only_changed(progress: Progress) -> Bool {
  progress.changed.size <= promised_orders and every order: Order {
    progress.changed.has(order) or progress.work_on(:order(order)).played.is_empty()
  }
}

spec fn is_fairly_kept(before: Progress, after: Progress, attempt: Attempt) -> Bool {
  every job: Job {
    (had, has) = (before.work_on(job).best_stars, after.work_on(job).best_stars)
    has >= had and (has <= max(had, 0) or (job == attempt.job and hides_all_wood(attempt.wrapping)))
  }
}
