// What the browser remembers between visits.
import json { Json }
import storage
import ../rules/attempt { Attempt, earned_by }
import ../rules/jobs { Job }
import ../rules/moves { Move }
import ../rules/orders { Grade, Order }
import ../rules/presents { Present }
import ../rules/tally { hides_all_wood }
import ./salvage { Parts }

// Only this many orders keep their moves.
const orders_kept = 10

data Work { played: List<Move> = [], best_stars: Int = 0 }

// A page from before there were walk-ins can still read this, and keeps all of `work` as it saves.
data Progress {
  current: Present = :calf,
  work: Map<Text, Work> = Map(),
  is_on_walk_ins: Bool = false,
  opened: List<Order> = [],   // This has each grade's last opened order, and the latest is last.
  changed: List<Order> = [],  // These orders keep their moves, and the latest to change is last.
  // Some of the text couldn't be read. This is only ever saved as false, but it can't be skipped:
  // a slot writes only if the JSON has changed, and so would leave the damaged text in place.
  is_damaged: Bool = false,
}

Work is Json

Progress is Json

live saved = storage.slot("progress", Progress {}, from_text: read)

pub var has_lost_work = false

task notice_damage {
  restart on @saved.value.is_damaged

  if @saved.value.is_damaged { report_loss() }
}

pub fn last_opened() -> Job { @saved.value.last_opened() }
pub fn last_order() -> Order { @saved.value.last_order() }
pub fn last_in(grade: Grade) -> Order { @saved.value.last_in(grade) }
pub fn played_on(job: Job) -> List<Move> { @saved.value.work_on(job).played }
pub fn best_stars(job: Job) -> Int { @saved.value.work_on(job).best_stars }

pub fn walk_in_stars() -> Int {
  Grade.all.flat_map(grade => grade.orders()).sum(order => best_stars(:order(order)))
}

// A write mends any damage, which may be news if this tab hadn't yet read the damaged text.
pub fn visit(job: Job) {
  was_damaged = @saved.change(it => {
    it.open(job)
    replace(edit it.is_damaged, false)
  })

  if was_damaged { report_loss() }
}

pub fn save(attempt: Attempt) {
  was_damaged = @saved.change(it => {
    it.record(attempt)
    replace(edit it.is_damaged, false)
  })

  if was_damaged { report_loss() }
}

pub fn report_loss() { @has_lost_work = true }
pub fn dismiss_loss() { @has_lost_work = false }

fn key_of(job: Job) -> Text {
  match job {
    :present(present) => present.name
    :order(order) => "{order.grade.name}-{order.number}"
  }
}

fn job_at(key: Str) -> Job? {
  claim every job: Job { (result == job) == (key_of(job) == key) }

  (name, number) = key.cut('-')
  found: Job = match number {
    some(digits) =>
      :order(Order { grade: try Grade.from_name(name), number: try orders.parse_number(digits) })
    none => :present(try Present.from_name(name))
  }

  if key_of(found) == key { found } else { none }
}

// A lenient reading would take a garbled name for a field that's missing, and say nothing.
fn read(text: Str) -> Progress? {
  mended(json.decode_strict<Progress>(text) catch _ { salvaged(text) })
}

// Keeps each part of a damaged save that can be read.
fn salvaged(text: Str) -> Progress {
  Parts { fields, games } = salvage.parts_of(text)
  var work = Map<Text, Work>()
  for key, game in games {
    work[key] = Work {
      played: salvage.read<List<Move>>(game, "played") else [],
      best_stars: salvage.read<Int>(game, "best_stars") else 0,
    }
  }

  Progress {
    current: salvage.read<Present>(fields, "current") else :calf,
    work,
    is_on_walk_ins: salvage.read<Bool>(fields, "is_on_walk_ins") else false,
    opened: salvage.read<List<Order>>(fields, "opened") else [],
    changed: salvage.read<List<Order>>(fields, "changed") else [],
    is_damaged: true,
  }
}

// Drops whatever was read that play couldn't have saved.
fn mended(found: Progress) -> Progress {
  claim keeps_only_changed(result)
  claim every job: Job { is_mended(found.work_on(job), result.work_on(job), job) }

  // Nothing is lost in silence.
  claim result.is_damaged or (not found.is_damaged and result.work == found.work)

  var progress = Progress { ..found, work: Map(), changed: [] }, unlisted = List<Order>()
  for key, work in found.work {
    invariant every job: Job {
      if _rest.has(key_of(job)) {
        progress.work_on(job) == Work {}
      } else {
        is_mended(found.work_on(job), progress.work_on(job), job)
      }
    }

    invariant every order: Order {
      progress.work_on(:order(order)).played.is_empty()
        or unlisted.has(order)
        or found.changed.has(order)
    }

    job = job_at(key) else continue
    best_stars = if 0 <= work.best_stars <= 3 { work.best_stars } else { 0 }
    progress.work[key] = Work { ..work, best_stars }
    if job is :order(order) and not work.played.is_empty() and not found.changed.has(order) {
      unlisted.push(order)
    }
  }

  // An order with moves that's missing from the list counts as the oldest.
  changed = unlisted + found.changed
  for at, order in changed {
    invariant progress.changed.size <= 10
    invariant every other: Order {
      progress.work_on(:order(other)).played.is_empty()
        or progress.changed.has(other)
        or changed[at..].has(other)
    }

    progress.note_change(order)
  }

  progress.is_damaged = found.is_damaged or progress.work != found.work
  progress
}

// Stars from 0 to 3 are kept, and so are moves, unless they're of an order beyond the ten.
spec fn is_mended(had: Work, has: Work, job: Job) -> Bool {
  has.best_stars == (if 0 <= had.best_stars <= 3 { had.best_stars } else { 0 })
    and (has.played == had.played or (job is :order(_) and has.played.is_empty()))
}

fn Progress.work_on(self, job: Job) -> Work { @work.get(key_of(job)) else Work {} }

fn Progress.last_opened(self) -> Job {
  if @is_on_walk_ins { :order(@last_order()) } else { :present(@current) }
}

fn Progress.last_order(self) -> Order { @opened.last() else Order { grade: :easy, number: 1 } }

fn Progress.last_in(self, grade: Grade) -> Order {
  @opened.last_where(order => order.grade == grade) else Order { grade, number: 1 }
}

fn Progress.open(edit self, job: Job) {
  claim @last_opened() == job
  claim every grade: Grade {
    @last_in(grade)
      == if job is :order(order) and order.grade == grade {
        order
      } else {
        (old self).last_in(grade)
      }
  }

  claim if job is :present(_) { @last_order() == (old self).last_order() }

  // Looking costs no moves or stars, and brings no order nearer to losing its moves.
  claim identical(@work, old @work) and @changed == old @changed

  @is_on_walk_ins = job is :order(_)
  match job {
    :present(present) => @current = present
    :order(order) => @opened = @opened.filter(other => other.grade != order.grade) + [order]
  }
}

fn Progress.record(edit self, attempt: Attempt) {
  spec had = old @work_on(attempt.job)
  claim @work_on(attempt.job).best_stars == max(had.best_stars, earned_by(attempt).size)
  claim @last_opened() == attempt.job and @work_on(attempt.job).played == attempt.played
  claim every other: Job { other == attempt.job or is_left_alone(old self, self, other) }

  claim @changed
    == if attempt.job is :order(order) and attempt.played != had.played {
      with_latest(old @changed, order)
    } else {
      old @changed
    }

  claim if keeps_only_changed(old self) { keeps_only_changed(self) }

  // No star is ever lost, and none is gained while any of that present's wood shows.
  claim is_fairly_kept(old self, self, attempt)

  @open(attempt.job)
  if attempt.job is :order(order) and attempt.played != @work_on(attempt.job).played {
    @note_change(order)
  }

  edit work = @work.get_or_insert(key_of(attempt.job), Work {})
  work.played = attempt.played
  work.best_stars = max(work.best_stars, attempt.stars().size)
}

fn Progress.note_change(edit self, order: Order) {
  claim @changed == with_latest(old @changed, order)
  claim identical(self, Progress { ..old self, work: @work, changed: @changed })
  claim every job: Job { is_left_alone(old self, self, job) }

  before = copy @changed
  others = before.filter(other => other != order)
  @changed = others[max(others.size - (orders_kept - 1), 0)..] + [order]
  spec latest = @changed
  for at, other in before {
    invariant identical(self, Progress { ..old self, work: @work, changed: latest })
    invariant every job: Job {
      had = (old self).work_on(job)
      is_out = job is :order(gone) and before[..at].has(gone) and not latest.has(gone)
      @work_on(job) == if is_out { Work { ..had, played: [] } } else { had }
    }

    if not @changed.has(other) and edit @work.get(key_of(:order(other))) is some(work) {
      work.played = []
    }
  }
}

// The last ten different orders to change, once this one has.
spec fn with_latest(changed: [Order], order: Order) -> [Order] {
  all = changed.filter(other => other != order) + [order]
  all[max(all.size - 10, 0)..]
}

// A job's stars are as they were. So are its moves, unless it's an order that was pushed out.
spec fn is_left_alone(before: Progress, after: Progress, job: Job) -> Bool {
  (had, has) = (before.work_on(job), after.work_on(job))
  is_pushed_out =
    job is :order(order) and before.changed.has(order) and not after.changed.has(order)
  has.best_stars == had.best_stars
    and if is_pushed_out { has.played.is_empty() } else { has.played == had.played }
}

spec fn keeps_only_changed(progress: Progress) -> Bool {
  progress.changed.size <= 10 and every order: Order {
    progress.changed.has(order) or progress.work_on(:order(order)).played.is_empty()
  }
}

spec fn is_fairly_kept(before: Progress, after: Progress, attempt: Attempt) -> Bool {
  every job: Job {
    (had, has) = (before.work_on(job).best_stars, after.work_on(job).best_stars)
    has >= had and (has <= max(had, 0) or (job == attempt.job and hides_all_wood(attempt.wrapping)))
  }
}
