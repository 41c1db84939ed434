// Turns a save's text into a `Progress` that play could have made, and marks it if any was lost.
import json
import ../rules/jobs { Job }
import ../rules/orders { Grade, Order }
import ../rules/presents { Present }
import ./progress { Progress, Work, keeps_only_changed, key_of, promised_orders }
import ./salvage { salvaged }

// A lenient reading would take a garbled name for a field that's missing, and say nothing.
pub fn read(text: Str) -> Progress? {
  mended(json.decode_strict<Progress>(text) catch _ { salvaged(text) })
}

// Drops whatever was read that play couldn't have saved.
fn mended(found: Progress) -> Progress {
  claim keeps_only_changed(result)
  claim every job: Job { is_mended(found.work_on(job), result.work_on(job), job) }

  // Nothing is lost in silence.
  claim result.is_damaged or (not found.is_damaged and result.work == found.work)

  var kept = Progress { ..found, work: Map(), changed: [] }, unlisted = List<Order>()
  for key, work in found.work {
    invariant every job: Job {
      if _rest.has(key_of(job)) {
        kept.work_on(job) == Work {}
      } else {
        is_mended(found.work_on(job), kept.work_on(job), job)
      }
    }

    invariant every order: Order {
      kept.work_on(:order(order)).played.is_empty()
        or unlisted.has(order)
        or found.changed.has(order)
    }

    job = job_at(key) else continue
    best_stars = if 0 <= work.best_stars <= 3 { work.best_stars } else { 0 }
    kept.work[key] = Work { ..work, best_stars }
    if job is :order(order) and not work.played.is_empty() and not found.changed.has(order) {
      unlisted.push(order)
    }
  }

  // An order with moves that's missing from the list counts as the oldest.
  changed = unlisted + found.changed
  for at, order in changed {
    invariant kept.changed.size <= promised_orders
    invariant every other: Order {
      kept.work_on(:order(other)).played.is_empty()
        or kept.changed.has(other)
        or changed[at..].has(other)
    }

    kept.note_change(order)
  }

  kept.is_damaged = found.is_damaged or kept.work != found.work
  kept
}

// Stars from 0 to 3 are kept, and so are moves, unless they're of an order beyond the ten.
spec fn is_mended(had: Work, has: Work, job: Job) -> Bool {
  has.best_stars == (if 0 <= had.best_stars <= 3 { had.best_stars } else { 0 })
    and (has.played == had.played or (job is :order(_) and has.played.is_empty()))
}

fn job_at(key: Str) -> Job? {
  claim every job: Job { (result == job) == (key_of(job) == key) }

  (name, number) = key.cut('-')
  found: Job = match number {
    some(digits) =>
      :order(Order { grade: try Grade.from_name(name), number: try orders.parse_number(digits) })
    none => :present(try Present.from_name(name))
  }

  if key_of(found) == key { found } else { none }
}
