// The things that move on the stage. A move takes effect at once, and the picture catches up here.
import math { tau }
import extra/gestures
import ../rules/wrapping { Wrapping }
import ../scene/camera { Orbit }
import ../scene/vector { eased }

const swing_ms = 480.0
const glide_ms = 600.0
const spin_ms = 8000.0

pub var orbit = Orbit {}

// While the paper is swinging, these say where it came from and how far along it is.
pub var swung_from: Wrapping? = none
pub var swing_share = 1.0

pub action swing_from(before: Wrapping) {
  restart if running

  @swung_from = before
  @swing_share = if prefers_stillness() { 1.0 } else { 0.0 }
  start = await Window.next_frame()
  while @swing_share < 1.0 { @swing_share = await next_share(start, swing_ms) }
  @swung_from = none
}

pub action glide_to(goal: Orbit) {
  restart if running

  from = @orbit
  var share = if prefers_stillness() { 1.0 } else { 0.0 }
  start = await Window.next_frame()
  while share < 1.0 {
    share = await next_share(start, glide_ms)
    @orbit = from.blend(goal, share)
  }

  @orbit = goal
}

// Turns the parcel twice, and tips it to show its top and then its underside.
pub action spin() {
  restart if running

  glide_to.stop()
  from = @orbit
  var share = 0.0
  start = await Window.next_frame()
  while share < 1.0 {
    share = await next_share(start, spin_ms)
    level = from.blend(Orbit {}, min(share * 8.0, 1.0))
    @orbit = Orbit {
      ..level,
      yaw: level.yaw + 2.0 * tau * share,
      pitch: level.pitch + 0.55 * (tau * share).sin(),
    }
  }
}

pub fn stop_spinning() { spin.stop() }

pub fn reset() {
  swing_from.stop()
  glide_to.stop()
  spin.stop()
  @swung_from = none
  @swing_share = 1.0
  @orbit = Orbit {}
}

pub fn follow(gesture: gestures.Motion) {
  glide_to.stop()
  spin.stop()
  @orbit = @orbit.dragged(gesture.dx, gesture.dy).zoomed(gesture.scale)
}

fn next_share(start: F64, length_ms: F64) -> F64 {
  now = await Window.next_frame()
  eased(min((now - start) / length_ms, 1.0))
}

pub fn prefers_stillness() -> Bool { Window.matches_media("(prefers-reduced-motion: reduce)") }
