// A square in space at any angle, and the paper's path from one wrapping to the next.
import math { pi }
import ../rules/pose { Pose }
import ../rules/sheet { Side, Square, Step }
import ../rules/wrapping { Wrapping }
import ./vector { Vector, blend }

pub data Frame { center: Vector, across: Vector, down: Vector }

pub fn Frame.of(pose: Pose) -> Frame {
  Frame {
    center: Vector.at(pose.center).scaled(0.5),
    across: Vector.along(pose.across),
    down: Vector.along(pose.down),
  }
}

pub fn Frame.out(self) -> Vector { @down.cross(@across) }

fn Frame.rotated(self, center: Vector, axis: Vector, angle: F64) -> Frame {
  Frame { center, across: @across.rotated(axis, angle), down: @down.rotated(axis, angle) }
}

// The square that's hinged to one side. A positive angle is a mountain fold.
fn Frame.beyond(self, side: Side, angle: F64) -> Frame {
  heading = @across.scaled(F64(side.columns)).plus(@down, times: F64(side.rows))
  axis = @out().cross(heading)
  @rotated(@center.plus(heading.plus(heading.rotated(axis, angle)), times: 0.5), axis, angle)
}

// Slides and turns by the shortest way.
fn Frame.blend(self, other: Frame, share: F64) -> Frame {
  pairs = [(@across, other.across), (@down, other.down), (@out(), other.out())]
  var axis = Vector {}, agreement = 0.0
  for (from, to) in pairs {
    axis = axis.plus(from.cross(to))
    agreement += from.dot(to)
  }

  // The cross products cancel in a half turn, whose axis is midway between a vector's two places.
  for (from, to) in pairs {
    if axis.length() < 0.01 { axis = from.plus(to) }
  }

  angle = ((agreement - 1.0) / 2.0).clamp(-1.0, 1.0).acos()
  @rotated(@center.blend(other.center, share), axis.scaled(1.0 / axis.length()), angle * share)
}

// Where each square is partway through a move. It's the angles of the creases that are blended, so
// that flaps swing on their hinges.
pub fn frames_between(from: Wrapping, to: Wrapping, share: F64) -> Map<Square, Frame> {
  var frames = Map.of_pairs(to.poses.map((square, pose) => (square, Frame.of(pose))))
  if share >= 1.0 { return frames }

  frames[to.pin] = Frame.of(from.poses[to.pin]).blend(frames[to.pin], share)
  sheet = if from.sheet.cuts.size > to.sheet.cuts.size { from.sheet } else { to.sheet }
  for step in sheet.walk(to.pin, _ => true) {
    angle = blend(crease_angle(from, step), crease_angle(to, step), share)
    frames[step.to()] = frames[step.from].beyond(step.side, angle)
  }

  frames
}

fn crease_angle(wrapping: Wrapping, step: Step) -> F64 {
  (near, far) = (wrapping.poses[step.from], wrapping.poses[step.to()])
  if far == near.beyond(step.side, :mountain) { return pi / 2.0 }
  if far == near.beyond(step.side, :valley) { return -pi / 2.0 }
  0.0
}
