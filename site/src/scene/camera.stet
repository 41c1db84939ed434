// The view of the toy. It has no perspective, so every square is drawn as a parallelogram.
import math { pi, tau }
import ../rules/wrapping { Wrapping }
import ./frame { Frame }
import ./vector { Spot, Vector, blend }

const radians_per_pixel = 0.009
const steepest_pitch = 1.4
pub const least_zoom = 0.5

// At a yaw and a pitch of 0, the toy is seen from the south.
pub data Orbit { yaw: F64 = 0.55, pitch: F64 = 0.32, zoom: F64 = 1.0 }

pub fn Orbit.dragged(self, dx: F64, dy: F64) -> Orbit {
  Orbit {
    ..self,
    yaw: @yaw - dx * radians_per_pixel,
    pitch: (@pitch + dy * radians_per_pixel).clamp(-steepest_pitch, steepest_pitch),
  }
}

pub fn Orbit.zoomed(self, growth: F64) -> Orbit {
  Orbit { ..self, zoom: (@zoom * growth).clamp(least_zoom, 2.5) }
}

// Goes around by the shorter way.
pub fn Orbit.blend(self, other: Orbit, share: F64) -> Orbit {
  turn = (other.yaw - @yaw + pi).floor_mod(tau) - pi
  Orbit {
    yaw: @yaw + turn * share,
    pitch: blend(@pitch, other.pitch, share),
    zoom: blend(@zoom, other.zoom, share),
  }
}

// The ball that the picture has to hold.
pub data Focus { center: Vector, radius: F64 }

// The picture holds the toy and all of its paper, so the toy grows as the paper closes in on it.
pub fn Focus.on(wrapping: Wrapping) -> Focus {
  wood = wrapping.toy.cubes.map(cube => Vector.at(cube))
  paper = wrapping.poses.map((_, pose) => Frame.of(pose).center)
  all = wood + paper
  center = Vector {
    x: midrange(all.map(it => it.x)),
    y: midrange(all.map(it => it.y)),
    z: midrange(all.map(it => it.z)),
  }

  // The wood needs a wider margin, for its horns and its bow.
  Focus { center, radius: max(reach(center, wood) + 1.5, reach(center, paper) + 0.4) }
}

fn midrange(numbers: [F64]) -> F64 {
  var low = F64.infinity(), high = -F64.infinity()
  for number in numbers {
    low = min(low, number)
    high = max(high, number)
  }

  (low + high) / 2.0
}

fn reach(center: Vector, points: [Vector]) -> F64 {
  var farthest = 0.0
  for point in points { farthest = max(farthest, point.minus(center).length()) }
  farthest
}

pub fn Focus.blend(self, other: Focus, share: F64) -> Focus {
  Focus { center: @center.blend(other.center, share), radius: blend(@radius, other.radius, share) }
}

pub data Camera {
  right: Vector,
  up: Vector,
  toward_eye: Vector,
  target: Vector,
  middle: Spot,
  scale: F64,  // This is how many pixels wide a cube is.
}

pub fn Camera.new(orbit: Orbit, focus: Focus, size: Spot) -> Camera {
  Orbit { yaw, pitch, zoom } = orbit
  right = Vector { x: yaw.cos(), z: -yaw.sin() }
  toward_eye = Vector { x: yaw.sin() * pitch.cos(), y: pitch.sin(), z: yaw.cos() * pitch.cos() }
  Camera {
    right,
    up: toward_eye.cross(right),
    toward_eye,
    target: focus.center,
    middle: Spot { x: size.x / 2.0, y: size.y / 2.0 },
    scale: zoom * min(size.x, size.y) / (2.0 * focus.radius),
  }
}

pub fn Camera.offset_of(self, vector: Vector) -> Spot {
  Spot { x: vector.dot(@right) * @scale, y: -vector.dot(@up) * @scale }
}

pub fn Camera.spot_of(self, point: Vector) -> Spot {
  offset = @offset_of(point.minus(@target))
  Spot { x: @middle.x + offset.x, y: @middle.y + offset.y }
}
