// Geometry for drawing, in which a cube is one unit wide.
import ../rules/space { Direction, Point }

pub data Vector { x: F64 = 0.0, y: F64 = 0.0, z: F64 = 0.0 }

pub fn Vector.along(direction: Direction) -> Vector {
  Vector { x: F64(direction.x), y: F64(direction.y), z: F64(direction.z) }
}

pub fn Vector.at(point: Point) -> Vector {
  Vector { x: F64(point.x), y: F64(point.y), z: F64(point.z) }
}

pub fn Vector.plus(self, other: Vector, times: F64 = 1.0) -> Vector {
  Vector { x: @x + other.x * times, y: @y + other.y * times, z: @z + other.z * times }
}

pub fn Vector.minus(self, other: Vector) -> Vector { @plus(other, times: -1.0) }
pub fn Vector.scaled(self, factor: F64) -> Vector { Vector {}.plus(self, times: factor) }

pub fn Vector.blend(self, other: Vector, share: F64) -> Vector {
  @plus(other.minus(self), times: share)
}

pub fn Vector.dot(self, other: Vector) -> F64 { @x * other.x + @y * other.y + @z * other.z }
pub fn Vector.length(self) -> F64 { @dot(self).sqrt() }

pub fn Vector.cross(self, other: Vector) -> Vector {
  Vector {
    x: @y * other.z - @z * other.y,
    y: @z * other.x - @x * other.z,
    z: @x * other.y - @y * other.x,
  }
}

// Rodrigues' formula, for an axis of length 1.
pub fn Vector.rotated(self, axis: Vector, angle: F64) -> Vector {
  @scaled(angle.cos())
    .plus(axis.cross(self), times: angle.sin())
    .plus(axis, times: axis.dot(self) * (1.0 - angle.cos()))
}

// A point or an offset in two dimensions, with y downward.
pub data Spot { x: F64, y: F64 }

pub fn Spot.distance_to(self, other: Spot) -> F64 { (@x - other.x).hypot(@y - other.y) }

pub fn blend(from: F64, to: F64, share: F64) -> F64 { from + (to - from) * share }

// Goes from 0 to 1, with a gentle start and stop.
pub fn eased(share: F64) -> F64 { share * share * (3.0 - 2.0 * share) }
