// Where one square of paper is in space, and where that leaves the squares beside it.
import ./sheet { Side, Square }
import ./space { Direction, Point }
import ./toy { Face, Toy, is_centered_at }

// `across` points to the square's right side, `down` to its bottom, and `out` away from its print.
// The center is in half cubes, as a face's is.
pub type Pose {
  pub readonly center: Point,
  pub readonly across: Direction,
  pub readonly down: Direction,
  pub readonly out: Direction,
}
  // Its sides are at right angles, and its print is never mirrored.
  claim @across.x * @down.x + @across.y * @down.y + @across.z * @down.z == 0
  claim @out.x == @down.y * @across.z - @down.z * @across.y
    and @out.y == @down.z * @across.x - @down.x * @across.z
    and @out.z == @down.x * @across.y - @down.y * @across.x
  // It's on the grid of the cubes, so it can't stand on edge in the middle of a face.
  claim (@center.x - @out.x) % 2 == 0
    and (@center.y - @out.y) % 2 == 0
    and (@center.z - @out.z) % 2 == 0

// What the paper does at a joint, as seen from its printed side. It goes over a toy's edge in a
// mountain fold, and into a corner in a valley fold.
pub type Bend = flat | valley | mountain

// A square on this face, print outward and upright.
pub fn Pose.on(face: Face) -> Pose {
  claim lies_on(result, face) and result.out == face.normal

  (across, down): (Direction, Direction) = match face.normal {
    :south => (:east, :down)
    :north => (:west, :down)
    :east => (:north, :down)
    :west => (:south, :down)
    :up => (:east, :south)
    :down => (:east, :north)
  }

  Pose { center: face.center(), across, down, out: face.normal }
}

// Turns the square clockwise where it lies.
pub fn Pose.turned(self, quarters: Int) -> Pose {
  claim result.center == @center and result.out == @out

  var pose = self
  for _ in 0..quarters.floor_mod(4) {
    pose = Pose { ..pose, across: pose.down, down: pose.across.opposite() }
  }

  pose
}

// The pose of `other` in a flat piece of paper in which `own` has this pose.
pub fn Pose.extended(self, own: Square, other: Square) -> Pose {
  claim are_level(self, own, result, other)

  beside = @center.moved(@across, steps: 2 * (other.column - own.column))
  Pose { ..self, center: beside.moved(@down, steps: 2 * (other.row - own.row)) }
}

// Whether two squares lie just as they do in the flat sheet.
pub spec fn are_level(a: Pose, own: Square, b: Pose, other: Square) -> Bool {
  a.across == b.across
    and a.down == b.down
    and a.out == b.out
    and corner(b, 0, 0) == corner(a, 2 * (other.column - own.column), 2 * (other.row - own.row))
}

// The pose of the square beyond one side, if the paper bends there in this way.
pub fn Pose.beyond(self, side: Side, bend: Bend) -> Pose {
  // No bend parts the two squares that it's between.
  claim match side {
    :right => meet_side_by_side(self, result)
    :left => meet_side_by_side(result, self)
    :bottom => meet_end_to_end(self, result)
    :top => meet_end_to_end(result, self)
  }

  // The paper goes straight on, or turns toward its print in a valley and away in a mountain.
  claim result.center != @center
  claim match bend {
    :flat => height_above(self, result) == 0 and result.out == @out
    :valley => height_above(self, result) == 1
    :mountain => height_above(self, result) == -1
  }

  heading = @toward(side)
  (onward, out) = match bend {
    :flat => (heading, @out)
    :valley => (@out, heading.opposite())
    :mountain => (@out.opposite(), heading)
  }

  center = @center.moved(heading).moved(onward)
  match side {
    :right => Pose { center, out, across: onward, down: @down }
    :left => Pose { center, out, across: onward.opposite(), down: @down }
    :bottom => Pose { center, out, across: @across, down: onward }
    :top => Pose { center, out, across: @across, down: onward.opposite() }
  }
}

spec fn height_above(base: Pose, other: Pose) -> Int {
  (from, to) = (base.center, other.center)
  (to.x - from.x) * base.out.x + (to.y - from.y) * base.out.y + (to.z - from.z) * base.out.z
}

fn Pose.toward(self, side: Side) -> Direction {
  match side {
    :right => @across
    :left => @across.opposite()
    :bottom => @down
    :top => @down.opposite()
  }
}

pub fn Pose.meets_on_right(self, other: Pose) -> Bool {
  claim result == meet_side_by_side(self, other)

  @down == other.down and @center.moved(@across) == other.center.moved(other.across.opposite())
}

pub fn Pose.meets_below(self, other: Pose) -> Bool {
  claim result == meet_end_to_end(self, other)

  @across == other.across and @center.moved(@down) == other.center.moved(other.down.opposite())
}

// Two squares are joined if both corners of the edge that they share are in the same places.
pub spec fn meet_side_by_side(left: Pose, right: Pose) -> Bool {
  corner(left, 1, -1) == corner(right, -1, -1) and corner(left, 1, 1) == corner(right, -1, 1)
}

pub spec fn meet_end_to_end(upper: Pose, lower: Pose) -> Bool {
  corner(upper, -1, 1) == corner(lower, -1, -1) and corner(upper, 1, 1) == corner(lower, 1, -1)
}

// A square lies on a face if its four corners are the face's four corners.
pub spec fn lies_on(pose: Pose, face: Face) -> Bool {
  opaque

  // So the code need only compare their centers.
  claim result == is_centered_at(face, pose.center)

  (a, b, c, d) =
    (corner(pose, -1, -1), corner(pose, 1, -1), corner(pose, 1, 1), corner(pose, -1, 1))
  are_apart = a != b and a != c and a != d and b != c and b != d and c != d
  are_apart
    and is_corner_of(face, a)
    and is_corner_of(face, b)
    and is_corner_of(face, c)
    and is_corner_of(face, d)
}

// A face has those corners of its cube that are on its side.
spec fn is_corner_of(face: Face, point: (Int, Int, Int)) -> Bool {
  (x, y, z) = (point.0 - 2 * face.cube.x, point.1 - 2 * face.cube.y, point.2 - 2 * face.cube.z)
  x.abs() == 1
    and y.abs() == 1
    and z.abs() == 1
    and x * face.normal.x + y * face.normal.y + z * face.normal.z == 1
}

pub proof fn a_square_lies_on_at_most_one_face(toy: Toy, pose: Pose, a: Face, b: Face) {
  require toy.outside.has(a) and toy.outside.has(b)
  claim if lies_on(pose, a) and lies_on(pose, b) { a == b }
}

// Beyond any edge of an outside face there's another: on a cube that rises there, or else on a cube
// that's level with it, or else on its own cube.
pub proof fn every_edge_leads_to_a_face(toy: Toy, face: Face, pose: Pose, side: Side) {
  require toy.outside.has(face) and lies_on(pose, face)
  require every bend: Bend { pose.beyond(side, bend) returns _ }
  claim any bend: Bend {
    any next in toy.outside { lies_on(pose.beyond(side, bend), next) }
  }

  heading = pose.toward(side)
  level = face.cube.moved(heading)
  rising = level.moved(face.normal)
  next = if toy.cubes.has(rising) {
    Face { cube: rising, normal: heading.opposite() }
  } else if toy.cubes.has(level) {
    Face { cube: level, normal: face.normal }
  } else {
    Face { cube: face.cube, normal: heading }
  }

  prove toy.outside.has(next)
  prove lies_on(pose.beyond(side, :flat), next)
    or lies_on(pose.beyond(side, :valley), next)
    or lies_on(pose.beyond(side, :mountain), next)
}

spec fn corner(pose: Pose, across: Int, down: Int) -> (Int, Int, Int) {
  (
    pose.center.x + across * pose.across.x + down * pose.down.x,
    pose.center.y + across * pose.across.y + down * pose.down.y,
    pose.center.z + across * pose.across.z + down * pose.down.z,
  )
}
