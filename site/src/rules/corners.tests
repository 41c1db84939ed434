// A plain model of the joints and the tally, which knows a square and a face only by their four
// corners.
import ./pose { Pose }
import ./space { Point }
import ./tally { Tally }
import ./toy { Face }
import ./wrapping { Wrapping }

pub fn check_against_corners(wrapping: Wrapping) {
  for joint in wrapping.sheet.joints() {
    (a, b) = (corners(wrapping.poses[joint.first]), corners(wrapping.poses[joint.second]))
    expect wrapping.sheet.cuts.has(joint) or a.count(corner => b.has(corner)) == 2
  }

  squares = wrapping.poses.values().map(pose => corners(pose))
  faces = wrapping.toy.outside
  counted = Tally.of(wrapping)
  expect counted.bare == faces.filter(face => not squares.any(square => lies_on(square, face)))
  expect counted.doubled == faces.filter(face => squares.count(square => lies_on(square, face)) > 1)
  expect counted.loose_squares
    == squares.count(square => not faces.any(face => lies_on(square, face)))
}

fn corners(pose: Pose) -> List<Point> {
  [(1, 1), (1, -1), (-1, 1), (-1, -1)].map(
    ((a, b)) => pose.center.moved(pose.across, steps: a).moved(pose.down, steps: b)
  )
}

fn lies_on(square: [Point], face: Face) -> Bool {
  square.all(
    corner => is_corner_of(corner, face.cube) and is_corner_of(corner, face.cube.moved(face.normal))
  )
}

fn is_corner_of(corner: Point, cube: Point) -> Bool {
  (corner.x - 2 * cube.x).abs() == 1
    and (corner.y - 2 * cube.y).abs() == 1
    and (corner.z - 2 * cube.z).abs() == 1
}
