// The parts that stick out of a face. They're only for show, and the rules know nothing of them.
import math { pi, tau }
import ../rules/toy { Face }
import ../scene/camera { Camera }
import ../scene/vector { Spot, Vector }
import ./brush { Pen }
import ./wood { Anatomy, maple, walnut }

pub type Trimming = horns | tail | bow

pub fn Trimming.face(self, anatomy: Anatomy) -> Face {
  match self {
    :horns | :bow => Face { cube: anatomy.head, normal: :up }
    :tail => Face { cube: anatomy.rump, normal: :west }
  }
}

// A trimming is sorted among the tiles as if it filled the empty cube next to its face.
pub fn Trimming.nearness(self, camera: Camera, anatomy: Anatomy) -> F64 {
  face = @face(anatomy)
  Vector.at(face.cube.moved(face.normal)).dot(camera.toward_eye)
}

pub fn Trimming.paint(self, pen: Pen, camera: Camera, anatomy: Anatomy) {
  root = Vector.at(@face(anatomy).center()).scaled(0.5)
  local = Camera { ..camera, target: camera.target.minus(root) }
  match self {
    :horns => paint_horns(pen, local)
    :tail => paint_tail(pen, local)
    :bow => paint_bow(pen, local)
  }
}

fn spots(camera: Camera, points: [(F64, F64, F64)]) -> List<Spot> {
  points.map(((x, y, z)) => camera.spot_of(Vector { x, y, z }))
}

fn rod(pen: Pen, camera: Camera, color: Str, width: F64, points: [(F64, F64, F64)]) {
  brush.line(pen, color, width * camera.scale, spots(camera, points))
}

fn paint_horns(pen: Pen, camera: Camera) {
  near = 1.0.copysign(camera.toward_eye.z)
  paint_ear(pen, camera, -near)
  for side in [-near, near] {
    rod(pen, camera, "#dda044", 0.13, [(0.0, 0.05, 0.19 * side), (0.0, 0.45, 0.22 * side)])
    rod(pen, camera, walnut, 0.22, [(0.0, 0.47, 0.22 * side), (0.0, 0.49, 0.22 * side)])
  }

  paint_ear(pen, camera, near)
}

fn paint_ear(pen: Pen, camera: Camera, side: F64) {
  rod(pen, camera, "#c98a38", 0.25, [(0.0, 0.11, 0.47 * side), (0.0, 0.28, 0.76 * side)])
  rod(pen, camera, maple, 0.21, [(0.0, 0.11, 0.47 * side), (0.0, 0.28, 0.76 * side)])
  rod(pen, camera, "#e8937a", 0.1, [(0.0, 0.16, 0.56 * side), (0.0, 0.27, 0.74 * side)])
}

fn paint_tail(pen: Pen, camera: Camera) {
  rod(pen, camera, "#c98a38", 0.07, [
    (-0.03, 0.3, 0.0), (-0.2, 0.22, 0.0), (-0.32, 0.04, 0.0), (-0.37, -0.2, 0.0),
  ])
  rod(pen, camera, walnut, 0.18, [(-0.37, -0.22, 0.0), (-0.39, -0.4, 0.0)])
}

// A rosette of six loops, painted from the back.
fn paint_bow(pen: Pen, camera: Camera) {
  var headings =
    List.filled_by(6, i => Vector { x: 1.0 }.rotated(Vector { y: 1.0 }, F64(i) * tau / 6.0))
  headings.sort_with((a, b) => a.dot(camera.toward_eye) < b.dot(camera.toward_eye))
  for heading in headings {
    ribbon = List.filled_by(17, i => along_loop(heading, F64(i) / 16.0))
    rod(pen, camera, "#b9800c", 0.16, ribbon)
    rod(pen, camera, "#fbc933", 0.12, ribbon)
  }
}

fn along_loop(heading: Vector, share: F64) -> (F64, F64, F64) {
  (length, rise) = (0.8 * (pi * share).sin(), 1.25 * share)
  (heading.x * length * rise.cos(), 0.07 + length * rise.sin(), heading.z * length * rise.cos())
}
