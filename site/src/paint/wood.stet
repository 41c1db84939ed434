// Paints plain cubes as a giraffe.
import browser
import math { tau }
import random
import ../rules/space { Direction, Point }
import ../rules/toy { Face, Toy }
import ../scene/tiles { Tile }
import ../scene/vector { Spot }
import ./brush { Pen, box, dot, wash }

pub const maple = "#f2bd5e"
pub const walnut = "#6b3a1c"
const patch_brown = "#b8692a"
const ink = "#33200f"

pub data Anatomy { head: Point, muzzle: Point, facing: Direction, rump: Point }

// The head is the top of the neck, and the muzzle is the cube beside it.
pub fn Anatomy.of(toy: Toy) -> Anatomy {
  cubes = toy.cubes
  stacked = cubes.filter(cube => cubes.has(cube.moved(:down)))
  head = stacked.max_by(cube => cube.y) else panic("a giraffe has a neck")
  facing: Direction = if cubes.has(head.moved(:east)) { :east } else { :west }
  rump = cubes.min_by(cube => (cube.x, -cube.y, (cube.z - head.z).abs())) else head
  Anatomy { head, muzzle: head.moved(facing), facing, rump }
}

pub fn paint_face(pen: Pen, tile: Tile, toy: Toy, anatomy: Anatomy, face: Face) {
  wash(pen, if face.cube == anatomy.muzzle { "#f8d899" } else { maple })
  paint_grain(pen)
  if face.cube == anatomy.muzzle {
    paint_muzzle(pen, face.normal, anatomy.facing)
  } else if face.cube == anatomy.head and face.normal.z != 0 {
    paint_eye(pen)
  } else if is_mane(anatomy, face) {
    box(pen, walnut, 0.36, 0.0, 0.28, 1.0)
  } else if is_foot(toy, face.cube) {
    top = if face.normal == :down { 0.0 } else { 0.68 }
    box(pen, walnut, 0.0, top, 1.0, 1.0 - top)
  } else if face.cube != anatomy.head {
    paint_patches(pen, face)
  }

  brush.shade(pen, tile)
  brush.border(pen, "rgb(107 58 28 / 0.45)", 0.014)
}

fn is_mane(anatomy: Anatomy, face: Face) -> Bool {
  face.cube.y > anatomy.rump.y and face.normal == anatomy.facing.opposite()
}

fn is_foot(toy: Toy, cube: Point) -> Bool {
  cube.y == 0 and not toy.cubes.has(cube.moved(:east)) and not toy.cubes.has(cube.moved(:west))
}

fn paint_grain(pen: Pen) {
  pen.begin_path()
  for x in [0.14, 0.33, 0.58, 0.82] {
    pen.move_to(x, 0.02)
    pen.bezier_curve_to(x + 0.08, 0.3, x - 0.07, 0.7, x, 0.98)
  }

  brush.stroke(pen, "rgb(150 90 30 / 0.16)", 0.018)
}

// The patches are seeded by the face's place, so that they stay the same from frame to frame.
fn paint_patches(pen: Pen, face: Face) {
  center = face.center()
  var chance = random.new(u64.wrap(center.x * 961 + center.y * 31 + center.z))
  for (x, y) in [(0.27, 0.25), (0.74, 0.3), (0.25, 0.72), (0.71, 0.76)] {
    (size, twist) = (0.11 + 0.11 * chance.float(), chance.float())
    corners = List.filled_by(6, i => {
      angle = (F64(i) + twist + 0.5 * chance.float()) * tau / 6.0
      Spot { x: x + size * angle.cos(), y: y + size * angle.sin() }
    })

    brush.polygon(pen, patch_brown, corners)
  }
}

fn paint_eye(pen: Pen) {
  dot(pen, "#fffaf0", 0.5, 0.44, 0.21)
  dot(pen, ink, 0.5, 0.45, 0.135)
  dot(pen, "white", 0.455, 0.395, 0.045)
}

fn paint_muzzle(pen: Pen, normal: Direction, facing: Direction) {
  if normal.y != 0 { return }
  if normal == facing {
    dot(pen, walnut, 0.32, 0.34, 0.07)
    dot(pen, walnut, 0.68, 0.34, 0.07)
    box(pen, walnut, 0.0, 0.72, 1.0, 0.04)
    return
  }

  // The smile starts at the nose, which is on the left of one cheek and the right of the other.
  nose_is_right = (normal == :south) == (facing == :east)
  (lip, dimple) = if nose_is_right { (0.98, 0.28) } else { (0.02, 0.72) }
  pen.begin_path()
  pen.move_to(lip, 0.74)
  pen.quadratic_curve_to(0.5, 0.8, dimple, 0.56)
  brush.stroke(pen, walnut, 0.04)
}
