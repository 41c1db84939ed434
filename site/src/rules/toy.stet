// A wooden toy made of cubes, and the faces of it that have to be covered.
import json { Json }
import ./space { Direction, Point }

pub data Face { cube: Point, normal: Direction }
Face is Json

// Centers are measured in half cubes, which makes those of cubes, faces and edges whole numbers.
pub fn Face.center(self) -> Point {
  claim is_centered_at(self, result)

  Point { x: 2 * @cube.x, y: 2 * @cube.y, z: 2 * @cube.z }.moved(@normal)
}

pub spec fn is_centered_at(face: Face, center: Point) -> Bool {
  center.x == 2 * face.cube.x + face.normal.x
    and center.y == 2 * face.cube.y + face.normal.y
    and center.z == 2 * face.cube.z + face.normal.z
}

// Whether another cube is glued to this face.
spec fn is_glued(cubes: [Point], face: Face) -> Bool {
  any other in cubes {
    other.x == face.cube.x + face.normal.x
      and other.y == face.cube.y + face.normal.y
      and other.z == face.cube.z + face.normal.z
  }
}

pub type Toy {
  pub readonly cubes: List<Point>,
  pub readonly outside: List<Face>,
  seams: Set<Point>,  // These are the centers of the faces that are glued.
}
  // The outside faces are exactly those that have no other cube against them.
  claim every face in @outside { @cubes.has(face.cube) and not is_glued(@cubes, face) }
  claim every face: Face {
    if @cubes.has(face.cube) and not is_glued(@cubes, face) { @outside.has(face) }
  }
  claim every center: Point { @seams.has(center) == is_seam(@cubes, center) }

pub fn Toy.new(cubes: [Point]) -> Toy {
  faces = faces_of(cubes)
  Toy {
    cubes,
    outside: faces.filter(face => not has_neighbor(cubes, face)),
    seams: Set.of(faces.filter(face => has_neighbor(cubes, face)).map(face => face.center())),
  }
}

fn has_neighbor(cubes: [Point], face: Face) -> Bool {
  claim result == is_glued(cubes, face)

  cubes.has(face.cube.moved(face.normal))
}

fn faces_of(cubes: [Point]) -> List<Face> {
  claim every face: Face { result.has(face) == cubes.has(face.cube) }

  cubes.flat_map(cube => Direction.all.map(normal => Face { cube, normal }))
}

// Builds a toy from side views of its slices, the farthest first. Each # is a cube.
pub fn Toy.from_slices(slices: [Str]) -> Toy {
  var cubes = List<Point>()
  for z, slice in slices {
    for y, line in slice.lines().reversed() {
      for x, mark in line.bytes {
        if mark == '#' { cubes.push(Point { x, y, z }) }
      }
    }
  }

  Toy(cubes)
}

// The outside face that a square of paper with this center lies on.
pub fn Toy.face_at(self, center: Point) -> Face? {
  claim match result {
    some(face) => @outside.has(face) and is_centered_at(face, center)
    none => every face in @outside { not is_centered_at(face, center) }
  }

  @outside.first_where(face => face.center() == center)
}

// Whether a square of paper with this center would be inside the wood.
pub fn Toy.buries(self, center: Point) -> Bool {
  claim result == is_buried(self, center)

  @seams.has(center)
}

// A place is inside the wood if it's where two cubes are glued together.
pub spec fn is_buried(toy: Toy, center: Point) -> Bool { is_seam(toy.cubes, center) }

spec fn is_seam(cubes: [Point], center: Point) -> Bool {
  any face: Face {
    cubes.has(face.cube) and is_glued(cubes, face) and is_centered_at(face, center)
  }
}

// Wherever a square of paper is, it lies on at most one face.
pub proof fn one_face_at_a_place(toy: Toy, center: Point, a: Face, b: Face) {
  require toy.outside.has(a) and toy.outside.has(b)
  claim if is_centered_at(a, center) and is_centered_at(b, center) { a == b }
}
