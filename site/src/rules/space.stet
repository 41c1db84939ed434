// Whole-number geometry. x runs from the toy's tail to its nose, y is up, and z is toward you.
import json { Json }

pub table Direction | x: Int | y: Int | z: Int {
  east              | 1      | 0      | 0
  west              | -1     | 0      | 0
  up                | 0      | 1      | 0
  down              | 0      | -1     | 0
  south             | 0      | 0      | 1
  north             | 0      | 0      | -1
}

Direction is Json

pub fn Direction.opposite(self) -> Direction {
  claim result.x == -@x and result.y == -@y and result.z == -@z

  match self {
    :east => :west
    :west => :east
    :up => :down
    :down => :up
    :south => :north
    :north => :south
  }
}

pub data Point { x: Int, y: Int, z: Int }
Point is Json

pub fn Point.moved(self, direction: Direction, steps: Int = 1) -> Point {
  Point { x: @x + direction.x * steps, y: @y + direction.y * steps, z: @z + direction.z * steps }
}
