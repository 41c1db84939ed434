// The shapes of giraffe that walk-in customers bring.
import ./space { Direction, Point }
import ./toy { Toy }

// The lengths are in cubes. The neck's includes the head, and a giraffe with no legs is lying down.
pub data Figure {
  body: Int,
  legs: Int,
  neck: Int,
  facing: Direction = :east,
  has_four_legs: Bool = false,
}

pub fn Figure.toy(self) -> Toy {
  (shoulder, width) = (@body - 1, if @has_four_legs { 3 } else { 1 })
  var cubes = List<Point>()
  for z in 0..width {
    for x in 0..@body {
      has_leg = (x == 0 or x == shoulder) and z % 2 == 0
      for y in (if has_leg { 0 } else { @legs })..=@legs { cubes.push(Point { x, y, z }) }
    }
  }

  head = Point { x: shoulder, y: @legs + @neck, z: width / 2 }
  for y in @legs + 1..=head.y { cubes.push(Point { ..head, y }) }
  cubes.push(head.moved(@facing))
  Toy(cubes)
}

pub const small: List<Figure> = [
  Figure { body: 3, legs: 0, neck: 4 },
  Figure { body: 3, legs: 1, neck: 3, facing: :west },
  Figure { body: 2, legs: 0, neck: 3 },
  Figure { body: 4, legs: 0, neck: 4, facing: :west },
  Figure { body: 3, legs: 1, neck: 3 },
  Figure { body: 3, legs: 0, neck: 3, facing: :west },
  Figure { body: 4, legs: 0, neck: 3 },
  Figure { body: 3, legs: 0, neck: 5, facing: :west },
  Figure { body: 3, legs: 0, neck: 3 },
  Figure { body: 4, legs: 0, neck: 4 },
  Figure { body: 3, legs: 0, neck: 4, facing: :west },
  Figure { body: 3, legs: 0, neck: 5 },
]

pub const middling: List<Figure> = [
  Figure { body: 3, legs: 1, neck: 4 },
  Figure { body: 4, legs: 2, neck: 4, facing: :west },
  Figure { body: 3, legs: 2, neck: 3 },
  Figure { body: 4, legs: 0, neck: 5 },
  Figure { body: 3, legs: 2, neck: 5, facing: :west },
  Figure { body: 4, legs: 1, neck: 4 },
  Figure { body: 3, legs: 3, neck: 4 },
  Figure { body: 3, legs: 1, neck: 5, facing: :west },
  Figure { body: 4, legs: 2, neck: 5 },
  Figure { body: 3, legs: 2, neck: 4 },
  Figure { body: 4, legs: 1, neck: 5, facing: :west },
  Figure { body: 3, legs: 2, neck: 6 },
]

pub const large: List<Figure> = [
  Figure { body: 4, legs: 3, neck: 5 },
  Figure { body: 3, legs: 1, neck: 4, has_four_legs: true },
  Figure { body: 4, legs: 2, neck: 6, facing: :west },
  Figure { body: 5, legs: 3, neck: 6 },
  Figure { body: 3, legs: 2, neck: 4, facing: :west, has_four_legs: true },
  Figure { body: 3, legs: 3, neck: 5 },
  Figure { body: 5, legs: 3, neck: 5, facing: :west },
  Figure { body: 4, legs: 1, neck: 4, has_four_legs: true },
  Figure { body: 4, legs: 4, neck: 6 },
  Figure { body: 5, legs: 2, neck: 5 },
  Figure { body: 3, legs: 1, neck: 5, facing: :west, has_four_legs: true },
  Figure { body: 4, legs: 3, neck: 6, facing: :west },
  Figure { body: 3, legs: 2, neck: 3, has_four_legs: true },
]
