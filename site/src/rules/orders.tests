import ./space { Direction, Point }

fn is_one_piece(cubes: [Point]) -> Bool {
  var reached = Set<Point>(), waiting: List<Point> = [cubes[0]]
  while waiting.pop() is some(cube) {
    if cubes.has(cube) and reached.add(cube) {
      waiting.append(Direction.all.map(direction => cube.moved(direction)))
    }
  }

  reached.size == cubes.size
}

test "each grade has ten shapes or more, of its own size and in one piece" {
  (grade, fewest, most) = each((Grade.easy, 6, 9), (Grade.medium, 10, 14), (Grade.hard, 15, 22))
  shapes = grade.orders().map(order => order.figure().toy().cubes)
  expect shapes.size == 200 and Set.of(shapes).size >= 10
  for i, cubes in shapes {
    expect fewest <= cubes.size <= most and is_one_piece(cubes)
    expect Set.of(cubes) != Set.of(shapes[(i + 1) % 200])
  }
}

test "some orders stand on four legs" {
  cubes = Order { grade: :hard, number: 2 }.figure().toy().cubes
  hooves = cubes.filter(cube => cube.y == 0).map(cube => (cube.x, cube.z))
  expect hooves == [(0, 0), (2, 0), (0, 2), (2, 2)]
}

test parse_number {
  "1"                    => 1
  " 200 "                => 200
  "017"                  => 17
  "0"                    => none
  "201"                  => none
  "-3"                   => none
  "2.5"                  => none
  "1e2"                  => none
  "1 2"                  => none
  "abc"                  => none
  ""                     => none
  "18446744073709551617" => none
}

fn next_after(number: Number, starless: [Int]) -> Int {
  starred = Grade.medium.orders().filter(order => not starless.has(order.number))
  Order { grade: :medium, number }.next(starred).number
}

test next_after {
  5, [4, 5, 7, 9] => 7
  199, [3, 199]   => 3
  200, [1, 2]     => 1
  5, [4]          => 4
  5, [5]          => 6
  200, []         => 1
}
