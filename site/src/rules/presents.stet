// The shop's five giraffes, each with its sheet and one way to wrap it.
import json { Json }
import ./folding { Touch }
import ./puzzle { Puzzle, slit_below, slit_right_of }
import ./sheet { Sheet, Square }
import ./space { Point }
import ./toy { Face, Toy }

// Each case is a word for its giraffe's character, and the title is what a player sees. Players'
// saves hold the cases' names, as `current` and as the keys of `work`, so they mustn't be renamed,
// even to match the titles.
pub table Present | title: Str {
  calf            | "The Calf"
  sleepy          | "The Sleeper"
  curious         | "The Busybody"
  tall            | "The Tall Order"
  grand           | "The Showpiece"
}

Present is Json

pub fn Present.next(self) -> Present? { Present.all.get(Int(self) + 1) }

pub fn Present.puzzle(self) -> Puzzle {
  match self {
    :calf => calf_puzzle
    :sleepy => sleepy_puzzle
    :curious => curious_puzzle
    :tall => tall_puzzle
    :grand => grand_puzzle
  }
}

const calf_puzzle = Puzzle {
  blurb: "A first order. The shopkeeper has penciled in where to touch and where to cut.",
  toy: Toy.from_slices([
    """
      ..##
      ..#.
      ..#.
      ###.
      #.#.
      """,
  ]),
  sheet: Sheet(
    """
      .......#.
      .....###.
      ......##.
      .....####
      #....####
      ###...###
      .########
      ..###.###
      ..#####..
      """,
    4,
  ),
  touch: Touch {
    square: Square { column: 6, row: 6 },
    face: Face { cube: Point { x: 2, y: 1, z: 0 }, normal: :south },
    quarters: 0,
  },
  slits: [slit_below(2, 7, length: 3), slit_below(7, 3, length: 2)],
  marks: [:touch, :slits],
}

const sleepy_puzzle = Puzzle {
  blurb: "Its legs are tucked away. The first touch is marked, but not which way the sheet turns.",
  toy: Toy.from_slices([
    """
      ..##
      ..#.
      ..#.
      ###.
      """,
  ]),
  sheet: Sheet(
    """
      #.......
      #.......
      ####.#..
      #######.
      .#######
      .#######
      ..###..#
      ..#.....
      """,
    4,
  ),
  touch: Touch {
    square: Square { column: 4, row: 3 },
    face: Face { cube: Point { x: 2, y: 0, z: 0 }, normal: :south },
    quarters: 1,
  },
  slits: [slit_below(2, 2, length: 2), slit_right_of(3, 4, length: 3)],
  marks: [:touch],
}

const curious_puzzle = Puzzle {
  blurb: "It keeps looking behind it. The slits are marked, but where does the sheet go?",
  toy: Toy.from_slices([
    """
      ..##
      ...#
      ...#
      ####
      #..#
      """,
  ]),
  sheet: Sheet(
    """
      .......#.
      .#######.
      ..###..##
      ..#######
      .#######.
      ########.
      ...####..
      ....##...
      ...###...
      .....#...
      """,
    5,
  ),
  touch: Touch {
    square: Square { column: 4, row: 3 },
    face: Face { cube: Point { x: 3, y: 1, z: 0 }, normal: :south },
    quarters: 2,
  },
  slits: [slit_below(2, 1, length: 3), slit_below(5, 5, length: 2), slit_right_of(4, 4, length: 2)],
  marks: [:slits],
}

const tall_puzzle = Puzzle {
  blurb: "All neck and legs, and no marks at all. Look for its outline in the sheet.",
  toy: Toy.from_slices([
    """
      ...##
      ...#.
      ...#.
      ...#.
      ####.
      #..#.
      #..#.
      """,
  ]),
  sheet: Sheet(
    """
      .###.......
      .#####.....
      .######..#.
      #######..#.
      ##########.
      .##########
      .#######...
      .##.###....
      .#....#....
      """,
    6,
  ),
  touch: Touch {
    square: Square { column: 3, row: 4 },
    face: Face { cube: Point { x: 3, y: 2, z: 0 }, normal: :south },
    quarters: 3,
  },
  slits: [
    slit_below(0, 3, length: 3),
    slit_below(4, 3, length: 3),
    slit_right_of(2, 2, length: 2),
    slit_right_of(6, 5, length: 2),
  ],
  marks: [],
}

const grand_puzzle = Puzzle {
  blurb: "Four legs, from the shop window. The first touch is marked, and the rest is up to you.",
  toy: Toy.from_slices([
    """
      ###
      #.#
      #.#
      """,
    """
      ..##
      ..#.
      ..#.
      ..#.
      ###.
      ....
      ....
      """,
    """
      ###
      #.#
      #.#
      """,
  ]),
  sheet: Sheet(
    """
      ......##......
      ....#####.....
      ...#######....
      ..#########...
      ...#######.#..
      ......########
      .####..#######
      .##########..#
      .##########...
      ###.##.###....
      ..#..#..##....
      ........###...
      """,
    9,
  ),
  touch: Touch {
    square: Square { column: 7, row: 7 },
    face: Face { cube: Point { x: 1, y: 2, z: 2 }, normal: :south },
    quarters: 1,
  },
  slits: [
    slit_below(7, 2, length: 3),
    slit_below(8, 6, length: 2),
    slit_below(8, 7, length: 3),
    slit_right_of(2, 6, length: 2),
    slit_right_of(6, 2, length: 3),
    slit_right_of(7, 2, length: 3),
    slit_right_of(9, 5, length: 2),
  ],
  marks: [:touch],
}
