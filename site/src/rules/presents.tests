import ./corners { check_against_corners }
import ./model { Model }
import ./tally { Tally }

// A chain of n cubes has 4n + 2 faces. The showpiece's body has 30, and each other cube adds 4.
expect Present.all.map(present => present.puzzle().toy.outside.size) == [38, 30, 42, 54, 82]

expect Present.all.all(present => present.puzzle().sheet.slit_limit == present.puzzle().par() + 2)

test "every present can be wrapped for three stars" {
  puzzle = each(Present.all).puzzle()
  expect not puzzle.start().is_placed()
  expect Tally.of(puzzle.start()).bare == puzzle.toy.outside
  expect tally.stars_for(puzzle.solved(), puzzle.par()).size == 3
  expect Model.of(puzzle.solved()).slits() == puzzle.par()
  check_against_corners(puzzle.solved())
}
