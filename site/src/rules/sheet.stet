// The sheet as it lies flat: its squares, the joints between them and the slits cut in it.
import json { Json }
import ./refusal { Refusal }
import ./slits { count_slits, slit_starts }

pub table Side | columns: Int | rows: Int {
  right        | 1            | 0
  bottom       | 0            | 1
  left         | -1           | 0
  top          | 0            | -1
}

Side is Json

pub data Square { column: Int, row: Int }
Square is Json

pub fn Square.beside(self, side: Side) -> Square {
  Square { column: @column + side.columns, row: @row + side.rows }
}

// The edge that two squares share. `second` is to the right of `first`, or below it.
pub data Joint { first: Square, second: Square }
Joint is Json

// A joint as it's crossed in one direction, by leaving `from` through its `side`.
pub data Step { from: Square, side: Side }
Step is Json

pub fn Step.to(self) -> Square { @from.beside(@side) }

pub fn Step.joint(self) -> Joint {
  match @side {
    :right | :bottom => Joint { first: @from, second: @to() }
    :left | :top => Joint { first: @to(), second: @from }
  }
}

pub type Sheet {
  pub readonly squares: Set<Square>,
  pub readonly cuts: List<Joint>,
  pub readonly slit_limit: Size,
}
  claim slit_starts(@cuts).size <= @slit_limit
  claim is_one_piece(@squares, @cuts)
  claim every joint in @cuts { has_joint(@squares, joint) }
  claim @cuts.all_distinct(joint => joint)

pub spec fn has_joint(squares: Set<Square>, joint: Joint) -> Bool {
  squares.has(joint.first) and squares.has(joint.second) and is_joint(joint.first, joint.second)
}

// Whether a part could be lifted away, since no paper holds it to anything else.
pub spec fn comes_away(squares: Set<Square>, cuts: [Joint], part: Set<Square>) -> Bool {
  every from in part {
    every to in squares {
      if are_joined(cuts, from, to) { part.has(to) }
    }
  }
}

pub spec fn are_joined(cuts: [Joint], a: Square, b: Square) -> Bool {
  (is_joint(a, b) and not cuts.has(Joint { first: a, second: b }))
    or (is_joint(b, a) and not cuts.has(Joint { first: b, second: a }))
}

pub spec fn is_joint(first: Square, second: Square) -> Bool {
  (second.column == first.column + 1 and second.row == first.row)
    or (second.column == first.column and second.row == first.row + 1)
}

// Lifting any square lifts them all.
pub spec fn is_one_piece(squares: Set<Square>, cuts: [Joint]) -> Bool {
  every part: Set<Square> {
    if comes_away(squares, cuts, part) and any square in squares { part.has(square) } {
      every square in squares { part.has(square) }
    }
  }
}

// Each # of the picture is a square.
pub fn Sheet.new(picture: Str, slit_limit: Size) -> Sheet {
  claim result.cuts.is_empty() and result.slit_limit == slit_limit

  var squares = Set<Square>()
  for row, line in picture.lines() {
    for column, mark in line.bytes {
      if mark == '#' { squares.add(Square { column, row }) }
    }
  }

  if not holds_together(squares, []) { panic("a sheet's picture is in several pieces") }
  Sheet { squares, cuts: [], slit_limit }
}

pub fn Sheet.columns(self) -> Int { @squares.map(square => square.column + 1).max() else 0 }
pub fn Sheet.rows(self) -> Int { @squares.map(square => square.row + 1).max() else 0 }
pub fn Sheet.slit_count(self) -> Int { count_slits(@cuts) }

// Every joint of the sheet, cut or not.
pub fn Sheet.joints(self) -> List<Joint> {
  claim every joint: Joint { result.has(joint) == has_joint(@squares, joint) }

  var joints = List<Joint>()
  for first in @squares {
    invariant every joint: Joint {
      joints.has(joint) == (has_joint(@squares, joint) and not _rest.has(joint.first))
    }

    (right, bottom) = (first.beside(:right), first.beside(:bottom))
    if @squares.has(right) { joints.push(Joint { first, second: right }) }
    if @squares.has(bottom) { joints.push(Joint { first, second: bottom }) }
  }

  joints
}

pub spec fn is_uncut(sheet: Sheet, step: Step) -> Bool {
  sheet.squares.has(step.from)
    and sheet.squares.has(step.to())
    and are_joined(sheet.cuts, step.from, step.to())
}

// The steps from a square to those that are still joined to it.
pub fn Sheet.steps_from(self, from: Square) -> List<Step> {
  claim if @squares.has(from) {
    every step: Step {
      result.has(step) == (step.from == from and is_uncut(self, step))
    }
  }

  open_steps(@squares, @cuts, from)
}

// Every joint that isn't cut, crossed in each direction.
pub fn Sheet.steps(self) -> List<Step> {
  claim every step: Step { result.has(step) == is_uncut(self, step) }

  @squares.keys().flat_map(square => @steps_from(square))
}

fn open_steps(squares: Set<Square>, cuts: [Joint], from: Square) -> List<Step> {
  claim every step in result {
    step.from == from and squares.has(step.to()) and are_joined(cuts, from, step.to())
  }

  claim every to in squares {
    if are_joined(cuts, from, to) {
      any step in result { step.to() == to }
    }
  }

  steps = Side.all.map(side => Step { from, side })
  steps.filter(step => squares.has(step.to()) and not cuts.has(step.joint()))
}

// Spreads out from `start`, and gives the step by which each square is reached, nearest first.
pub fn Sheet.walk(self, start: Square, may_enter: fn(Square) -> Bool) -> List<Step> {
  spread(@squares, @cuts, start, may_enter).steps
}

// The squares that `walk` reaches, beginning with `start`.
pub fn Sheet.region(self, start: Square, may_enter: fn(Square) -> Bool) -> Set<Square> {
  spread(@squares, @cuts, start, may_enter).reached
}

// Whether uncut paper leads from `start` to `goal`, by squares that may be entered.
pub spec fn reaches(
  sheet: Sheet,
  start: Square,
  goal: Square,
  may_enter: fn(Square) -> Bool,
) -> Bool {
  every part: Set<Square> {
    if part.has(start) and is_closed(sheet.squares, sheet.cuts, part, may_enter) { part.has(goal) }
  }
}

data Spread { reached: Set<Square>, steps: List<Step> }

fn spread(
  squares: Set<Square>,
  cuts: [Joint],
  start: Square,
  may_enter: fn(Square) -> Bool,
) -> Spread {
  claim result.reached.has(start)
  claim every square in result.reached {
    square == start or (squares.has(square) and may_enter(square))
  }

  claim every step in result.steps {
    result.reached.has(step.from)
      and squares.has(step.to())
      and are_joined(cuts, step.from, step.to())
  }

  // It goes wherever the paper leads, and nowhere else.
  claim is_closed(squares, cuts, result.reached, may_enter)
  claim every part: Set<Square> {
    if part.has(start) and is_closed(squares, cuts, part, may_enter) {
      every square in result.reached { part.has(square) }
    }
  }

  // Nothing that it reaches can be lifted away from the start.
  claim every part: Set<Square> {
    if squares.has(start) and comes_away(squares, cuts, part) {
      every square in result.reached { part.has(square) == part.has(start) }
    }
  }

  var reached = Set.of([start]), steps = List<Step>(), next = 0
  while next < reached.size {
    invariant 0 <= next <= reached.size
    invariant every taken in steps {
      reached.has(taken.from)
        and squares.has(taken.to())
        and are_joined(cuts, taken.from, taken.to())
    }

    invariant every i in 0..next {
      every to in squares {
        if are_joined(cuts, reached.key_at(i), to) and may_enter(to) { reached.has(to) }
      }
    }

    spec before = reached
    onward = open_steps(squares, cuts, reached.key_at(next))
    for at, step in onward {
      invariant before.size <= reached.size
      invariant every taken in steps {
        reached.has(taken.from)
          and squares.has(taken.to())
          and are_joined(cuts, taken.from, taken.to())
      }

      invariant every i in 0..before.size { reached.key_at(i) == before.key_at(i) }
      invariant every square in before { reached.has(square) }
      invariant every done in onward[..at] {
        if may_enter(done.to()) { reached.has(done.to()) }
      }

      if may_enter(step.to()) and reached.add(step.to()) { steps.push(step) }
    }

    next += 1
  }

  Spread { reached, steps }
}

spec fn is_closed(
  squares: Set<Square>,
  cuts: [Joint],
  part: Set<Square>,
  may_enter: fn(Square) -> Bool,
) -> Bool {
  every from in part {
    every to in squares {
      if are_joined(cuts, from, to) and may_enter(to) { part.has(to) }
    }
  }
}

pub fn Sheet.after_cutting(self, joints: [Joint]) -> Sheet {
  claim if succeeds {
    identical(result.squares, @squares)
      and result.slit_limit == @slit_limit
      and every joint: Joint {
        result.cuts.has(joint) == (@cuts.has(joint) or joints.has(joint))
      }
  }

  // A cut is refused only if it's off the paper, is a slit too many or takes a piece off.
  claim succeeds
    == ((every joint in joints { has_joint(@squares, joint) })
      and can_bear(self, merged(@cuts, joints)))

  cuts = merged(@cuts, joints)
  own = @joints()
  if not joints.all(joint => own.has(joint)) { fail Refusal.missed }
  @with_cuts(cuts)
}

fn merged(cuts: [Joint], joints: [Joint]) -> List<Joint> {
  claim every joint: Joint { result.has(joint) == (cuts.has(joint) or joints.has(joint)) }
  claim if cuts.all_distinct(joint => joint) { result.all_distinct(joint => joint) }

  var all: List<Joint> = cuts
  for joint in joints {
    if not all.has(joint) { all.push(joint) }
  }

  all
}

spec fn can_bear(sheet: Sheet, cuts: [Joint]) -> Bool {
  slit_starts(cuts).size <= sheet.slit_limit and is_one_piece(sheet.squares, cuts)
}

// Taping the middle of a slit leaves two, so this can run out of slits as well.
pub fn Sheet.after_taping(self, joint: Joint) -> Sheet {
  claim if succeeds {
    identical(result.squares, @squares)
      and result.slit_limit == @slit_limit
      and every other: Joint {
        result.cuts.has(other) == (@cuts.has(other) and other != joint)
      }
  }

  claim succeeds == can_bear(self, @cuts.filter(other => other != joint))

  @with_cuts(@cuts.filter(other => other != joint))
}

fn Sheet.with_cuts(self, take cuts: List<Joint>) -> Sheet {
  proved require cuts.all_distinct(joint => joint)
  proved require every joint in cuts { has_joint(@squares, joint) }

  if count_slits(cuts) > @slit_limit { fail Refusal.out_of_slits }
  if not holds_together(@squares, cuts) { fail Refusal.would_fall_apart }
  Sheet { squares: copy @squares, cuts, slit_limit: @slit_limit }
}

fn holds_together(squares: Set<Square>, cuts: [Joint]) -> Bool {
  claim result == is_one_piece(squares, cuts)

  if squares.is_empty() { return true }
  reached = spread(squares, cuts, squares.key_at(0), _ => true).reached
  squares.all(square => reached.has(square))
}
