// The sheet as it lies flat: its squares, the joints between them and the slits cut in it.
import json { Json }
import ./refusal { Refusal }

pub table Side | columns: Int | rows: Int {
  right        | 1            | 0
  bottom       | 0            | 1
  left         | -1           | 0
  top          | 0            | -1
}

Side is Json

pub data Square { column: Int, row: Int }
Square is Json

pub fn Square.beside(self, side: Side) -> Square {
  Square { column: @column + side.columns, row: @row + side.rows }
}

// The edge that two squares share. `second` is to the right of `first`, or below it.
pub data Joint { first: Square, second: Square }
Joint is Json

// A joint as it's crossed in one direction, by leaving `from` through its `side`.
pub data Step { from: Square, side: Side }
Step is Json

pub fn Step.to(self) -> Square { @from.beside(@side) }

pub fn Step.joint(self) -> Joint {
  match @side {
    :right | :bottom => Joint { first: @from, second: @to() }
    :left | :top => Joint { first: @to(), second: @from }
  }
}

// Whether this joint carries on in a straight line from the end of `other`.
fn Joint.continues(self, other: Joint) -> Bool {
  if @first.row == @second.row {
    other.first.row == other.second.row
      and @first.column == other.first.column
      and @first.row == other.first.row + 1
  } else {
    other.first.row != other.second.row
      and @first.row == other.first.row
      and @first.column == other.first.column + 1
  }
}

// A slit is a straight run of cut joints, however long, so this counts the joints that begin one.
fn count_slits(cuts: [Joint]) -> Int {
  cuts.count(joint => not cuts.any(other => joint.continues(other)))
}

pub type Sheet {
  pub readonly squares: Set<Square>,
  pub readonly cuts: List<Joint>,
  pub readonly slit_limit: Size,
}
  claim count_slits(@cuts) <= @slit_limit

// Each # of the picture is a square.
pub fn Sheet.new(picture: Str, slit_limit: Size) -> Sheet {
  claim result.cuts.is_empty() and result.slit_limit == slit_limit

  var squares = Set<Square>()
  for row, line in picture.lines() {
    for column, mark in line.bytes {
      if mark == '#' { squares.add(Square { column, row }) }
    }
  }

  Sheet { squares, cuts: [], slit_limit }
}

pub fn Sheet.columns(self) -> Int { @squares.map(square => square.column + 1).max() else 0 }
pub fn Sheet.rows(self) -> Int { @squares.map(square => square.row + 1).max() else 0 }
pub fn Sheet.slit_count(self) -> Int { count_slits(@cuts) }

// Every joint of the sheet, cut or not.
pub fn Sheet.joints(self) -> List<Joint> {
  steps =
    @squares.keys().flat_map(from => [Step { from, side: :right }, Step { from, side: :bottom }])
  steps.filter(step => @squares.has(step.to())).map(step => step.joint())
}

// The steps from a square to those that are still joined to it.
pub fn Sheet.steps_from(self, from: Square) -> List<Step> {
  steps = Side.all.map(side => Step { from, side })
  steps.filter(step => @squares.has(step.to()) and not @cuts.has(step.joint()))
}

// Spreads out from `start`, and gives the step by which each square is reached, nearest first.
pub fn Sheet.walk(self, start: Square, may_enter: fn(Square) -> Bool) -> List<Step> {
  var reached = Set.of([start]), steps = List<Step>(), next = 0
  while next < reached.size {
    for step in @steps_from(reached.key_at(next)) {
      if may_enter(step.to()) and reached.add(step.to()) { steps.push(step) }
    }

    next += 1
  }

  steps
}

// The squares that `walk` reaches, beginning with `start`.
pub fn Sheet.region(self, start: Square, may_enter: fn(Square) -> Bool) -> List<Square> {
  [start] + @walk(start, may_enter).map(step => step.to())
}

pub fn Sheet.after_cutting(self, joints: [Joint]) -> Sheet {
  claim if succeeds {
    identical(result.squares, @squares)
      and result.slit_limit == @slit_limit
      and every joint: Joint {
        result.cuts.has(joint) == (@cuts.has(joint) or joints.has(joint))
      }
  }

  own = @joints()
  var cuts = copy @cuts
  for joint in joints {
    if not own.has(joint) { fail Refusal.missed }
    if not cuts.has(joint) { cuts.push(joint) }
  }

  sheet = @with_cuts(cuts)
  if not sheet.is_one_piece() { fail Refusal.would_fall_apart }
  sheet
}

// Taping the middle of a slit leaves two, so this can run out of slits as well.
pub fn Sheet.after_taping(self, joint: Joint) -> Sheet {
  claim if succeeds {
    identical(result.squares, @squares)
      and result.slit_limit == @slit_limit
      and every other: Joint {
        result.cuts.has(other) == (@cuts.has(other) and other != joint)
      }
  }

  @with_cuts(@cuts.filter(other => other != joint))
}

fn Sheet.with_cuts(self, take cuts: List<Joint>) -> Sheet {
  if count_slits(cuts) > @slit_limit { fail Refusal.out_of_slits }
  Sheet { squares: copy @squares, cuts, slit_limit: @slit_limit }
}

fn Sheet.is_one_piece(self) -> Bool {
  @squares.is_empty() or @region(@squares.key_at(0), _ => true).size == @squares.size
}
