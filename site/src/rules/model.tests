// A slow, plain model of the rules in README.md. It knows a square only by its four corners, and
// takes nothing from the code but the pose of a first touch.
import ./helpers { below, right_of }
import ./moves { Move }
import ./pose { Pose }
import ./sheet { Joint, Side, Square, Step }
import ./space { Direction, Point }
import ./toy { Face }
import ./wrapping { Wrapping }

// Where a square's top left corner is, and the ways to the next corners, in half cubes.
pub data Patch { corner: Point, across: Point, down: Point }
pub type Paper = Map<Square, Patch>
pub data Model { cubes: List<Point>, cuts: Set<Joint>, slit_limit: Int, paper: Paper, pin: Square }

const origin = Point { x: 0, y: 0, z: 0 }

fn plus(a: Point, b: Point, times: Int = 1) -> Point {
  Point { x: a.x + b.x * times, y: a.y + b.y * times, z: a.z + b.z * times }
}

fn unit(direction: Direction) -> Point { Point { x: direction.x, y: direction.y, z: direction.z } }

pub fn Patch.of(pose: Pose) -> Patch {
  (across, down) = (unit(pose.across), unit(pose.down))
  Patch { corner: plus(plus(pose.center, across, times: -1), down, times: -1), across, down }
}

pub fn Model.of(wrapping: Wrapping) -> Model {
  paper = Map.of_pairs(wrapping.poses.map((square, pose) => (square, Patch.of(pose))))
  Model {
    cubes: wrapping.toy.cubes,
    cuts: Set.of(wrapping.sheet.cuts),
    slit_limit: wrapping.sheet.slit_limit,
    paper,
    pin: wrapping.pin,
  }
}

fn Patch.at(self, columns: Int, rows: Int) -> Point {
  plus(plus(@corner, @across, times: 2 * columns), @down, times: 2 * rows)
}

fn Patch.corners(self) -> [Point; 4] { [@at(0, 0), @at(1, 0), @at(0, 1), @at(1, 1)] }

fn Patch.touches(self, cube: Point) -> Bool {
  @corners().all(corner => {
    Point { x, y, z } = plus(corner, cube, times: -2)
    x.abs() == 1 and y.abs() == 1 and z.abs() == 1
  })
}

fn Patch.lies_on(self, face: Face) -> Bool {
  @touches(face.cube) and @touches(plus(face.cube, unit(face.normal)))
}

// A square is in the air, on a face or inside the wood if it touches 0, 1 or 2 cubes.
fn Model.cubes_against(self, patch: Patch) -> Int { @cubes.count(cube => patch.touches(cube)) }

fn Model.joined_to(self, square: Square) -> List<Square> {
  around = [(1, 0), (0, 1), (-1, 0), (0, -1)].map(((columns, rows)) => Square {
    column: square.column + columns,
    row: square.row + rows,
  })

  around.filter(
    other => @paper.has(other)
      and not @cuts.has(Joint { first: square, second: other })
      and not @cuts.has(Joint { first: other, second: square })
  )
}

// The ends of the edge that a square shares with its neighbor.
fn edge(patch: Patch, own: Square, other: Square) -> (Point, Point) {
  (columns, rows) = (other.column - own.column, other.row - own.row)
  (patch.at(max(columns, 0), max(rows, 0)), patch.at(1 + min(columns, 0), 1 + min(rows, 0)))
}

pub fn Model.is_parted(self, joint: Joint) -> Bool {
  Joint { first, second } = joint
  edge(@paper[first], first, second) != edge(@paper[second], second, first)
}

fn Model.is_torn(self, paper: Paper) -> Bool {
  paper.any((a, patch) => @joined_to(a).any(b => edge(patch, a, b) != edge(paper[b], b, a)))
}

fn Model.piece(self, start: Square, is_inside: fn(Square) -> Bool) -> Set<Square> {
  var found = Set<Square>(), waiting: List<Square> = [start]
  while waiting.pop() is some(square) {
    if is_inside(square) and found.add(square) { waiting.append(@joined_to(square)) }
  }

  found
}

// The paper that swings with `to` when the sheet is creased between `from` and `to`.
fn Model.flap(self, from: Square, to: Square) -> Set<Square> {
  held = @piece(from, square => distance(square, from) < distance(square, to))
  @piece(to, square => not held.has(square))
}

fn distance(a: Square, b: Square) -> Int { (a.column - b.column).abs() + (a.row - b.row).abs() }

// Every place for `to` in which it's still joined to `from`, and isn't doubled back on it.
fn swings(near: Patch, from: Square, to: Square) -> List<Patch> {
  (columns, rows) = (to.column - from.column, to.row - from.row)
  (start, _) = edge(near, from, to)
  (onward, axis) = if rows == 0 { (near.across, near.down) } else { (near.down, near.across) }
  ways = Direction.all
    .map(direction => unit(direction))
    .filter(way => way != axis and plus(way, axis) != origin and plus(way, onward) != origin)
  ways.map(way => {
    corner = plus(start, way, times: 2 * min(columns + rows, 0))
    if rows == 0 {
      Patch { ..near, corner, across: way }
    } else {
      Patch { ..near, corner, down: way }
    }
  })
}

fn smoothed(paper: Paper, flap: Set<Square>, root: Square, patch: Patch) -> Paper {
  var next = copy paper
  for square in flap {
    next[square] = Patch {
      ..patch,
      corner: patch.at(square.column - root.column, square.row - root.row),
    }
  }

  next
}

// Every untorn way for a flap to lie, once its root is in place and all that met wood has ridden
// up it. This tries the creases in every order.
fn Model.ways_to_lay(self, flap: Set<Square>, root: Square, patch: Patch) -> List<Paper> {
  var tried: List<Paper> = [smoothed(@paper, flap, root, patch)], ways = List<Paper>(), next = 0
  while next < tried.size {
    paper = copy tried[next]
    next += 1
    buried = flap.filter(square => @cubes_against(paper[square]) == 2)
    if buried.is_empty() and not @is_torn(paper) { ways.push(paper) }
    for to in buried {
      for from in @joined_to(to).filter(square => flap.has(square) and not buried.has(square)) {
        rest = @flap(from, to).filter(square => flap.has(square))
        if rest.has(root) { continue }
        for clear in swings(paper[from], from, to).filter(it => @cubes_against(it) < 2) {
          ridden = smoothed(paper, rest, to, clear)
          if not tried.has(ridden) { tried.push(ridden) }
        }
      }
    }
  }

  ways
}

fn Model.after_swinging(self, hinge: Step, is_goal: fn(Patch) -> Bool) -> List<Model> {
  (from, to) = (hinge.from, hinge.to())
  flap = @flap(from, to)
  if not @joined_to(from).has(to) or flap.has(@pin) or @cubes_against(@paper[@pin]) == 0 {
    return []
  }

  goals = swings(@paper[from], from, to).filter(is_goal)
  goals.flat_map(patch => @ways_to_lay(flap, to, patch)).map(paper => Model { ..self, paper })
}

// Runs along each line of the grid, and counts the times that the scissors go in.
pub fn Model.slits(self) -> Int {
  size = @paper.keys().map(square => max(square.column, square.row) + 1).max() else 0
  var marks = ""
  for line in 0..size {
    for along in 0..=size {
      marks += if @cuts.has(right_of(line, along)) { "x" } else { " " }
    }

    for along in 0..=size {
      marks += if @cuts.has(below(along, line)) { "x" } else { " " }
    }
  }

  marks.words().list().size
}

fn Model.with_cuts(self, cuts: Set<Joint>) -> List<Model> {
  next = Model { ..self, cuts }
  is_whole = next.piece(@pin, _ => true).size == @paper.size and not next.is_torn(@paper)
  if is_whole and next.slits() <= @slit_limit { [next] } else { [] }
}

// All that a move may lead to. If there's nothing, it has to be refused.
pub fn Model.after(self, move: Move) -> List<Model> {
  match move {
    :place(touch) => {
      ways = @ways_to_lay(Set.of(@paper.keys()), touch.square, Patch.of(touch.pose()))
      ways.map(paper => Model { ..self, paper, pin: touch.square })
    }
    :fold(hinge) => @after_swinging(hinge, patch => @cubes_against(patch) == 1)
    :unfold(hinge) => {
      near = @paper[hinge.from]
      @after_swinging(hinge, patch => patch.across == near.across and patch.down == near.down)
    }
    :cut(joints) => @with_cuts(Set.of(@cuts.keys() + joints))
    :tape(joint) => @with_cuts(@cuts.filter(other => other != joint))
    :hold(_) => panic("no rule says where a lifted sheet hangs")
  }
}

// "Tape all" leaves a joint cut only if, following its slit either way, the sides come apart.
pub fn Model.all_taped(self) -> Model {
  Model { ..self, cuts: @cuts.filter(joint => @opens_along(joint, 1) or @opens_along(joint, -1)) }
}

fn Model.opens_along(self, joint: Joint, way: Int) -> Bool {
  Square { column, row } = joint.first
  next = if joint == below(column, row) {
    below(column + way, row)
  } else {
    right_of(column, row + way)
  }

  @cuts.has(joint) and (@is_parted(joint) or @opens_along(next, way))
}

fn Model.is_on_wood(self, square: Square) -> Bool { @cubes_against(@paper[square]) == 1 }

fn Model.hinges(self) -> List<Step> {
  steps = @paper.keys().flat_map(from => Side.all.map(side => Step { from, side }))
  steps.filter(step => @joined_to(step.from).has(step.to()))
}

fn Model.hinges_off_the_wood(self) -> List<Step> {
  @hinges().filter(hinge => @is_on_wood(hinge.from) and not @is_on_wood(hinge.to()))
}

// Whether a loose square is in a flap that can be folded, or another in one that can be opened.
pub fn Model.can_move(self, square: Square) -> Bool {
  if not @is_on_wood(square) {
    return @hinges_off_the_wood().any(
      hinge => @flap(hinge.from, hinge.to()).has(square) and not @after(:fold(hinge)).is_empty()
    )
  }

  @hinges().any(hinge => {
    (near, far) = (@paper[hinge.from], @paper[hinge.to()])
    is_bent = near.across != far.across or near.down != far.down
    is_bent and @flap(hinge.from, hinge.to()).has(square) and not @after(:unfold(hinge)).is_empty()
  })
}

// Whether one fold can bring a square from beside this face onto it.
pub fn Model.can_cover(self, face: Face) -> Bool {
  @hinges_off_the_wood().any(hinge => {
    is_beside = swings(@paper[hinge.from], hinge.from, hinge.to()).any(patch => patch.lies_on(face))
    is_beside and not @after(:fold(hinge)).is_empty()
  })
}

// The bare faces that one fold off the wood would cover, whichever way its flap rides.
pub fn Model.coverable(self, faces: [Face]) -> List<Face> {
  folds = @hinges_off_the_wood().map(hinge => @after(:fold(hinge))).filter(it => not it.is_empty())
  faces.filter(face => not @covers(face) and folds.any(ways => ways.all(way => way.covers(face))))
}

pub fn Model.covers(self, face: Face) -> Bool { @paper.any((_, patch) => patch.lies_on(face)) }
