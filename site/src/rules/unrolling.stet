// Designs a sheet backward: it papers a toy one square at a time, and notes where each square would
// be if the paper were unrolled. Squares that are neighbors there but not on the toy need a slit.
import random { Rng }
import ./pose { Bend, Pose }
import ./sheet { Joint, Side, Square, Step }
import ./space { Point }
import ./toy { Toy }
import ./wrapping { Poses }

pub const first_square = Square { column: 0, row: 0 }

// Squares are laid roughly as they're offered. One waits this many more turns at random, for going
// around an edge, and for starting a slit. These were tuned so that few tries come to nothing.
const random_wait = 12
const edge_wait = 6
const slit_wait = 30

// The squares are counted from `first_square`, so a column or a row may be negative.
pub data Net { poses: Poses = Map(), cuts: Set<Joint> = Set(), slit_count: Int = 0 }

// A square that could be laid next. It would be parted from its neighbors at `cuts`.
data Offer { square: Square, pose: Pose, turn: Int, neighbors: Int = 0, cuts: List<Joint> = [] }

// A face is known here by its center.
type Draft { faces: Set<Point>, bare: Set<Point>, net: Net = Net {}, offers: List<Offer> = [] }

// Covers every face, with `spare` squares over. It gives up if it needs more paper or more slits.
pub fn unrolled(toy: Toy, first: Pose, spare: Int, most_slits: Int, edit dice: Rng) -> Net? {
  faces = Set.of(toy.outside.map(face => face.center()))
  var draft = Draft { faces, bare: faces }
  draft.lay(Offer { square: first_square, pose: first, turn: 0 }, edit dice)
  while draft.net.poses.size < faces.size + spare {
    draft.lay(try draft.best_offer(most_slits), edit dice)
    if draft.net.poses.size + draft.bare.size > faces.size + spare { return none }
  }

  draft.net
}

// A spare square is spent on getting to bare wood, or at the end on filling a notch in the sheet.
fn Draft.best_offer(self, most_slits: Int) -> Offer? {
  affordable = @offers.filter(offer => @net.slit_count + @net.new_slits(offer.cuts) <= most_slits)
  if @bare.is_empty() {
    return affordable.min_by(offer => (-offer.neighbors, offer.turn))
  }

  useful = affordable.filter(offer => @bare.has(offer.pose.center))
  useful.min_by(offer => offer.turn + slit_wait * @net.new_slits(offer.cuts))
    else affordable.filter(offer => @leads_to_bare_wood(offer)).min_by(offer => offer.turn)
}

fn Draft.leads_to_bare_wood(self, offer: Offer) -> Bool {
  Side.all.any(
    side => not @net.poses.has(offer.square.beside(side))
      and @bare.has(@landing(offer.pose, side).center)
  )
}

fn Draft.landing(self, pose: Pose, side: Side) -> Pose {
  Bend.all.map(bend => pose.beyond(side, bend)).first_where(next => @faces.has(next.center))
    else panic("every edge leads to a face")
}

fn Draft.lay(edit self, laid: Offer, edit dice: Rng) {
  @net.slit_count += @net.new_slits(laid.cuts)
  for joint in laid.cuts { _ = @net.cuts.add(joint) }
  @net.poses[laid.square] = laid.pose
  _ = @bare.swap_remove(laid.pose.center)

  @offers.retain(offer => offer.square != laid.square)
  for side in Side.all {
    square = laid.square.beside(side)
    if @net.poses.has(square) { continue }
    pose = @landing(laid.pose, side)
    wait = dice.below(random_wait) + if pose.out == laid.pose.out { 0 } else { edge_wait }
    @offers.push(Offer { square, pose, turn: @net.poses.size + wait })
    for edit offer in @offers {
      if offer.square == square { offer = @net.fitted(offer) }
    }
  }
}

fn Net.fitted(self, offer: Offer) -> Offer {
  steps =
    Side.all.map(side => Step { from: offer.square, side }).filter(step => @poses.has(step.to()))
  parted = steps.filter(
    step => not Bend.all.any(bend => offer.pose.beyond(step.side, bend) == @poses[step.to()])
  )
  Offer { ..offer, neighbors: steps.size, cuts: parted.map(step => step.joint()) }
}

// A cut that lengthens a slit is free, and one that joins two saves one.
fn Net.new_slits(self, cuts: [Joint]) -> Int {
  cuts.sum(joint => 1 - [-1, 1].count(steps => @cuts.has(along(joint, steps))))
}

pub fn Net.slits(self) -> List<List<Joint>> {
  @cuts.keys().filter(joint => not @cuts.has(along(joint, -1))).map(start => {
    var slit: List<Joint> = [start]
    while @cuts.has(along(start, slit.size)) { slit.push(along(start, slit.size)) }
    slit
  })
}

// Whether one long cut could run two slits together. A player who did that at the slit limit might
// be unable to tape them apart, and the hints would go in circles.
pub fn Net.has_slits_in_line(self) -> Bool {
  @cuts.any(cut => {
    var steps = 1
    while @is_whole(along(cut, steps)) { steps += 1 }
    steps > 1 and @cuts.has(along(cut, steps))
  })
}

// Paper that runs all around a hole lets one crease undo another. This counts by Euler's formula.
pub fn Net.has_hole(self) -> Bool {
  var joints = 0, inner_corners = 0
  for from, _ in @poses {
    pair = [Side.right, :bottom].map(side => Step { from, side }.joint())
    joints += pair.count(joint => @is_whole(joint))
    if pair.all(joint => @is_whole(joint) and @is_whole(along(joint, 1))) { inner_corners += 1 }
  }

  @poses.size - joints + inner_corners != 1
}

fn Net.is_whole(self, joint: Joint) -> Bool {
  @poses.has(joint.first) and @poses.has(joint.second) and not @cuts.has(joint)
}

// The joint that's this many squares farther down the same line of the grid.
fn along(joint: Joint, steps: Int) -> Joint {
  Joint { first, second } = joint
  (columns, rows) = (steps * (second.row - first.row), steps * (second.column - first.column))
  Joint {
    first: Square { column: first.column + columns, row: first.row + rows },
    second: Square { column: second.column + columns, row: second.row + rows },
  }
}
