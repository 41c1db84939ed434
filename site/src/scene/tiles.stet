// The toy and its paper as parallelograms on the screen. The same list is painted and pointed at.
import ../rules/pose { Pose }
import ../rules/sheet { Square }
import ../rules/toy { Face, Toy }
import ./camera { Camera }
import ./frame { Frame }
import ./vector { Spot, Vector }

// A ghost is the outline of a square where a move would leave it.
pub type Subject = wood(Face) | paper(Square) | ghost

pub data Tile {
  subject: Subject,
  center: Spot,
  across: Spot,
  down: Spot,
  nearness: F64 = 0.0,
  shade: F64 = 0.0,  // This runs from 0 in full light to 1.
  shows_front: Bool = true,
}

pub fn Tile.new(camera: Camera, subject: Subject, frame: Frame) -> Tile {
  shows_front = frame.out().dot(camera.toward_eye) > 0.0
  seen_side = frame.out().scaled(if shows_front { 1.0 } else { -1.0 })
  lamp = camera.toward_eye.scaled(0.7).plus(camera.up, times: 0.58).plus(camera.right, times: -0.42)
  Tile {
    subject,
    center: camera.spot_of(frame.center),
    across: camera.offset_of(frame.across),
    down: camera.offset_of(frame.down),
    nearness: frame.center.dot(camera.toward_eye),
    shade: (0.75 - seen_side.dot(lamp)).clamp(0.0, 1.0),
    shows_front,
  }
}

// The tiles from farthest to nearest. For squares of one grid, sorting by their centers is exact.
pub fn tiles_of(
  camera: Camera,
  wood: [Face],
  paper: Map<Square, Frame>,
  ghosts: [Pose] = [],
) -> List<Tile> {
  var tiles = wood.map(face => Tile(camera, :wood(face), Frame.of(Pose.on(face))))
  tiles.retain(tile => tile.shows_front)
  for square, frame in paper { tiles.push(Tile(camera, :paper(square), frame)) }
  for pose in ghosts { tiles.push(Tile(camera, :ghost, Frame.of(pose))) }

  // Layers in one place have to keep their order in spite of rounding.
  for i in 0..tiles.size { tiles[i].nearness += F64(i) * 0.00001 }
  tiles.sort_with((a, b) => a.nearness < b.nearness)
  tiles
}

// What a pointer is on, and where in it, from 0 to 1 across and down.
pub data Hit { subject: Subject, within: Spot }

fn Tile.hit(self, spot: Spot) -> Hit? {
  area = @across.x * @down.y - @across.y * @down.x
  (dx, dy) = (spot.x - @center.x, spot.y - @center.y)
  x = (dx * @down.y - dy * @down.x) / area + 0.5
  y = (dy * @across.x - dx * @across.y) / area + 0.5
  if 0.0 <= x <= 1.0 and 0.0 <= y <= 1.0 {
    Hit { subject: @subject, within: Spot { x, y } }
  } else {
    none
  }
}

// All the wood and paper under a spot, nearest first.
pub fn hits_at(tiles: [Tile], spot: Spot) -> List<Hit> {
  tiles.filter_map(tile => tile.hit(spot)).filter(hit => hit.subject != :ghost).reversed()
}
