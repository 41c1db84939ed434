// Finds an angle and a zoom at which a face can be seen.
import ../rules/pose { Pose }
import ../rules/toy { Face, Toy }
import ./camera { Camera, Focus, Orbit, least_zoom }
import ./frame { Frame }
import ./tiles { Tile, hits_at, tiles_of }
import ./vector { Spot, Vector }

// A face is kept this many pixels from the picture's edge, and from anything that's over it.
const margin = 8.0

// A rectangle, in pixels from the picture's top left corner.
pub data Area { left: F64, top: F64, right: F64, bottom: F64 }

// The stage, with the parts of it that the page has put something over.
pub data Picture { size: Spot, hidden: List<Area> }

// Stays put if the face is in plain sight, and otherwise goes to the nearest corner view that has
// it.
pub fn showing(toy: Toy, face: Face, current: Orbit) -> Orbit {
  yaws = [-2.59, -2.14, -1.0, -0.55, 0.55, 1.0, 2.14, 2.59]

  // The steep pitch looks up between four legs.
  var corners =
    yaws.flat_map(yaw => [0.45, -0.45, -1.25].map(pitch => Orbit { ..current, yaw, pitch }))
  corners.sort_with((a, b) => closeness(a, current) > closeness(b, current))
  ([current] + corners).first_where(orbit => is_in_plain_sight(toy, face, orbit)) else current
}

fn lens_for(orbit: Orbit) -> Camera {
  Camera(orbit, Focus { center: Vector {}, radius: 1.0 }, Spot { x: 100.0, y: 100.0 })
}

fn closeness(a: Orbit, b: Orbit) -> F64 { lens_for(a).toward_eye.dot(lens_for(b).toward_eye) }

fn is_in_plain_sight(toy: Toy, face: Face, orbit: Orbit) -> Bool {
  lens = lens_for(orbit)
  if Vector.along(face.normal).dot(lens.toward_eye) < 0.3 { return false }
  middle = lens.spot_of(Vector.at(face.center()).scaled(0.5))
  hits_at(tiles_of(lens, toy.outside, Map()), middle).first()?.subject == :wood(face)
}

// Zooms out only as far as it takes to have the whole face in the clear.
pub fn fitting(picture: Picture, focus: Focus, face: Face, current: Orbit) -> Orbit {
  var orbit = current
  while orbit.zoom > least_zoom
      and not picture.is_clear_at(area_of(face, Camera(orbit, focus, picture.size))) {
    orbit = orbit.zoomed(0.95)
  }

  orbit
}

fn area_of(face: Face, lens: Camera) -> Area {
  Tile { center, across, down, .. } = Tile(lens, :wood(face), Frame.of(Pose.on(face)))
  x = (across.x.abs() + down.x.abs()) / 2.0 + margin
  y = (across.y.abs() + down.y.abs()) / 2.0 + margin
  Area { left: center.x - x, top: center.y - y, right: center.x + x, bottom: center.y + y }
}

fn Picture.is_clear_at(self, area: Area) -> Bool {
  Area { left, top, right, bottom } = area
  is_inside = left >= 0.0 and top >= 0.0 and right <= @size.x and bottom <= @size.y
  is_inside
    and not @hidden.any(
      it => it.left < right and left < it.right and it.top < bottom and top < it.bottom
    )
}
