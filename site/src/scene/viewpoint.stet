// Finds an angle from which a face can be seen.
import ../rules/toy { Face, Toy }
import ./camera { Camera, Focus, Orbit }
import ./tiles { hits_at, tiles_of }
import ./vector { Spot, Vector }

// Stays put if the face is in plain sight, and otherwise goes to the nearest corner view that has
// it.
pub fn showing(toy: Toy, face: Face, current: Orbit) -> Orbit {
  yaws = [-2.59, -2.14, -1.0, -0.55, 0.55, 1.0, 2.14, 2.59]

  // The steep pitch looks up between four legs.
  var corners =
    yaws.flat_map(yaw => [0.45, -0.45, -1.25].map(pitch => Orbit { ..current, yaw, pitch }))
  corners.sort_with((a, b) => closeness(a, current) > closeness(b, current))
  ([current] + corners).first_where(orbit => is_in_plain_sight(toy, face, orbit)) else current
}

fn lens_for(orbit: Orbit) -> Camera {
  Camera(orbit, Focus { center: Vector {}, radius: 1.0 }, Spot { x: 100.0, y: 100.0 })
}

fn closeness(a: Orbit, b: Orbit) -> F64 { lens_for(a).toward_eye.dot(lens_for(b).toward_eye) }

fn is_in_plain_sight(toy: Toy, face: Face, orbit: Orbit) -> Bool {
  lens = lens_for(orbit)
  if Vector.along(face.normal).dot(lens.toward_eye) < 0.3 { return false }
  middle = lens.spot_of(Vector.at(face.center()).scaled(0.5))
  hits_at(tiles_of(lens, toy.outside, Map()), middle).first()?.subject == :wood(face)
}
