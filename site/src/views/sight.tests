// What a page test can see on the stage. Only `put_out_light_with_fold` does anything to the page.
//
// To see that a face is lit and in sight, take a `Sighting` of it, put the light out, and count the
// corners that have dimmed.
import test_tabs { BoundingBox, BrowserTab, TestColor, css }
import ../paint/trimmings { Trimming }
import ../paint/wood { Anatomy }
import ../player { settle, stage_camera, stage_color }
import ../rules/pose { Pose }
import ../rules/toy { Face, Toy }
import ../rules/wrapping { Wrapping }
import ../scene/camera { Camera, Orbit }
import ../scene/frame { Frame }
import ../scene/tiles { hits_at, tiles_of }
import ../scene/vector { Spot }
import ../scene/viewpoint

// Where the stage should have turned to, once it has shown each of these faces in turn.
pub fn angle_after(toy: Toy, faces: [Face]) -> Orbit {
  var angle = Orbit {}
  for face in faces { angle = viewpoint.showing(toy, face, angle) }
  angle
}

// The pixels that are this far from a face's middle, toward each of its corners.
fn spots_on(face: Face, eye: Camera, reach: F64) -> List<Spot> {
  Frame { center, across, down } = Frame.of(Pose.on(face))
  [(reach, reach), (reach, -reach), (-reach, reach), (-reach, -reach)].map(
    ((x, y)) => eye.spot_of(center.plus(across, times: x).plus(down, times: y))
  )
}

pub fn outline_of(face: Face, eye: Camera) -> List<Spot> { spots_on(face, eye, 0.5) }

// These are just inside the face's border, and clear of its pin and its ring.
fn corners_of(face: Face, eye: Camera) -> List<Spot> { spots_on(face, eye, 0.38) }

// The face's middle stands in for any corner that's behind other wood. This asks less than
// `Sighting.of_corners` does, so it's only for a test that meets such a face.
pub fn corners_or_middle(toy: Toy, face: Face, eye: Camera) -> List<Spot> {
  tiles = tiles_of(eye, toy.outside, Map())
  middle = eye.spot_of(Frame.of(Pose.on(face)).center)
  corners_of(face, eye)
    .map(spot => if hits_at(tiles, spot).first()?.subject == :wood(face) { spot } else { middle })
}

// The ears stand on two corners of the crown, so only the other two can be seen to be lit.
pub fn corners_without_ears(toy: Toy, face: Face) -> Int {
  if face == Trimming.horns.face(Anatomy.of(toy)) { 2 } else { 4 }
}

// A test can't read the page's zoom, so this tries 101 of them, from the least to the greatest. It
// gives a camera for each that would have the face wholly on the screen, with nothing over it.
pub fn clear_zooms(tab: BrowserTab, wrapping: Wrapping, face: Face, angle: Orbit) -> List<Camera> {
  stage = tab.bounding_box(css("#stage"))
  awning = BoundingBox { ..tab.bounding_box(css(".counter")), height: 26.0 }
  covers = tab.bounding_boxes(css(".counts, .corner, .gift-tag, .advice")) + [awning]
  plain = stage_camera(tab, wrapping, Orbit { ..angle, zoom: 1.0 })
  eyes = List.filled_by(101, i => Camera { ..plain, scale: plain.scale * (0.5 + F64(i) / 50.0) })
  eyes.filter(eye => outline_of(face, eye).all(spot => {
    dot = BoundingBox { x: stage.x + spot.x, y: stage.y + spot.y, width: 1.0, height: 1.0 }
    0.0 <= spot.x <= stage.width
      and max(0.0, -stage.y) <= spot.y <= stage.height
      and not covers.any(it => it.overlaps(dot))
  }))
}

// The colors at which a face's corners would be, for each zoom that the page might have.
pub type Sighting { stage_height: F64, zooms: List<List<(Spot, TestColor)>> }

pub fn Sighting.of(tab: BrowserTab, zooms: [List<Spot>]) -> Sighting {
  Sighting {
    stage_height: tab.bounding_box(css("#stage")).height,
    zooms: zooms.map(spots => spots.map(spot => (spot, stage_color(tab, spot)))),
  }
}

// A face's own four corners, at each zoom that would have it in the clear.
pub fn Sighting.of_corners(
  tab: BrowserTab,
  wrapping: Wrapping,
  face: Face,
  angle: Orbit,
) -> Sighting {
  Sighting.of(tab, clear_zooms(tab, wrapping, face, angle).map(eye => corners_of(face, eye)))
}

// Choosing Fold puts away any answer that names a face. Fold then stays chosen.
pub fn put_out_light_with_fold(tab: BrowserTab) {
  tab.press("3")
  settle()
}

// The most corners, at any one zoom, that were yellower than they are now.
pub fn Sighting.corners_dimmed(self, tab: BrowserTab) -> Int {
  // If the stage had been resized, pixels would have changed for that reason.
  expect tab.bounding_box(css("#stage")).height == @stage_height
  dimmed = @zooms.map(
    corners => corners.count(((spot, color)) => is_yellower(color, stage_color(tab, spot)))
  )
  dimmed.max() else 0
}

// A lit face that's behind loose paper is too pale for `is_yellow`, so it's compared with itself
// unlit. The white outline of a hint doesn't pass this.
fn is_yellower(color: TestColor, other: TestColor) -> Bool {
  color.g - color.b > other.g - other.b + 10
}

// A grid of the stage's pixels, once it's still. It changes with the least zoom, and with a light.
pub fn snapshot(tab: BrowserTab) -> List<TestColor> {
  settle()
  box = tab.bounding_box(css("#stage"))
  List.filled_by(81, i => stage_color(tab, Spot {
    x: box.width * F64(1 + i % 9) / 10.0,
    y: box.height * F64(1 + i / 9) / 10.0,
  }))
}

pub fn wood_in(pixels: [TestColor]) -> Int { pixels.count(color => color.a == 255) }
