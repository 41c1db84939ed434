import random
import test_tabs { BoundingBox, BrowserTab, TestColor, css, wait }
import ../paint/trimmings { Trimming }
import ../paint/wood { Anatomy }
import ../player {
  Save, calf, counts, is_on_screen, is_yellow, on_stage, open_shop, open_shop_at, pick_ring,
  pick_square, placed_calf, press_stage, says, scroll_down_to_hint, scroll_to_top, settle,
  stage_camera, stage_color, store, take_hints, visit,
}
import ../rules/folding { Touch }
import ../rules/helpers
import ../rules/moves { Move }
import ../rules/pose { Pose }
import ../rules/presents { Present }
import ../rules/sheet { Square }
import ../rules/tally { Tally }
import ../rules/toy { Face }
import ../rules/wrapping { Wrapping }
import ../scene/camera { Camera, Focus, Orbit }
import ../scene/frame { Frame }
import ../scene/vector { Spot, Vector }
import ../scene/viewpoint

with test_tabs

test "a hint's yellow face shows when there's paper on it" {
  (tab, puzzle) = (open_shop(), Present.calf.puzzle())
  pick_ring(tab)
  flat = placed_calf()
  pick_square(tab, 7, 4)
  slid = moves.after(flat, :place(Touch { ..puzzle.touch, square: Square { column: 7, row: 4 } }))
  shoulder = on_stage(tab, slid, 2.35, 1.35, 0.5)
  settle()
  expect not is_yellow(stage_color(tab, shoulder))
  tab.click("Hint")
  settle()
  expect says(tab, "on the yellow face") and is_yellow(stage_color(tab, shoulder))
}

test "the face that a hint names is seen to be yellow, wherever the paper and the camera are" {
  set_time_limit(3m)
  (tab, present) = (open_shop(), each(Present.all))
  puzzle = present.puzzle()
  face = puzzle.touch.face
  others = puzzle.sheet.squares.keys().filter(square => square != puzzle.touch.square)
  var dice = random.new(u64(Int(present)))
  for is_covered in [false, true] {
    square = others[dice.below(others.size)]
    move: Move = if is_covered {
      :place(Touch { square, face, quarters: dice.below(4) })
    } else {
      :hold(square)
    }

    store(tab, Save.of_game(present, [move]))
    tab.reload()
    settle()

    // This turns the face away by anything from a quarter to three quarters.
    drag = 175.0 + 350.0 * dice.float()
    press_stage(tab, Spot { x: 200.0, y: 300.0 }, drag: drag)
    tab.click("Hint")
    settle()

    orbit = viewpoint.showing(puzzle.toy, face, Orbit {}.dragged(drag, 0.0))
    eye = stage_camera(tab, moves.after(puzzle.start(), move), orbit)

    // A corner of the face is clear of the pin and the blue ring.
    corner = Vector.at(face.cube).plus(Vector { x: 0.35, y: 0.35, z: 0.5 })
    expect says(tab, "on the yellow face") and is_yellow(stage_color(tab, eye.spot_of(corner)))
  }
}

// Twelve notches go as far as it will.
fn zoom_in(tab: BrowserTab, notches: Int = 12) {
  for _ in 0..notches { tab.scroll_by(css("#stage"), 0.0, -100.0) }
  tab.hover(css(".advice"))
}

// A lit face that's behind loose paper is too pale for `is_yellow`, so it's compared with itself
// unlit. The white outline of a hint doesn't pass this.
fn is_yellower(color: TestColor, other: TestColor) -> Bool {
  color.g - color.b > other.g - other.b + 10
}

// The pixels that are this far from a face's middle, toward each of its corners.
fn spots_on(face: Face, eye: Camera, reach: F64) -> List<Spot> {
  Frame { center, across, down } = Frame.of(Pose.on(face))
  [(reach, reach), (reach, -reach), (-reach, reach), (-reach, -reach)].map(
    ((x, y)) => eye.spot_of(center.plus(across, times: x).plus(down, times: y))
  )
}

// The pixels by a face's corners. Its middle stands in for any that's behind other wood.
fn spots_in_view(wrapping: Wrapping, face: Face, eye: Camera) -> List<Spot> {
  tiles = tiles_of(eye, wrapping.toy.outside, Map())
  middle = eye.spot_of(Frame.of(Pose.on(face)).center)
  spots_on(face, eye, 0.38)
    .map(spot => if hits_at(tiles, spot).first()?.subject == :wood(face) { spot } else { middle })
}

// Whether the face is lit at all four corners, at some zoom that has it wholly on the screen with
// nothing over it, and is at least `share` of the greatest such zoom. This puts the light out, to
// see which pixels change.
fn is_lit_in_sight(
  tab: BrowserTab,
  wrapping: Wrapping,
  face: Face,
  angle: Orbit,
  share: F64 = 0.0,
) -> Bool {
  stage = tab.bounding_box(css("#stage"))
  awning = BoundingBox { ..tab.bounding_box(css(".counter")), height: 26.0 }
  covers = tab.bounding_boxes(css(".counts, .corner, .gift-tag, .advice")) + [awning]
  (ball, edge) = (Focus.on(wrapping), Spot { x: stage.width, y: stage.height })
  eyes = List.filled_by(101, i => Camera(Orbit { ..angle, zoom: 0.5 + F64(i) / 50.0 }, ball, edge))
  clear = eyes.filter(eye => spots_on(face, eye, 0.5).all(spot => {
    dot = BoundingBox { x: stage.x + spot.x, y: stage.y + spot.y, width: 1.0, height: 1.0 }
    0.0 <= spot.x <= edge.x
      and max(0.0, -stage.y) <= spot.y <= edge.y
      and not covers.any(it => it.overlaps(dot))
  }))

  largest = clear.last() else return false
  large = clear.filter(eye => eye.scale >= share * largest.scale)
  lit = large.map(
    eye => spots_in_view(wrapping, face, eye).map(spot => (spot, stage_color(tab, spot)))
  )
  tab.press("3")
  settle()
  expect tab.bounding_box(css("#stage")).height == stage.height

  // The ears stand on two corners of the crown.
  needed = if face == Trimming.horns.face(Anatomy.of(wrapping.toy)) { 2 } else { 4 }
  lit.any(
    corners => corners.count(((spot, color)) => is_yellower(color, stage_color(tab, spot)))
      >= needed
  )
}

test "Find bare wood shows the whole of each face, though the player has zoomed right in" {
  set_time_limit(3m)
  tab = open_shop()
  tab.resize(each(1280, 390), 800)
  wrapping = take_hints(tab, calf, 14)
  bare = Tally.of(wrapping).bare
  expect bare.size == 2
  last = each(0, 1)
  var angle = Orbit {}
  for face in bare[..=last] {
    zoom_in(tab)
    tab.click("Find bare wood")
    settle()
    angle = viewpoint.showing(wrapping.toy, face, angle)
  }

  expect is_lit_in_sight(tab, wrapping, bare[last], angle)
}

test "so does Hint" {
  set_time_limit(3m)
  (tab, puzzle) = (open_shop(), Present.sleepy.puzzle())
  visit(tab, "The Sleeper")
  zoom_in(tab)
  tab.click("Hint")
  settle()
  expect is_lit_in_sight(tab, puzzle.start(), puzzle.touch.face, Orbit {})
}

test "any face that's named ends up in sight, at any zoom and in any window" {
  set_time_limit(5m)
  (width, height) =
    each((1280, 800), (1280, 600), (870, 600), (870, 1000), (844, 390), (932, 430), (340, 640))
  tab = open_shop()
  tab.resize(width, height)
  tab.set_reduced_motion(true)
  var dice = random.new(u64(width + height))
  for _ in 0..2 {
    present = Present.all[dice.below(Present.all.size)]
    store(tab, Save { current: present.name })
    tab.reload()
    start = present.puzzle().start()
    faces = start.toy.outside[..1 + dice.below(start.toy.outside.size)]
    var angle = Orbit {}
    for at, face in faces {
      if at == faces.size - 1 { zoom_in(tab, notches: dice.between(2, 12)) }
      tab.press("b")
      wait(400ms)
      angle = viewpoint.showing(start.toy, face, angle)
    }

    expect is_lit_in_sight(tab, start, faces[faces.size - 1], angle)
  }
}

test "a face isn't left in the part of the picture that's scrolled off a short screen" {
  set_time_limit(3m)
  tab = open_shop()
  tab.resize(932, 400)
  wrapping = take_hints(tab, calf, 14)
  chin = Tally.of(wrapping).bare[1]
  tab.press("b")
  settle()
  zoom_in(tab)
  tab.press("b")
  settle()
  angle = viewpoint.showing(wrapping.toy, Tally.of(wrapping).bare[0], Orbit {})
  expect tab.bounding_box(css("#stage")).y < -50.0 and is_lit_in_sight(tab, wrapping, chin, angle)
}

// A grid of the stage's pixels, which changes with the least zoom. This puts out any light first.
fn snapshot(tab: BrowserTab) -> List<TestColor> {
  tab.press("3")
  settle()
  box = tab.bounding_box(css("#stage"))
  List.filled_by(81, i => stage_color(tab, Spot {
    x: box.width * F64(1 + i % 9) / 10.0,
    y: box.height * F64(1 + i / 9) / 10.0,
  }))
}

fn wood_in(pixels: [TestColor]) -> Int { pixels.count(color => color.a == 255) }

fn press_at_bottom(tab: BrowserTab, button: Str) {
  scroll_down_to_hint(tab)
  tab.click(button)
  settle()
}

fn press_at_top(tab: BrowserTab, key: Str) {
  scroll_to_top(tab)
  tab.press(key)
  settle()
}

test "on a phone or a tablet, Hint keeps the giraffe's size" {
  set_time_limit(3m)
  (width, height) = each((375, 553), (390, 664), (390, 800), (844, 390), (768, 950))
  (tab, puzzle) = (open_shop_at(width, height), Present.calf.puzzle())
  plain = snapshot(tab)
  press_at_bottom(tab, "Hint")
  for target in [css("#stage"), css(".advice p"), "Do it"] {
    expect is_on_screen(tab, target, width, height)
  }

  expect is_lit_in_sight(tab, puzzle.start(), puzzle.touch.face, Orbit {})
  expect snapshot(tab) == plain
}

test "after nine hints on a phone, the giraffe is as large as after a reload" {
  set_time_limit(3m)
  tab = open_shop_at(390, 664)
  for _ in 0..9 {
    press_at_bottom(tab, "Hint")
    tab.click("Do it")
  }

  played = snapshot(tab)
  tab.reload()
  expect counts(tab)[0] == "13 of 38" and snapshot(tab) == played
}

test "Find bare wood keeps the giraffe's size from the bottom of a phone's page" {
  set_time_limit(3m)
  (tab, start) = (open_shop_at(390, 664), Present.calf.puzzle().start())
  plain = snapshot(tab)
  press_at_bottom(tab, "Find bare wood")
  expect is_lit_in_sight(tab, start, start.toy.outside[0], Orbit {})
  expect snapshot(tab) == plain
}

test "Hint keeps a zoom that has its face in the clear, from either end of the page" {
  set_time_limit(3m)
  tab = open_shop_at(390, 664)
  plain = snapshot(tab)
  zoom_in(tab, notches: 2)
  zoomed = snapshot(tab)
  if each(true, false) { press_at_bottom(tab, "Hint") } else { press_at_top(tab, "h") }
  expect says(tab, "on the yellow face") and wood_in(zoomed) > wood_in(plain)
  expect snapshot(tab) == zoomed
}

test "Hint zooms out of the Sleeper just a little, from either end of the page" {
  set_time_limit(3m)
  (tab, puzzle) = (open_shop_at(390, 664), Present.sleepy.puzzle())
  visit(tab, "The Sleeper")
  plain = snapshot(tab)
  zoom_in(tab)
  zoomed = snapshot(tab)
  press_at_top(tab, "h")
  from_top = snapshot(tab)
  zoom_in(tab)
  press_at_bottom(tab, "Hint")
  expect is_lit_in_sight(tab, puzzle.start(), puzzle.touch.face, Orbit {})
  expect snapshot(tab) == from_top
  expect wood_in(plain) < wood_in(from_top) < wood_in(zoomed)
}

test "the hint to turn the sheet keeps the giraffe's size too" {
  set_time_limit(3m)
  tab = open_shop_at(390, 664)
  visit(tab, "The Sleeper")
  pick_ring(tab, job: :present(:sleepy))
  plain = snapshot(tab)
  press_at_bottom(tab, "Hint")
  expect counts(tab)[0] == "27 of 30" and says(tab, "press “Turn sheet” once")
  expect snapshot(tab) == plain
}

test "one press shows the whole chin from the top of a short page, and a second changes nothing" {
  set_time_limit(3m)
  tab = open_shop_at(932, 400)
  wrapping = take_hints(tab, calf, 15)
  [chin] = Tally.of(wrapping).bare else panic("only the chin is bare")
  zoom_in(tab)
  scroll_to_top(tab)
  tab.click("Find bare wood")
  settle()
  expect is_on_screen(tab, css(".advice"), 932, 400)
  scrolled = tab.bounding_box(css("#stage"))
  expect is_lit_in_sight(tab, wrapping, chin, viewpoint.showing(wrapping.toy, chin, Orbit {}))
  first = snapshot(tab)
  tab.press("b")
  settle()
  expect tab.bounding_box(css("#stage")) == scrolled and snapshot(tab) == first
}

test "in a tall window, Find bare wood shows the hoof's sole without scrolling" {
  set_time_limit(3m)
  tab = open_shop_at(1280, 800)
  wrapping = take_hints(tab, calf, 14)
  sole = Tally.of(wrapping).bare[0]
  zoom_in(tab)
  unscrolled = tab.bounding_box(css("#stage"))
  tab.click("Find bare wood")
  settle()
  expect sole.normal == :down and tab.bounding_box(css("#stage")) == unscrolled
  expect is_lit_in_sight(tab, wrapping, sole, viewpoint.showing(wrapping.toy, sole, Orbit {}))
}

// The moves that this many hints would make, as a save, with the wrapping that results.
fn save_after_hints(present: Present, count: Int) -> (Save, Wrapping) {
  puzzle = present.puzzle()
  var wrapping = puzzle.start(), played = List<Move>()
  for _ in 0..count {
    move = puzzle.hint(wrapping) else break
    next = moves.after(wrapping, move)
    if Tally.of(next).is_wrapped() { break }
    wrapping = next
    played.push(move)
  }

  (Save.of_game(present, played), wrapping)
}

test "however the page was scrolled, one press shows the face at the same zoom, near the greatest" {
  set_time_limit(5m)
  (width, height) = each((320, 480), (390, 664), (568, 320), (768, 950), (932, 400), (1280, 500))
  tab = open_shop_at(width, height)
  tab.set_reduced_motion(true)
  var dice = random.new(u64(width + height))
  for key in ["h", "b"] {
    present = Present.all[dice.below(Present.all.size)]
    (save, wrapping) = save_after_hints(present, if key == "h" { 0 } else { dice.below(30) })
    face = if key == "h" { present.puzzle().touch.face } else { Tally.of(wrapping).bare[0] }
    angle = viewpoint.showing(wrapping.toy, face, Orbit {})
    store(tab, save)
    tab.reload()
    var pictures = List<List<TestColor>>()
    for down in [0.0, 50.0 + 400.0 * dice.float(), 5000.0] {
      zoom_in(tab)
      scroll_to_top(tab)
      tab.scroll_by(css("h1"), 0.0, down)
      tab.press(key)
      settle()
      expect is_on_screen(tab, css(".advice"), width, height)
      expect is_lit_in_sight(tab, wrapping, face, angle, share: 0.75)
      pictures.push(snapshot(tab))
    }

    expect pictures.all(picture => picture == pictures[0])
  }
}

test "the chin is wholly on the screen of a wide phone that shows its browser's bars" {
  set_time_limit(3m)
  tab = open_shop_at(915, 340)
  wrapping = take_hints(tab, calf, 15)
  chin = Tally.of(wrapping).bare[0]
  press_at_top(tab, "b")
  expect is_on_screen(tab, css(".advice"), 915, 340)
  expect is_lit_in_sight(tab, wrapping, chin, viewpoint.showing(wrapping.toy, chin, Orbit {}))
}

test "however short the window, an answer leaves room on the screen for any face" {
  set_time_limit(3m)
  (tab, width) = (open_shop(), each(320, 568, 864, 865, 1280))
  for height in 240..=440 by 20 {
    tab.resize(width, height)
    for key in ["b", "h"] {
      press_at_top(tab, key)
      expect is_on_screen(tab, css(".advice"), width, height)
      stage = tab.bounding_box(css("#stage"))
      for present in Present.all {
        // The toy is largest once the paper has closed in on it.
        parcel = present.puzzle().solved()
        ball = Focus.on(parcel)
        for face in parcel.toy.outside {
          angle = viewpoint.showing(parcel.toy, face, Orbit { zoom: camera.least_zoom })
          eye = Camera(angle, ball, Spot { x: stage.width, y: stage.height })
          expect spots_on(face, eye, 0.5).all(spot => 0.0 <= stage.y + spot.y <= F64(height))
        }
      }
    }
  }
}

test "Find bare wood goes round the bare faces, and then starts again" {
  set_time_limit(3m)
  tab = open_shop()
  wrapping = take_hints(tab, calf, 14)
  expect counts(tab)[0] == "2 of 38"
  (sole, chin) = (helpers.face(0, 0, :down), helpers.face(3, 4, :down))
  faces = [sole, chin, sole][..each(1, 2, 3)]
  var angle = Orbit {}
  for face in faces {
    tab.click("Find bare wood")
    settle()
    angle = viewpoint.showing(wrapping.toy, face, angle)
  }

  expect is_lit_in_sight(tab, wrapping, faces[faces.size - 1], angle)
}
