import random
import test_tabs { BoundingBox, BrowserTab, TestColor, css, wait }
import ../player {
  Save, calf, counts, is_on_screen, is_yellow, on_stage, open_shop, open_shop_at, pick_ring,
  pick_square, placed_calf, press_stage, says, scroll_down_to_hint, scroll_to_top, settle,
  stage_camera, stage_color, store, take_hints, visit,
}
import ../rules/folding { Touch }
import ../rules/helpers
import ../rules/moves { Move }
import ../rules/presents { Present }
import ../rules/sheet { Square }
import ../rules/tally { Tally }
import ../rules/wrapping { Wrapping }
import ../scene/camera { Camera, Focus, Orbit }
import ../scene/vector { Spot, Vector }
import ../scene/viewpoint
import ./sight {
  Sighting, angle_after, clear_zooms, corners_or_middle, corners_without_ears, outline_of,
  put_out_light_with_fold, snapshot, wood_in,
}

with test_tabs

test "a hint's yellow face shows when there's paper on it" {
  (tab, puzzle) = (open_shop(), Present.calf.puzzle())
  pick_ring(tab)
  flat = placed_calf()
  pick_square(tab, 7, 4)
  slid = moves.after(flat, :place(Touch { ..puzzle.touch, square: Square { column: 7, row: 4 } }))
  shoulder = on_stage(tab, slid, 2.35, 1.35, 0.5)
  settle()
  expect not is_yellow(stage_color(tab, shoulder))
  tab.click("Hint")
  settle()
  expect says(tab, "on the yellow face") and is_yellow(stage_color(tab, shoulder))
}

test "the face that a hint names is seen to be yellow, wherever the paper and the camera are" {
  set_time_limit(3m)
  (tab, present) = (open_shop(), each(Present.all))
  puzzle = present.puzzle()
  face = puzzle.touch.face
  others = puzzle.sheet.squares.keys().filter(square => square != puzzle.touch.square)
  var dice = random.new(u64(Int(present)))
  for is_covered in [false, true] {
    square = others[dice.below(others.size)]
    move: Move = if is_covered {
      :place(Touch { square, face, quarters: dice.below(4) })
    } else {
      :hold(square)
    }

    store(tab, Save.of_game(present, [move]))
    tab.reload()
    settle()

    // This turns the face away by anything from a quarter to three quarters.
    drag = 175.0 + 350.0 * dice.float()
    press_stage(tab, Spot { x: 200.0, y: 300.0 }, drag: drag)
    tab.click("Hint")
    settle()

    orbit = viewpoint.showing(puzzle.toy, face, Orbit {}.dragged(drag, 0.0))
    eye = stage_camera(tab, moves.after(puzzle.start(), move), orbit)

    // A corner of the face is clear of the pin and the blue ring.
    corner = Vector.at(face.cube).plus(Vector { x: 0.35, y: 0.35, z: 0.5 })
    expect says(tab, "on the yellow face") and is_yellow(stage_color(tab, eye.spot_of(corner)))
  }
}

// Twelve notches go as far as it will.
fn zoom_in(tab: BrowserTab, notches: Int = 12) {
  for _ in 0..notches { tab.scroll_by(css("#stage"), 0.0, -100.0) }
  tab.hover(css(".advice"))
}

test "Find bare wood shows the whole of each face, though the player has zoomed right in" {
  set_time_limit(3m)
  tab = open_shop()
  tab.resize(each(1280, 390), 800)
  wrapping = take_hints(tab, calf, 14)
  bare = Tally.of(wrapping).bare
  expect bare.size == 2
  last = each(0, 1)
  for _ in 0..=last {
    zoom_in(tab)
    tab.click("Find bare wood")
    settle()
  }

  seen = Sighting.of_corners(tab, wrapping, bare[last], angle_after(wrapping.toy, bare[..=last]))
  put_out_light_with_fold(tab)
  expect seen.corners_dimmed(tab) == 4
}

test "so does Hint" {
  set_time_limit(3m)
  (tab, puzzle) = (open_shop(), Present.sleepy.puzzle())
  visit(tab, "The Sleeper")
  zoom_in(tab)
  tab.click("Hint")
  settle()
  seen = Sighting.of_corners(tab, puzzle.start(), puzzle.touch.face, Orbit {})
  put_out_light_with_fold(tab)
  expect seen.corners_dimmed(tab) == 4
}

test "any face that's named ends up in sight, at any zoom and in any window" {
  set_time_limit(5m)
  (width, height) =
    each((1280, 800), (1280, 600), (870, 600), (870, 1000), (844, 390), (932, 430), (340, 640))
  tab = open_shop()
  tab.resize(width, height)
  tab.set_reduced_motion(true)
  var dice = random.new(u64(width + height))
  for _ in 0..2 {
    present = Present.all[dice.below(Present.all.size)]
    store(tab, Save { current: present.name })
    tab.reload()
    start = present.puzzle().start()
    faces = start.toy.outside[..1 + dice.below(start.toy.outside.size)]
    for at in 0..faces.size {
      if at == faces.size - 1 { zoom_in(tab, notches: dice.between(2, 12)) }
      tab.press("b")
      wait(400ms)
    }

    face = faces[faces.size - 1]
    seen = Sighting.of_corners(tab, start, face, angle_after(start.toy, faces))
    put_out_light_with_fold(tab)
    expect seen.corners_dimmed(tab) >= corners_without_ears(start.toy, face)
  }
}

test "a face isn't left in the part of the picture that's scrolled off a short screen" {
  set_time_limit(3m)
  tab = open_shop()
  tab.resize(932, 400)
  wrapping = take_hints(tab, calf, 14)
  [sole, chin] = Tally.of(wrapping).bare else panic("two faces are bare")
  tab.press("b")
  settle()
  zoom_in(tab)
  tab.press("b")
  settle()
  expect tab.bounding_box(css("#stage")).y < -50.0
  seen = Sighting.of_corners(tab, wrapping, chin, angle_after(wrapping.toy, [sole]))
  put_out_light_with_fold(tab)
  expect seen.corners_dimmed(tab) == 4
}

fn press_at_bottom(tab: BrowserTab, button: Str) {
  scroll_down_to_hint(tab)
  tab.click(button)
  settle()
}

fn press_at_top(tab: BrowserTab, key: Str) {
  scroll_to_top(tab)
  tab.press(key)
  settle()
}

test "on a phone or a tablet, Hint keeps the giraffe's size" {
  set_time_limit(3m)
  (width, height) = each((375, 553), (390, 664), (390, 800), (844, 390), (768, 950))
  (tab, puzzle) = (open_shop_at(width, height), Present.calf.puzzle())
  plain = snapshot(tab)
  press_at_bottom(tab, "Hint")
  for target in [css("#stage"), css(".advice p"), "Do it"] {
    expect is_on_screen(tab, target, width, height)
  }

  seen = Sighting.of_corners(tab, puzzle.start(), puzzle.touch.face, Orbit {})
  put_out_light_with_fold(tab)
  expect seen.corners_dimmed(tab) == 4
  expect snapshot(tab) == plain
}

test "after nine hints on a phone, the giraffe is as large as after a reload" {
  set_time_limit(3m)
  tab = open_shop_at(390, 664)
  for _ in 0..9 {
    press_at_bottom(tab, "Hint")
    tab.click("Do it")
  }

  played = snapshot(tab)
  tab.reload()
  expect counts(tab)[0] == "13 of 38" and snapshot(tab) == played
}

test "Find bare wood keeps the giraffe's size from the bottom of a phone's page" {
  set_time_limit(3m)
  (tab, start) = (open_shop_at(390, 664), Present.calf.puzzle().start())
  plain = snapshot(tab)
  press_at_bottom(tab, "Find bare wood")

  // Other wood hides a corner of this face.
  face = start.toy.outside[0]
  zooms = clear_zooms(tab, start, face, Orbit {})
  seen = Sighting.of(tab, zooms.map(eye => corners_or_middle(start.toy, face, eye)))
  put_out_light_with_fold(tab)
  expect seen.corners_dimmed(tab) == 4
  expect snapshot(tab) == plain
}

test "Hint keeps a zoom that has its face in the clear, from either end of the page" {
  set_time_limit(3m)
  tab = open_shop_at(390, 664)
  plain = snapshot(tab)
  zoom_in(tab, notches: 2)
  zoomed = snapshot(tab)
  if each(true, false) { press_at_bottom(tab, "Hint") } else { press_at_top(tab, "h") }
  expect says(tab, "on the yellow face") and wood_in(zoomed) > wood_in(plain)
  put_out_light_with_fold(tab)
  expect snapshot(tab) == zoomed
}

test "Hint zooms out of the Sleeper just a little, from either end of the page" {
  set_time_limit(3m)
  (tab, puzzle) = (open_shop_at(390, 664), Present.sleepy.puzzle())
  visit(tab, "The Sleeper")
  plain = snapshot(tab)
  zoom_in(tab)
  zoomed = snapshot(tab)
  press_at_top(tab, "h")
  put_out_light_with_fold(tab)
  from_top = snapshot(tab)
  zoom_in(tab)
  press_at_bottom(tab, "Hint")
  seen = Sighting.of_corners(tab, puzzle.start(), puzzle.touch.face, Orbit {})
  put_out_light_with_fold(tab)
  expect seen.corners_dimmed(tab) == 4
  expect snapshot(tab) == from_top
  expect wood_in(plain) < wood_in(from_top) < wood_in(zoomed)
}

test "the hint to turn the sheet keeps the giraffe's size too" {
  set_time_limit(3m)
  tab = open_shop_at(390, 664)
  visit(tab, "The Sleeper")
  pick_ring(tab, job: :present(:sleepy))
  plain = snapshot(tab)
  press_at_bottom(tab, "Hint")
  expect counts(tab)[0] == "27 of 30" and says(tab, "press “Turn sheet” once")
  put_out_light_with_fold(tab)
  expect snapshot(tab) == plain
}

test "one press shows the whole chin from the top of a short page, and a second changes nothing" {
  set_time_limit(3m)
  tab = open_shop_at(932, 400)
  wrapping = take_hints(tab, calf, 15)
  [chin] = Tally.of(wrapping).bare else panic("only the chin is bare")
  zoom_in(tab)
  scroll_to_top(tab)
  tab.click("Find bare wood")
  settle()
  expect is_on_screen(tab, css(".advice"), 932, 400)
  scrolled = tab.bounding_box(css("#stage"))
  seen = Sighting.of_corners(tab, wrapping, chin, angle_after(wrapping.toy, [chin]))
  put_out_light_with_fold(tab)
  expect seen.corners_dimmed(tab) == 4
  first = snapshot(tab)
  tab.press("b")
  settle()
  expect tab.bounding_box(css("#stage")) == scrolled
  put_out_light_with_fold(tab)
  expect snapshot(tab) == first
}

test "in a tall window, Find bare wood shows the hoof's sole without scrolling" {
  set_time_limit(3m)
  tab = open_shop_at(1280, 800)
  wrapping = take_hints(tab, calf, 14)
  sole = Tally.of(wrapping).bare[0]
  zoom_in(tab)
  unscrolled = tab.bounding_box(css("#stage"))
  tab.click("Find bare wood")
  settle()
  expect sole.normal == :down and tab.bounding_box(css("#stage")) == unscrolled
  seen = Sighting.of_corners(tab, wrapping, sole, angle_after(wrapping.toy, [sole]))
  put_out_light_with_fold(tab)
  expect seen.corners_dimmed(tab) == 4
}

// The moves that this many hints would make, as a save, with the wrapping that results.
fn save_after_hints(present: Present, count: Int) -> (Save, Wrapping) {
  puzzle = present.puzzle()
  var wrapping = puzzle.start(), played = List<Move>()
  for _ in 0..count {
    move = puzzle.hint(wrapping) else break
    next = moves.after(wrapping, move)
    if Tally.of(next).is_wrapped() { break }
    wrapping = next
    played.push(move)
  }

  (Save.of_game(present, played), wrapping)
}

fn near_greatest(zooms: [Camera]) -> List<Camera> {
  greatest = zooms.last() else return []
  zooms.filter(eye => eye.scale >= 0.75 * greatest.scale)
}

test "however the page was scrolled, one press shows the face at the same zoom, near the greatest" {
  set_time_limit(5m)
  (width, height) = each((320, 480), (390, 664), (568, 320), (768, 950), (932, 400), (1280, 500))
  tab = open_shop_at(width, height)
  tab.set_reduced_motion(true)
  var dice = random.new(u64(width + height))
  for key in ["h", "b"] {
    present = Present.all[dice.below(Present.all.size)]
    (save, wrapping) = save_after_hints(present, if key == "h" { 0 } else { dice.below(30) })
    face = if key == "h" { present.puzzle().touch.face } else { Tally.of(wrapping).bare[0] }
    angle = angle_after(wrapping.toy, [face])
    store(tab, save)
    tab.reload()
    var pictures = List<List<TestColor>>()
    for down in [0.0, 50.0 + 400.0 * dice.float(), 5000.0] {
      zoom_in(tab)
      scroll_to_top(tab)
      tab.scroll_by(css("h1"), 0.0, down)
      tab.press(key)
      settle()
      expect is_on_screen(tab, css(".advice"), width, height)

      // The draws reach faces that are partly behind a leg.
      zooms = near_greatest(clear_zooms(tab, wrapping, face, angle))
      seen = Sighting.of(tab, zooms.map(eye => corners_or_middle(wrapping.toy, face, eye)))
      put_out_light_with_fold(tab)
      expect seen.corners_dimmed(tab) >= corners_without_ears(wrapping.toy, face)
      pictures.push(snapshot(tab))
    }

    expect pictures.all(picture => picture == pictures[0])
  }
}

test "the chin is wholly on the screen of a wide phone that shows its browser's bars" {
  set_time_limit(3m)
  tab = open_shop_at(915, 340)
  wrapping = take_hints(tab, calf, 15)
  chin = Tally.of(wrapping).bare[0]
  press_at_top(tab, "b")
  expect is_on_screen(tab, css(".advice"), 915, 340)
  seen = Sighting.of_corners(tab, wrapping, chin, angle_after(wrapping.toy, [chin]))
  put_out_light_with_fold(tab)
  expect seen.corners_dimmed(tab) == 4
}

test "however short the window, an answer leaves room on the screen for any face" {
  set_time_limit(3m)
  (tab, width) = (open_shop(), each(320, 568, 864, 865, 1280))
  for height in 240..=440 by 20 {
    tab.resize(width, height)
    for key in ["b", "h"] {
      press_at_top(tab, key)
      expect is_on_screen(tab, css(".advice"), width, height)
      stage = tab.bounding_box(css("#stage"))
      for present in Present.all {
        // The toy is largest once the paper has closed in on it.
        parcel = present.puzzle().solved()
        ball = Focus.on(parcel)
        for face in parcel.toy.outside {
          angle = viewpoint.showing(parcel.toy, face, Orbit { zoom: camera.least_zoom })
          eye = Camera(angle, ball, Spot { x: stage.width, y: stage.height })
          expect outline_of(face, eye).all(spot => 0.0 <= stage.y + spot.y <= F64(height))
        }
      }
    }
  }
}

test "Find bare wood goes round the bare faces, and then starts again" {
  set_time_limit(3m)
  tab = open_shop()
  wrapping = take_hints(tab, calf, 14)
  expect counts(tab)[0] == "2 of 38"
  (sole, chin) = (helpers.face(0, 0, :down), helpers.face(3, 4, :down))
  faces = [sole, chin, sole][..each(1, 2, 3)]
  for _ in faces {
    tab.click("Find bare wood")
    settle()
  }

  seen = Sighting.of_corners(tab, wrapping, faces[faces.size - 1], angle_after(wrapping.toy, faces))
  put_out_light_with_fold(tab)
  expect seen.corners_dimmed(tab) == 4
}
