// How an answer from Hint or "Find bare wood" is brought into sight.
import random
import test_tabs { css, wait }
import ../player {
  Save, calf, counts, is_on_screen, open_shop, open_shop_at, press_at_bottom, press_at_top, says,
  scroll_to_top, settle, store, take_hints, visit, zoom_in,
}
import ../rules/presents { Present }
import ../rules/tally { Tally }
import ../scene/camera { Camera, Focus, Orbit }
import ../scene/vector { Spot }
import ../scene/viewpoint
import ./sight {
  Sighting, angle_after, corners_without_ears, outline_of, put_out_light_with_fold, snapshot,
}

with test_tabs

// The page scrolls as far as it takes to show the advice, and the picture too if a face is lit.

test "every answer is on the screen, with the picture if it names a face, however it's scrolled" {
  set_time_limit(5m)
  (width, height) = each((568, 320), (320, 480), (390, 664), (932, 430), (1280, 500))
  tab = open_shop()
  tab.resize(width, height)

  // These lead to hints to place, turn, cut and fold. Each is asked for twice.
  steps: List<List<Text>> = [[], ["Do it", "Turn sheet"], ["Do it"], ["Do it", "Hint", "Do it"]]
  for buttons in steps {
    for button in buttons { tab.click(button) }
    for asked in ["Find bare wood", "Hint", "Hint"] {
      tab.hover(asked)
      tab.scroll_by(asked, 0.0, if asked == "Hint" { 5000.0 } else { -5000.0 })
      if asked == "Hint" { tab.click("Hint") } else { tab.press("b") }
      settle()
      expect is_on_screen(tab, css(".advice"), width, height)

      // If there's no room for the whole picture, it has all that the advice leaves.
      if says(tab, "yellow face") and not is_on_screen(tab, css("#stage"), width, height) {
        (stage, advice) = (tab.bounding_box(css("#stage")), tab.bounding_box(css(".advice")))
        expect stage.y < 0.0 and advice.y + advice.height >= F64(height) - 5.0
      }
    }
  }

  expect says(tab, "fold the yellow flap")
}

test "on a short screen, Hint's words and its button come into sight" {
  (width, height) = each((844, 390), (375, 553))
  tab = open_shop_at(width, height)
  press_at_bottom(tab, "Hint")
  expect is_on_screen(tab, css(".advice p"), width, height)
  expect is_on_screen(tab, "Do it", width, height) and not tab.overflows_horizontally(css("html"))
  tab.click("Do it")
  expect counts(tab)[0] == "29 of 38"
}

test "in a tall window, a hint leaves the advice where it was" {
  tab = open_shop()
  before = tab.bounding_box(css(".advice"))
  tab.click("Hint")
  settle()
  expect tab.bounding_box(css(".advice")) == before and before.y == 696.0 and before.height == 72.0
}

test "in a tall window, Find bare wood shows the hoof's sole without scrolling" {
  set_time_limit(3m)
  tab = open_shop_at(1280, 800)
  wrapping = take_hints(tab, calf, 14)
  sole = Tally.of(wrapping).bare[0]
  zoom_in(tab)
  unscrolled = tab.bounding_box(css("#stage"))
  tab.click("Find bare wood")
  settle()
  expect sole.normal == :down and tab.bounding_box(css("#stage")) == unscrolled
  seen = Sighting.of_corners(tab, wrapping, sole, angle_after(wrapping.toy, [sole]))
  put_out_light_with_fold(tab)
  expect seen.corners_dimmed(tab) == 4
}

test "however short the window, an answer leaves room on the screen for any face" {
  set_time_limit(3m)
  (tab, width) = (open_shop(), each(320, 568, 864, 865, 1280))
  for height in 240..=440 by 20 {
    tab.resize(width, height)
    for key in ["b", "h"] {
      press_at_top(tab, key)
      expect is_on_screen(tab, css(".advice"), width, height)
      stage = tab.bounding_box(css("#stage"))
      for present in Present.all {
        // The toy is largest once the paper has closed in on it. `stage_camera` would measure the
        // page again for each of these thousands of cameras.
        parcel = present.puzzle().solved()
        ball = Focus.on(parcel)
        for face in parcel.toy.outside {
          angle = viewpoint.showing(parcel.toy, face, Orbit { zoom: camera.least_zoom })
          eye = Camera(angle, ball, Spot { x: stage.width, y: stage.height })
          expect outline_of(face, eye).all(spot => 0.0 <= stage.y + spot.y <= F64(height))
        }
      }
    }
  }
}

// The face that an answer names ends up wholly in the clear.

test "any face that's named ends up in sight, at any zoom and in any window" {
  set_time_limit(5m)
  (width, height) =
    each((1280, 800), (1280, 600), (870, 600), (870, 1000), (844, 390), (932, 430), (340, 640))
  tab = open_shop()
  tab.resize(width, height)
  tab.set_reduced_motion(true)
  var dice = random.new(u64(width + height))
  for _ in 0..2 {
    present = Present.all[dice.below(Present.all.size)]
    store(tab, Save { current: present.name })
    tab.reload()
    start = present.puzzle().start()
    faces = start.toy.outside[..1 + dice.below(start.toy.outside.size)]
    for at in 0..faces.size {
      if at == faces.size - 1 { zoom_in(tab, notches: dice.between(2, 12)) }
      tab.press("b")
      wait(400ms)
    }

    face = faces[faces.size - 1]
    seen = Sighting.of_corners(tab, start, face, angle_after(start.toy, faces))
    put_out_light_with_fold(tab)
    expect seen.corners_dimmed(tab) >= corners_without_ears(start.toy, face)
  }
}

test "Find bare wood shows the whole of each face, though the player has zoomed right in" {
  set_time_limit(3m)
  tab = open_shop()
  tab.resize(each(1280, 390), 800)
  wrapping = take_hints(tab, calf, 14)
  bare = Tally.of(wrapping).bare
  expect bare.size == 2
  last = each(0, 1)
  for _ in 0..=last {
    zoom_in(tab)
    tab.click("Find bare wood")
    settle()
  }

  seen = Sighting.of_corners(tab, wrapping, bare[last], angle_after(wrapping.toy, bare[..=last]))
  put_out_light_with_fold(tab)
  expect seen.corners_dimmed(tab) == 4
}

test "Hint shows the whole of its face, though the player has zoomed right in" {
  set_time_limit(3m)
  (tab, puzzle) = (open_shop(), Present.sleepy.puzzle())
  visit(tab, "The Sleeper")
  zoom_in(tab)
  tab.click("Hint")
  settle()
  seen = Sighting.of_corners(tab, puzzle.start(), puzzle.touch.face, Orbit {})
  put_out_light_with_fold(tab)
  expect seen.corners_dimmed(tab) == 4
}

test "a face isn't left in the part of the picture that's scrolled off a short screen" {
  set_time_limit(3m)
  tab = open_shop()
  tab.resize(932, 400)
  wrapping = take_hints(tab, calf, 14)
  [sole, chin] = Tally.of(wrapping).bare else panic("two faces are bare")
  tab.press("b")
  settle()
  zoom_in(tab)
  tab.press("b")
  settle()
  expect tab.bounding_box(css("#stage")).y < -50.0
  seen = Sighting.of_corners(tab, wrapping, chin, angle_after(wrapping.toy, [sole]))
  put_out_light_with_fold(tab)
  expect seen.corners_dimmed(tab) == 4
}

test "Find bare wood shows the chin from the top of a short page, and again changes nothing" {
  set_time_limit(3m)
  tab = open_shop_at(932, 400)
  wrapping = take_hints(tab, calf, 15)
  [chin] = Tally.of(wrapping).bare else panic("only the chin is bare")
  zoom_in(tab)
  scroll_to_top(tab)
  tab.click("Find bare wood")
  settle()
  expect is_on_screen(tab, css(".advice"), 932, 400)
  scrolled = tab.bounding_box(css("#stage"))
  seen = Sighting.of_corners(tab, wrapping, chin, angle_after(wrapping.toy, [chin]))
  put_out_light_with_fold(tab)
  expect seen.corners_dimmed(tab) == 4
  first = snapshot(tab)
  tab.press("b")
  settle()
  expect tab.bounding_box(css("#stage")) == scrolled
  put_out_light_with_fold(tab)
  expect snapshot(tab) == first
}

test "the chin is wholly on the screen of a wide phone that shows its browser's bars" {
  set_time_limit(3m)
  tab = open_shop_at(915, 340)
  wrapping = take_hints(tab, calf, 15)
  chin = Tally.of(wrapping).bare[0]
  press_at_top(tab, "b")
  expect is_on_screen(tab, css(".advice"), 915, 340)
  seen = Sighting.of_corners(tab, wrapping, chin, angle_after(wrapping.toy, [chin]))
  put_out_light_with_fold(tab)
  expect seen.corners_dimmed(tab) == 4
}
