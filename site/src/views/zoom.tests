// To show an answer's face, the picture zooms out only as far as it must, from any scroll.
import random
import test_tabs { TestColor, css }
import ../player {
  Save, counts, is_on_screen, open_shop_at, pick_ring, press_at_bottom, press_at_top, says,
  scroll_to_top, settle, store, visit, zoom_in,
}
import ../rules/moves { Move }
import ../rules/presents { Present }
import ../rules/tally { Tally }
import ../rules/wrapping { Wrapping }
import ../scene/camera { Camera, Orbit }
import ./sight {
  Sighting, angle_after, clear_zooms, corners_or_middle, corners_without_ears,
  put_out_light_with_fold, snapshot, wood_in,
}

with test_tabs

// The moves that this many hints would make, as a save, with the wrapping that results.
fn save_after_hints(present: Present, count: Int) -> (Save, Wrapping) {
  puzzle = present.puzzle()
  var wrapping = puzzle.start(), played = List<Move>()
  for _ in 0..count {
    move = puzzle.hint(wrapping) else break
    next = moves.after(wrapping, move)
    if Tally.of(next).is_wrapped() { break }
    wrapping = next
    played.push(move)
  }

  (Save.of_game(present, played), wrapping)
}

fn near_greatest(zooms: [Camera]) -> List<Camera> {
  greatest = zooms.last() else return []
  zooms.filter(eye => eye.scale >= 0.75 * greatest.scale)
}

test "however the page was scrolled, an answer shows its face at one zoom, near the greatest" {
  set_time_limit(5m)
  (width, height) = each((320, 480), (390, 664), (568, 320), (768, 950), (932, 400), (1280, 500))
  tab = open_shop_at(width, height)
  tab.set_reduced_motion(true)
  var dice = random.new(u64(width + height))
  for key in ["h", "b"] {
    present = Present.all[dice.below(Present.all.size)]
    (save, wrapping) = save_after_hints(present, if key == "h" { 0 } else { dice.below(30) })
    face = if key == "h" { present.puzzle().touch.face } else { Tally.of(wrapping).bare[0] }
    angle = angle_after(wrapping.toy, [face])
    store(tab, save)
    tab.reload()
    var pictures = List<List<TestColor>>()
    for down in [0.0, 50.0 + 400.0 * dice.float(), 5000.0] {
      zoom_in(tab)
      scroll_to_top(tab)
      tab.scroll_by(css("h1"), 0.0, down)
      tab.press(key)
      settle()
      expect is_on_screen(tab, css(".advice"), width, height)

      // The draws reach faces that are partly behind a leg.
      zooms = near_greatest(clear_zooms(tab, wrapping, face, angle))
      seen = Sighting.of(tab, zooms.map(eye => corners_or_middle(wrapping.toy, face, eye)))
      put_out_light_with_fold(tab)
      expect seen.corners_dimmed(tab) >= corners_without_ears(wrapping.toy, face)
      pictures.push(snapshot(tab))
    }

    expect pictures.all(picture => picture == pictures[0])
  }
}

test "on a phone or a tablet, Hint keeps the giraffe's size" {
  set_time_limit(3m)
  (width, height) = each((375, 553), (390, 664), (390, 800), (844, 390), (768, 950))
  (tab, puzzle) = (open_shop_at(width, height), Present.calf.puzzle())
  plain = snapshot(tab)
  press_at_bottom(tab, "Hint")
  for target in [css("#stage"), css(".advice p"), "Do it"] {
    expect is_on_screen(tab, target, width, height)
  }

  seen = Sighting.of_corners(tab, puzzle.start(), puzzle.touch.face, Orbit {})
  put_out_light_with_fold(tab)
  expect seen.corners_dimmed(tab) == 4
  expect snapshot(tab) == plain
}

test "the hint to turn the sheet keeps the giraffe's size" {
  set_time_limit(3m)
  tab = open_shop_at(390, 664)
  visit(tab, "The Sleeper")
  pick_ring(tab, job: :present(:sleepy))
  plain = snapshot(tab)
  press_at_bottom(tab, "Hint")
  expect counts(tab)[0] == "27 of 30" and says(tab, "press “Turn sheet” once")
  put_out_light_with_fold(tab)
  expect snapshot(tab) == plain
}

test "Find bare wood keeps the giraffe's size from the bottom of a phone's page" {
  set_time_limit(3m)
  (tab, start) = (open_shop_at(390, 664), Present.calf.puzzle().start())
  plain = snapshot(tab)
  press_at_bottom(tab, "Find bare wood")

  // Other wood hides a corner of this face.
  face = start.toy.outside[0]
  zooms = clear_zooms(tab, start, face, Orbit {})
  seen = Sighting.of(tab, zooms.map(eye => corners_or_middle(start.toy, face, eye)))
  put_out_light_with_fold(tab)
  expect seen.corners_dimmed(tab) == 4
  expect snapshot(tab) == plain
}

test "after nine hints on a phone, the giraffe is as large as after a reload" {
  set_time_limit(3m)
  tab = open_shop_at(390, 664)
  for _ in 0..9 {
    press_at_bottom(tab, "Hint")
    tab.click("Do it")
  }

  played = snapshot(tab)
  tab.reload()
  expect counts(tab)[0] == "13 of 38" and snapshot(tab) == played
}

test "Hint keeps a zoom that has its face in the clear, from either end of the page" {
  set_time_limit(3m)
  tab = open_shop_at(390, 664)
  plain = snapshot(tab)
  zoom_in(tab, notches: 2)
  zoomed = snapshot(tab)
  if each(true, false) { press_at_bottom(tab, "Hint") } else { press_at_top(tab, "h") }
  expect says(tab, "on the yellow face") and wood_in(zoomed) > wood_in(plain)
  put_out_light_with_fold(tab)
  expect snapshot(tab) == zoomed
}

test "Hint zooms out of the Sleeper just a little, from either end of the page" {
  set_time_limit(3m)
  (tab, puzzle) = (open_shop_at(390, 664), Present.sleepy.puzzle())
  visit(tab, "The Sleeper")
  plain = snapshot(tab)
  zoom_in(tab)
  zoomed = snapshot(tab)
  press_at_top(tab, "h")
  put_out_light_with_fold(tab)
  from_top = snapshot(tab)
  zoom_in(tab)
  press_at_bottom(tab, "Hint")
  seen = Sighting.of_corners(tab, puzzle.start(), puzzle.touch.face, Orbit {})
  put_out_light_with_fold(tab)
  expect seen.corners_dimmed(tab) == 4
  expect snapshot(tab) == from_top
  expect wood_in(plain) < wood_in(from_top) < wood_in(zoomed)
}
