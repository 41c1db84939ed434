// The shopkeeper's advice, as it's followed by hand.
import test_tabs { BrowserTab, TestColor, css }
import ../player {
  calf, counts, far_side, half_turn, is_chosen, mat_color, on_stage, open_order, open_shop,
  order_stars, pick_ring, pick_square, point_on_mat, press_stage, saved, says, settle, take_hint,
  take_hints, visit,
}
import ../rules/jobs { Job }
import ../rules/moves
import ../rules/orders { Order }
import ../rules/picks
import ../rules/sheet { Square }
import ../rules/tools { Preview }
import ../rules/wrapping { Wrapping }
import ../scene/camera { Orbit }
import ../scene/frame { Frame }
import ../scene/vector { Spot, Vector }

with test_tabs

const medium_1 = Job.order(Order { grade: :medium, number: 1 })

fn start_medium_1() -> (BrowserTab, Wrapping) {
  tab = open_shop()
  open_order(tab, "Medium", 1)
  (tab, take_hints(tab, medium_1, 3))
}

fn mat_colors(tab: BrowserTab, job: Job) -> List<TestColor> {
  job.puzzle().sheet.squares
    .map(square => mat_color(tab, F64(square.column) + 0.2, F64(square.row) + 0.2, job: job))
}

fn pick_on_giraffe(tab: BrowserTab, wrapping: Wrapping, square: Square) {
  Vector { x, y, z } = Frame.of(wrapping.poses[square]).center
  settle()
  press_stage(tab, on_stage(tab, wrapping, x, y, z))
}

// The cursor starts at the pin, and follows the paper.
fn pick_by_keys(tab: BrowserTab, wrapping: Wrapping, square: Square) {
  var keys: List<Text> = ["enter"], at = square
  for step in reverse wrapping.sheet.walk(wrapping.pin, _ => true) {
    if step.to() != at { continue }
    keys.push(["right", "down", "left", "up"][Int(step.side)])
    at = step.from
  }

  tab.focus(css("#mat"))
  for key in reverse keys { tab.press(key) }
}

test "the yellow flap stays lit as Fold is chosen and it's pointed at, until another tool is" {
  set_time_limit(3m)
  (tab, _) = start_medium_1()
  expect is_chosen(tab, "Cut") and counts(tab)[0] == "34 of 42"
  plain = mat_colors(tab, medium_1)
  tab.click("Hint")
  lit = mat_colors(tab, medium_1)
  expect lit != plain
  tab.click("Fold")
  expect says(tab, "fold the yellow flap") and mat_colors(tab, medium_1) == lit
  point_on_mat(tab, 6.5, 12.5, job: medium_1)
  expect mat_colors(tab, medium_1) == lit
  tab.click("Cut")
  expect not tab.is_visible("Do it") and mat_colors(tab, medium_1) == plain
}

test "choosing Place or Cut leaves a hint for that tool showing" {
  tab = open_shop()
  for (tool, words) in [("Place", "on the yellow face"), ("Cut", "along the yellow line")] {
    for button in ["Fold", "Hint", tool] { tab.click(button) }
    expect says(tab, words)
    tab.click("Do it")
  }
}

type Way = mat | giraffe | keys

test "a pick of the yellow flap makes the hinted fold" {
  set_time_limit(3m)
  (way, column, row) = each(
    (Way.mat, 6, 12),
    (Way.mat, 7, 4),
    (Way.mat, 4, 6),
    (Way.giraffe, 6, 12),
    (Way.keys, 6, 12),
  )
  (tab, slit) = start_medium_1()
  take_hint(tab)
  done = saved(tab)
  for button in ["Undo", "Hint"] { tab.click(button) }
  match way {
    :mat => pick_square(tab, column, row, job: medium_1)
    :giraffe => pick_on_giraffe(tab, slit, Square { column, row })
    :keys => pick_by_keys(tab, slit, Square { column, row })
  }

  expect counts(tab)[0] == "33 of 42" and counts(tab)[2..] == ["39", "2 of 4"]
  expect saved(tab) == done
  tab.click("Undo")
  expect counts(tab)[0] == "34 of 42"
}

test "with no hint showing, a pick takes the nearest hinge" {
  (tab, _) = start_medium_1()
  tab.click("Fold")
  pick_square(tab, 6, 12, job: medium_1)
  expect says(tab, "would tear") and counts(tab)[0] == "34 of 42"
  pick_square(tab, 7, 4, job: medium_1)
  expect counts(tab)[0] == "31 of 42" and counts(tab)[2] == "37"
}

test "picking the lowest square of each yellow flap earns three stars" {
  set_time_limit(3m)
  (tab, slit) = start_medium_1()
  puzzle = medium_1.puzzle()
  var wrapping = slit
  tab.click("Fold")
  for _ in 0..19 {
    move = puzzle.hint(wrapping) else panic("there's more to do")
    flap = Preview.of(wrapping, move).squares
    lowest = flap.min_by(square => (-square.row, square.column)) else panic("a flap has squares")
    tab.click("Hint")
    pick_square(tab, lowest.column, lowest.row, job: medium_1)
    expect not tab.is_visible(css(".advice.warns"))
    wrapping = moves.after(wrapping, move)
  }

  expect order_stars(tab) == "★★★"
}

test "Hint says to turn a sheet that's on the right face the wrong way round" {
  set_time_limit(3m)
  tab = open_shop()
  visit(tab, "The Sleeper")
  if each(false, true) {
    tab.click("Hint")
    expect says(tab, "would lay the sheet flat, with the yellow square on the yellow face.")
  }

  pick_ring(tab, job: :present(:sleepy))
  tab.click("Hint")
  expect counts(tab)[0] == "27 of 30" and says(tab, "press “Turn sheet”")
  for button in ["Turn sheet", "Hint"] { tab.click(button) }
  expect counts(tab)[0] == "23 of 30" and says(tab, "cut along the yellow line")
  for button in ["Turn sheet", "Hint"] { tab.click(button) }
  expect counts(tab)[0] == "23 of 30" and says(tab, "press “Turn sheet”")
  for button in ["Do it", "Hint"] { tab.click(button) }
  expect says(tab, "cut along the yellow line")
}

test "the hint to turn stays while Place is fetched, and its count is right" {
  tab = open_shop()
  take_hint(tab)
  for button in ["Turn sheet", "Fold", "Hint", "Place"] { tab.click(button) }
  expect says(tab, "With Place chosen, press “Turn sheet” three times.")
  for button in ["Turn sheet", "Turn sheet", "Turn sheet", "Hint"] { tab.click(button) }
  expect counts(tab)[0] == "29 of 38" and says(tab, "cut along the yellow line")
}

test "a bare face is covered by a pick, though it's far along its flap" {
  set_time_limit(3m)
  tab = open_shop()
  slit = take_hints(tab, calf, 3)
  tab.click("Fold")
  pick_square(tab, 3, 6)
  first = picks.for_square(slit, Square { column: 3, row: 6 }) else panic("it should fold")
  folded = moves.after(slit, first)
  pick_square(tab, 2, 6)
  by_square = mat_colors(tab, calf)
  tab.click("Undo")

  press_stage(tab, Spot { x: 600.0, y: 300.0 }, drag: half_turn)
  press_stage(tab, on_stage(tab, folded, 2.0, 1.0, -0.5, orbit: far_side))
  expect says(tab, "No flap reaches that face yet") and counts(tab)[0] == "27 of 38"
  press_stage(tab, on_stage(tab, folded, 2.0, 2.0, -0.5, orbit: far_side))
  expect counts(tab)[0] == "22 of 38" and counts(tab)[2] == "24"
  expect mat_colors(tab, calf) == by_square
}

test "a face that's picked again while its flap is in the air isn't said to be out of reach" {
  set_time_limit(3m)
  tab = open_shop()
  wrapping = take_hints(tab, calf, 14)
  for _ in 0..2 {
    tab.click("Find bare wood")
    settle()
  }

  // The chin is now seen from below.
  Spot { x, y } = on_stage(tab, wrapping, 3.0, 3.5, 0.0, orbit: Orbit { pitch: -0.45 })
  for _ in 0..2 {
    tab.point_at(css("#stage"), x, y)
    tab.pointer_down()
    tab.pointer_up()
  }

  expect counts(tab)[0] == "1 of 38" and says(tab, "That face is covered already.")
}
