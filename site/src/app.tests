import test_tabs { css }
import ./player {
  counts, cut_penciled_slits, far_side, half_turn, is_chosen, is_dark, is_golden, is_orange, is_red,
  mat_color, on_mat, on_stage, open_shop, open_shop_at, pick_ring, pick_square, placed_calf,
  press_mat, press_stage, says, settle, stage_color, stroke,
}
import ./rules/presents { Present }

with test_tabs

const untouched: List<Text> = ["38 of 38", "0", "40", "0 of 4"]

// The calf has nine cubes, so its flank takes nine squares.
const on_its_flank: List<Text> = ["29 of 38", "0", "31", "0 of 4"]

test "README.md's first present plays as it's shown" {
  set_time_limit(3m)
  tab = open_shop()
  expect counts(tab) == untouched and is_chosen(tab, "Place")
  pick_ring(tab)
  expect counts(tab) == on_its_flank
  cut_penciled_slits(tab)
  expect counts(tab) == ["29 of 38", "0", "31", "2 of 4"]
  tab.click("Fold")

  // Each row has its picks, and then the bare faces, doubled faces, loose squares and stars.
  rows: List<(List<(Int, Int)>, Int, Int, Int, Int)> = [
    ([(7, 6)], 25, 0, 27, 0),
    ([(8, 6), (6, 8), (5, 8), (3, 6)], 15, 0, 17, 0),
    ([(5, 4), (2, 6), (6, 2), (2, 5)], 5, 0, 7, 0),
    ([(8, 3), (6, 1), (2, 8), (7, 0)], 0, 0, 2, 2),
    ([(5, 1), (0, 4)], 0, 2, 0, 3),
  ]
  for (squares, bare, doubled, loose, stars) in rows {
    for (column, row) in squares { pick_square(tab, column, row) }
    expect counts(tab) == ["{bare} of 38", "{doubled}", "{loose}", "2 of 4"]
    expect tab.count(css(".gift-tag .earned")) == stars
  }
}

test "dragging turns the giraffe, and doesn't place the sheet" {
  tab = open_shop()
  start = Present.calf.puzzle().start()

  // Half a turn brings the far cheek around.
  far_cheek = on_stage(tab, start, 3.2, 4.2, -0.5, orbit: far_side)
  expect not is_golden(stage_color(tab, far_cheek))
  press_stage(tab, on_stage(tab, start, 3.0, 4.2, 0.5), drag: half_turn)
  expect is_golden(stage_color(tab, far_cheek))
  expect counts(tab) == untouched
}

test "a placed sheet shows the same stripe on the mat and on the wood" {
  tab = open_shop()
  expect not is_red(mat_color(tab, 4.2, 6.2))
  pick_ring(tab)
  flat = placed_calf()
  expect counts(tab) == on_its_flank
  expect is_red(mat_color(tab, 4.2, 6.2)) and not is_red(mat_color(tab, 4.7, 6.7))
  expect is_red(stage_color(tab, on_stage(tab, flat, -0.3, 1.3, 0.5)))
  green = stage_color(tab, on_stage(tab, flat, 0.2, 0.8, 0.5))
  expect green.g > 2 * green.r
}

test "the sheet slides, turns and lifts off" {
  tab = open_shop()
  expect tab.is_disabled("Turn sheet")
  pick_ring(tab)

  // Hung by its tail, the sheet reaches only the shoulder and the foot below it.
  pick_square(tab, 0, 4)
  expect counts(tab)[0] == "36 of 38"

  // Turned clockwise, it runs back along the three cubes of the body.
  tab.click("Turn sheet")
  expect counts(tab)[0] == "35 of 38"
  tab.click("Lift off")
  expect counts(tab) == untouched
}

test "a fold that would tear is refused and marked, until the slit is cut" {
  tab = open_shop()
  pick_ring(tab)
  tab.click("Fold")
  expect not is_orange(mat_color(tab, 6.96, 3.375))

  // The flap for the chest is still attached to the paper on the muzzle.
  pick_square(tab, 7, 6)
  expect says(tab, "would tear") and counts(tab) == on_its_flank
  tab.click("Cut")
  expect is_orange(mat_color(tab, 6.96, 3.375))

  cut_penciled_slits(tab)
  tab.click("Fold")
  pick_square(tab, 7, 6)
  expect not says(tab, "would tear") and counts(tab) == ["25 of 38", "0", "27", "2 of 4"]
}

test "a flap folds when it's pressed on the stage, and opens when it's pressed again" {
  tab = open_shop()
  pick_ring(tab)
  flat = placed_calf()
  tab.click("Fold")
  press_stage(tab, on_stage(tab, flat, 2.0, 6.0, 0.5))
  expect counts(tab) == ["27 of 38", "0", "29", "0 of 4"]
  pick_square(tab, 6, 2)
  expect counts(tab) == on_its_flank
}

test "folding before placing is explained" {
  tab = open_shop()
  tab.click("Fold")
  pick_square(tab, 6, 2)
  expect says(tab, "Place the sheet against the giraffe first.") and counts(tab) == untouched
}

test "slits are drawn, counted, limited and taped" {
  tab = open_shop()
  cut_penciled_slits(tab)
  expect counts(tab)[3] == "2 of 4"
  press_mat(tab, 7.5, 1.0)
  expect says(tab, "cut a piece right off") and counts(tab)[3] == "2 of 4"
  press_mat(tab, 2.0, 5.5)
  press_mat(tab, 8.0, 7.5)
  expect is_dark(mat_color(tab, 7.965, 7.5)) and counts(tab)[3] == "4 of 4"
  press_mat(tab, 8.5, 5.0)
  expect says(tab, "one slit too many") and counts(tab)[3] == "4 of 4"
  press_mat(tab, 8.0, 7.5)
  expect not is_dark(mat_color(tab, 7.965, 7.5)) and counts(tab)[3] == "3 of 4"
}

test "a stroke that's interrupted, or joined by a second finger, cuts nothing" {
  tab = open_shop()
  tab.click("Cut")
  (mat, from, to) = (css("#mat"), on_mat(tab, 7.0, 4.0), on_mat(tab, 9.0, 4.0))
  tab.finger_down(mat, from.x, from.y)
  tab.finger_move(mat, to.x, to.y)
  tab.cancel_touch()
  tab.finger_down(mat, from.x, from.y)
  tab.finger_move(mat, to.x, to.y)
  tab.finger_down(mat, from.x, from.y + 60.0, finger: 2)
  tab.finger_up()
  tab.finger_up(finger: 2)
  expect counts(tab) == untouched

  tab.finger_down(mat, from.x, from.y)
  tab.finger_move(mat, to.x, to.y)
  tab.finger_up()
  expect counts(tab)[3] == "1 of 4"
}

test "tape that's refused says what would let it stick" {
  tab = open_shop()
  pick_ring(tab)
  cut_penciled_slits(tab)
  for (across, down) in [(2.0, 5.5), (8.0, 7.5)] { press_mat(tab, across, down) }
  tab.click("Fold")
  pick_square(tab, 7, 6)
  tab.click("Cut")

  // The first is a slit that the fold has pulled apart, and the second is the middle of a long one.
  (spot, advice) = each(((7.5, 4.0), "Open the fold"), ((3.5, 8.0), "from one end"))
  press_mat(tab, spot.0, spot.1)
  expect counts(tab) == ["25 of 38", "0", "27", "4 of 4"] and says(tab, advice)
}

test "undo and redo step through moves, and a refusal isn't a step" {
  tab = open_shop()
  expect tab.is_disabled("Undo") and tab.is_disabled("Start over")
  pick_ring(tab)
  tab.click("Fold")
  pick_square(tab, 7, 6)
  tab.click("Undo")
  expect counts(tab) == untouched and tab.is_disabled("Undo")
  tab.click("Redo")
  expect counts(tab) == on_its_flank and tab.is_disabled("Redo")

  cut_penciled_slits(tab)
  tab.click("Start over")
  expect counts(tab) == untouched
  tab.click("Undo")
  expect counts(tab) == ["29 of 38", "0", "31", "2 of 4"]
}

test "Redo outlasts a refusal and a change of tool, but not a move" {
  tab = open_shop()
  pick_ring(tab)
  for button in ["Turn sheet", "Undo", "Fold"] { tab.click(button) }
  pick_square(tab, 7, 6)
  expect says(tab, "would tear") and tab.is_enabled("Redo")
  tab.click("Cut")
  expect says(tab, "would tear") and tab.is_enabled("Redo")
  stroke(tab, (7.0, 4.0), (9.0, 4.0))
  expect counts(tab)[3] == "1 of 4" and tab.is_disabled("Redo")
}

test "a hint is shown before it's taken, and goes once it's out of date" {
  tab = open_shop()
  tab.click("Hint")
  expect counts(tab) == untouched
  tab.click("Do it")
  expect counts(tab) == on_its_flank
  tab.click("Hint")
  expect says(tab, "cut along the yellow line") and mat_color(tab, 3.5, 7.89).b < 80
  tab.click("Undo")
  expect not tab.is_visible("Do it")
}

test "finding bare wood turns to a hidden face" {
  tab = open_shop()
  pick_ring(tab)
  flat = placed_calf()
  stripe = on_stage(tab, flat, -0.3, 1.3, 0.5)
  expect is_red(stage_color(tab, stripe))
  tab.click("Find bare wood")
  tab.click("Find bare wood")
  settle()
  expect says(tab, "Wood still shows") and not is_red(stage_color(tab, stripe))
}

test "the page fits a phone, and is drawn right on its dense screen" {
  tab = open_shop_at(340, 1100, pixel_ratio: 3.0)
  pick_ring(tab)
  expect counts(tab) == on_its_flank and is_red(mat_color(tab, 4.2, 6.2))
  expect not tab.overflows_horizontally(css("html"))
}

test "the advice leads from each tool to the next" {
  tab = open_shop()
  expect not tab.is_visible("Next: cut")
  pick_ring(tab)
  tab.click("Next: cut")
  expect says(tab, "dashed line")
  tab.click("Next: fold")
  expect is_chosen(tab, "Fold")
  tab.click("Find bare wood")
  tab.click("Cut")
  expect says(tab, "dashed line")
}

test "no clicking about breaks the page" {
  set_time_limit(3m)
  open_shop().run_random_steps(60)
}
