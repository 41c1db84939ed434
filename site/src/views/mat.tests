import test_tabs { TestColor }
import ../player {
  counts, is_dark, is_orange, is_yellow, mat_color, on_stage, open_shop, pick_ring, point_on_mat,
  stage_color,
}
import ../rules/presents { Present }

with test_tabs

fn is_blue(color: TestColor) -> Bool { color.b > 180 and color.r < 80 }

test "the pencil marks are where the answer needs them" {
  tab = open_shop()
  expect is_blue(stage_color(tab, on_stage(tab, Present.calf.puzzle().start(), 2.0, 1.32, 0.5)))
  expect is_blue(mat_color(tab, 6.5, 6.18))
  expect is_dark(mat_color(tab, 3.6, 7.98)) and not is_dark(mat_color(tab, 3.6, 6.98))
}

test "pointing at a flap lights all of it, and warns of a tear" {
  tab = open_shop()
  pick_ring(tab)
  tab.click("Fold")
  unlit = mat_color(tab, 8.2, 6.2)
  expect not is_yellow(unlit) and unlit.b >= 150
  point_on_mat(tab, 3.5, 6.5)

  // Both spots are on a red stripe, which gives the light a warm tint.
  lit = mat_color(tab, 0.2, 4.2)
  expect is_yellow(lit) and lit.r > 230 and lit.b < 150 and mat_color(tab, 8.2, 6.2) == unlit
  point_on_mat(tab, 7.5, 6.5)
  expect mat_color(tab, 8.2, 6.2) == lit and is_orange(mat_color(tab, 6.96, 3.375))
  tab.hover("Hint")
  expect mat_color(tab, 8.2, 6.2) == unlit and counts(tab)[0] == "29 of 38"
}
