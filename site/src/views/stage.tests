import test_tabs { TestColor }
import ../player { on_stage, open_shop, pick_square, place_on_ring, says, settle, stage_color }
import ../rules/folding { Touch }
import ../rules/moves
import ../rules/presents { Present }
import ../rules/sheet { Square }

with test_tabs

// This is lighter than bare wood, and has less blue in it than any paper.
fn is_yellow(color: TestColor) -> Bool { color.g > 200 and color.g > color.b + 50 }

test "a hint's yellow face shows when there's paper on it" {
  (tab, puzzle) = (open_shop(), Present.calf.puzzle())
  flat = place_on_ring(tab)
  pick_square(tab, 7, 4)
  slid = moves.after(flat, :place(Touch { ..puzzle.touch, square: Square { column: 7, row: 4 } }))
  shoulder = on_stage(tab, slid, 2.35, 1.35, 0.5)
  settle()
  expect not is_yellow(stage_color(tab, shoulder))
  tab.click("Hint")
  settle()
  expect says(tab, "on the yellow face") and is_yellow(stage_color(tab, shoulder))
}
