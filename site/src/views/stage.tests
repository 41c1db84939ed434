import json
import random
import test_tabs { TestColor, css }
import ../player {
  on_stage, open_shop, pick_square, place_on_ring, press_stage, says, settle, stage_color,
}
import ../rules/folding { Touch }
import ../rules/moves { Move }
import ../rules/presents { Present }
import ../rules/sheet { Square }
import ../scene/camera { Camera, Focus, Orbit }
import ../scene/vector { Spot, Vector }
import ../scene/viewpoint

with test_tabs

// This is lighter than bare wood, and has less blue in it than any paper.
fn is_yellow(color: TestColor) -> Bool { color.g > 200 and color.g > color.b + 50 }

test "a hint's yellow face shows when there's paper on it" {
  (tab, puzzle) = (open_shop(), Present.calf.puzzle())
  flat = place_on_ring(tab)
  pick_square(tab, 7, 4)
  slid = moves.after(flat, :place(Touch { ..puzzle.touch, square: Square { column: 7, row: 4 } }))
  shoulder = on_stage(tab, slid, 2.35, 1.35, 0.5)
  settle()
  expect not is_yellow(stage_color(tab, shoulder))
  tab.click("Hint")
  settle()
  expect says(tab, "on the yellow face") and is_yellow(stage_color(tab, shoulder))
}

test "the face that a hint names is seen to be yellow, wherever the paper and the camera are" {
  set_time_limit(3m)
  (tab, present) = (open_shop(), each(Present.all))
  puzzle = present.puzzle()
  face = puzzle.touch.face
  others = puzzle.sheet.squares.keys().filter(square => square != puzzle.touch.square)
  var dice = random.new(u64(Int(present)))
  for is_covered in [false, true] {
    square = others[dice.below(others.size)]
    move: Move = if is_covered {
      :place(Touch { square, face, quarters: dice.below(4) })
    } else {
      :hold(square)
    }

    work = `{"played": [` + json.encode(move) + "]}"
    tab.store(
      :local,
      "progress",
      `{"current": "NAME", "work": {"NAME": `.replace("NAME", present.name) + work + "}}",
    )
    tab.reload()
    settle()

    // This turns the face away by anything from a quarter to three quarters.
    drag = 175.0 + 350.0 * dice.float()
    press_stage(tab, Spot { x: 200.0, y: 300.0 }, drag: drag)
    tab.click("Hint")
    settle()

    orbit = viewpoint.showing(puzzle.toy, face, Orbit {}.dragged(drag, 0.0))
    box = tab.bounding_box(css("#stage"))
    eye = Camera(orbit, Focus.on(moves.after(puzzle.start(), move)), Spot {
      x: box.width,
      y: box.height,
    })

    // A corner of the face is clear of the pin and the blue ring.
    corner = Vector.at(face.cube).plus(Vector { x: 0.35, y: 0.35, z: 0.5 })
    expect says(tab, "on the yellow face") and is_yellow(stage_color(tab, eye.spot_of(corner)))
  }
}
