// Which face is lit. answers.tests and zoom.tests check how it's brought into sight.
import random
import test_tabs
import ../player {
  Save, calf, counts, is_yellow, on_stage, open_shop, pick_ring, pick_square, placed_calf,
  press_stage, says, settle, stage_camera, stage_color, store, take_hints,
}
import ../rules/folding { Touch }
import ../rules/helpers
import ../rules/moves { Move }
import ../rules/presents { Present }
import ../rules/sheet { Square }
import ../scene/camera { Orbit }
import ../scene/vector { Spot, Vector }
import ../scene/viewpoint
import ./sight { Sighting, angle_after, put_out_light_with_fold }

with test_tabs

test "a hint's yellow face shows when there's paper on it" {
  (tab, puzzle) = (open_shop(), Present.calf.puzzle())
  pick_ring(tab)
  flat = placed_calf()
  pick_square(tab, 7, 4)
  slid = moves.after(flat, :place(Touch { ..puzzle.touch, square: Square { column: 7, row: 4 } }))
  shoulder = on_stage(tab, slid, 2.35, 1.35, 0.5)
  settle()
  expect not is_yellow(stage_color(tab, shoulder))
  tab.click("Hint")
  settle()
  expect says(tab, "on the yellow face") and is_yellow(stage_color(tab, shoulder))
}

test "the face that a hint names is seen to be yellow, wherever the paper and the camera are" {
  set_time_limit(3m)
  (tab, present) = (open_shop(), each(Present.all))
  puzzle = present.puzzle()
  face = puzzle.touch.face
  others = puzzle.sheet.squares.keys().filter(square => square != puzzle.touch.square)
  var dice = random.new(u64(Int(present)))
  for is_covered in [false, true] {
    square = others[dice.below(others.size)]
    move: Move = if is_covered {
      :place(Touch { square, face, quarters: dice.below(4) })
    } else {
      :hold(square)
    }

    store(tab, Save.of_game(present, [move]))
    tab.reload()
    settle()

    // This turns the face away by anything from a quarter to three quarters.
    drag = 175.0 + 350.0 * dice.float()
    press_stage(tab, Spot { x: 200.0, y: 300.0 }, drag: drag)
    tab.click("Hint")
    settle()

    orbit = viewpoint.showing(puzzle.toy, face, Orbit {}.dragged(drag, 0.0))
    eye = stage_camera(tab, moves.after(puzzle.start(), move), orbit)

    // A corner of the face is clear of the pin and the blue ring.
    corner = Vector.at(face.cube).plus(Vector { x: 0.35, y: 0.35, z: 0.5 })
    expect says(tab, "on the yellow face") and is_yellow(stage_color(tab, eye.spot_of(corner)))
  }
}

test "Find bare wood goes round the bare faces, and then starts again" {
  set_time_limit(3m)
  tab = open_shop()
  wrapping = take_hints(tab, calf, 14)
  expect counts(tab)[0] == "2 of 38"
  (sole, chin) = (helpers.face(0, 0, :down), helpers.face(3, 4, :down))
  faces = [sole, chin, sole][..each(1, 2, 3)]
  for _ in faces {
    tab.click("Find bare wood")
    settle()
  }

  seen = Sighting.of_corners(tab, wrapping, faces[faces.size - 1], angle_after(wrapping.toy, faces))
  put_out_light_with_fold(tab)
  expect seen.corners_dimmed(tab) == 4
}
