import test_tabs { BrowserTab, TestColor, css, wait }
import ../player {
  counts, is_dark, is_red, mat_color, on_stage, open_shop, pick_square, press_mat, says, settle,
  spare_squares, stage_color, visit, wrap_by_hints, wrap_the_calf,
}
import ../rules/presents { Present }

with test_tabs

test "the calf is wrapped by the fold that covers its last face, and no sooner" {
  set_time_limit(3m)
  tab = open_shop()
  wrap_the_calf(tab)
  stars = css(".gift-tag li")
  expect tab.is_visible("Wrapped!") and counts(tab) == ["0 of 38", "0", "2", "2 of 4"]
  expect tab.texts(stars) == ["★ No wood shows", "☆ No flap left loose", "★ No more slits than par"]
  tab.click("Undo")
  expect not tab.is_visible("Wrapped!") and counts(tab)[0] != "0 of 38"
  tab.click("Redo")

  expect not is_dark(mat_color(tab, 0.28, 4.55))
  for (column, row) in spare_squares { pick_square(tab, column, row) }
  expect counts(tab) == ["0 of 38", "2", "0", "2 of 4"] and says(tab, "Nobody will ever guess")
  expect is_dark(mat_color(tab, 0.28, 4.55))

  tab.click("Cut")
  press_mat(tab, 8.0, 7.5)
  expect tab.texts(stars) == ["★ No wood shows", "★ No flap left loose", "☆ No more slits than par"]
}

test "the gift tag shows exactly while no face is bare" {
  set_time_limit(3m)
  tab = open_shop()
  always(
    () => tab.is_visible("Wrapped!") == counts(tab)[0].starts_with("0 of"),
    () => {
      wrap_by_hints(tab)
      expect tab.is_visible("Wrapped!")
      pick_square(tab, 7, 0)
      expect not tab.is_visible("Wrapped!")
      for button in ["Start over", "Next present"] {
        tab.click("Undo")
        expect tab.is_visible("Wrapped!")
        tab.click(button)
        expect not tab.is_visible("Wrapped!")
      }
    },
  )

  tab.reload()
  visit(tab, "The Calf")
  expect tab.is_visible("Wrapped!")
}

test "the finished parcel spins, and comes to rest" {
  set_time_limit(3m)
  tab = open_shop()
  wrap_the_calf(tab)
  for (column, row) in spare_squares { pick_square(tab, column, row) }

  // The rump leaves this spot and comes back to it on each turn.
  rump = on_stage(tab, Present.calf.puzzle().solved(), -0.3, 1.3, 0.5)
  var departures = 0, was_there = true
  for _ in 0..45 {
    wait(200ms)
    is_there = stage_color(tab, rump).a > 200
    if was_there and not is_there { departures += 1 }
    was_there = is_there
  }

  expect departures >= 2 and is_red(stage_color(tab, rump))
}

// The colors of three spots on the wrapped Calf, while it's at rest.
fn flank_colors(tab: BrowserTab) -> List<TestColor> {
  parcel = Present.calf.puzzle().solved()
  [(-0.3, 1.3), (2.0, 2.3), (3.2, 4.2)].map(
    ((x, y)) => stage_color(tab, on_stage(tab, parcel, x, y, 0.5))
  )
}

test "with reduced motion, the parcel spins only when it's asked to" {
  set_time_limit(3m)
  tab = open_shop()
  tab.set_reduced_motion(true)
  wrap_by_hints(tab)
  settle()
  at_rest = flank_colors(tab)
  tab.press("h")
  wait(2s)
  expect says(tab, "Beautiful. Nobody will ever guess what's inside.") and tab.is_disabled("Hint")
  expect flank_colors(tab) == at_rest and is_red(at_rest[0])
  tab.click("Spin it again")
  wait(3s)
  expect flank_colors(tab) != at_rest
  wait(6s)
  expect flank_colors(tab) == at_rest
}
