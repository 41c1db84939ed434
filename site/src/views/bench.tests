import test_tabs { BrowserTab, css }
import ../player {
  calf, counts, cut_penciled_slits, easy_1, is_chosen, is_dark, mat_color, open_order, open_shop,
  open_shop_at, order_stars, pick_ring, pick_square, press_mat, saved, says, settle, star_sum,
  take_hint, take_hints, visit, wrap_by_hints,
}

with test_tabs

// How each square's length of the calf's penciled lines is drawn, going by a dash and a gap.
fn penciled_lines(tab: BrowserTab) -> List<Text> {
  tab.hover("Hint")
  settle()
  [(7.0, 3.98), (8.0, 3.98), (2.0, 7.98), (3.0, 7.98), (4.0, 7.98)].map(((left, down)) => {
    match (is_dark(mat_color(tab, left + 0.625, down)), is_dark(mat_color(tab, left + 0.5, down))) {
      (true, true) => "cut"
      (true, false) => "dashed"
      else => "plain"
    }
  })
}

test "Tape all comes with the scissors, and mends a sheet that isn't placed" {
  set_time_limit(3m)
  tab = open_shop_at(1280, 800, pixel_ratio: 3.0)
  tab.click("Cut")
  expect tab.is_disabled("Tape all")
  cut_penciled_slits(tab)
  expect counts(tab)[3] == "2 of 4" and penciled_lines(tab).all(line => line == "cut")
  tab.click("Tape all")
  expect counts(tab) == ["38 of 38", "0", "40", "0 of 4"] and tab.is_disabled("Tape all")
  expect penciled_lines(tab).all(line => line == "dashed")
  for tool in ["Place", "Fold", "Cut"] {
    tab.click(tool)
    expect tab.is_visible("Tape all") == (tool == "Cut")
  }
}

test "Tape all leaves the sheet placed, and is one step to undo and redo" {
  set_time_limit(3m)
  tab = open_shop_at(1280, 800, pixel_ratio: 3.0)
  pick_ring(tab)
  cut_penciled_slits(tab)
  before = saved(tab)
  tab.click("Tape all")
  expect counts(tab) == ["29 of 38", "0", "31", "0 of 4"] and not says(tab, "don't meet")
  expect is_chosen(tab, "Cut")
  tab.click("Hint")
  expect says(tab, "cut along the yellow line")
  tab.click("Undo")
  expect counts(tab) == ["29 of 38", "0", "31", "2 of 4"] and saved(tab) == before
  expect penciled_lines(tab).all(line => line == "cut")
  tab.click("Redo")
  expect counts(tab) == ["29 of 38", "0", "31", "0 of 4"] and tab.is_disabled("Redo")
}

test "Tape all leaves the folds" {
  tab = open_shop()
  pick_ring(tab)
  cut_penciled_slits(tab)
  tab.click("Fold")
  pick_square(tab, 7, 0)
  expect counts(tab) == ["27 of 38", "0", "29", "2 of 4"]
  for button in ["Cut", "Tape all"] { tab.click(button) }
  expect counts(tab) == ["27 of 38", "0", "29", "0 of 4"]
}

test "Tape all leaves a slit that a fold has pulled apart, and the page says why" {
  tab = open_shop()
  pick_ring(tab)
  cut_penciled_slits(tab)
  tab.click("Fold")
  pick_square(tab, 7, 6)
  tab.click("Cut")

  // The second press has nothing to mend, so it isn't a step.
  for _ in 0..2 {
    tab.click("Tape all")
    expect counts(tab) == ["25 of 38", "0", "27", "1 of 4"] and says(tab, "don't meet")
  }

  tab.click("Undo")
  expect counts(tab) == ["25 of 38", "0", "27", "2 of 4"] and not says(tab, "don't meet")
  tab.click("Fold")
  pick_square(tab, 7, 6)
  for button in ["Cut", "Tape all"] { tab.click(button) }
  expect counts(tab) == ["29 of 38", "0", "31", "0 of 4"]
}

test "the news that Tape all left slits looks like a refusal, and goes when another tool is chosen" {
  set_time_limit(3m)
  tab = open_shop()
  _ = take_hints(tab, calf, 9)
  for button in ["Cut", "Tape all"] { tab.click(button) }
  expect counts(tab)[0] == "13 of 38" and counts(tab)[3] == "2 of 4"
  expect says(tab, "Slits whose sides don't meet were left as they are")
  expect tab.is_visible(css(".advice.warns > svg"))
  tab.click("Fold")
  expect says(tab, "Pick a pale flap to fold it down") and not tab.is_visible(css(".advice.warns"))
}

test "Tape all gives back the whole limit of slits" {
  tab = open_shop()
  visit(tab, "Walk-ins")
  pick_ring(tab, job: easy_1)
  tab.click("Cut")
  for (across, down) in [(5.5, 5.0), (1.5, 6.0), (5.5, 7.0), (1.5, 8.0)] {
    press_mat(tab, across, down, job: easy_1)
  }

  press_mat(tab, 3.5, 9.0, job: easy_1)
  expect counts(tab)[3] == "4 of 4" and says(tab, "one slit too many")
  tab.click("Tape all")
  press_mat(tab, 3.5, 9.0, job: easy_1)
  expect counts(tab)[3] == "1 of 4" and counts(tab)[0] == "27 of 34"
}

test "Tape all by keyboard is saved, and shared with another tab" {
  set_time_limit(3m)
  (other, tab) = (open_shop(), open_shop())
  for player in [other, tab] { open_order(player, "Medium", 7) }
  for _ in 0..4 { take_hint(tab) }
  expect counts(other)[3] == "3 of 5"
  tab.focus(css("#mat"))
  tab.press("tab")
  expect tab.is_focused("Tape all")
  tab.press("enter")

  // The keys still work, though the button that had the focus is now disabled.
  tab.press("ctrl+z")
  expect counts(other)[3] == "3 of 5"
  tab.press("ctrl+shift+z")
  for player in [other, tab] {
    expect counts(player)[0] == "54 of 58" and counts(player)[3] == "0 of 5"
    player.reload()
    expect counts(player)[0] == "54 of 58" and counts(player)[3] == "0 of 5"
    expect not player.is_visible(css(".lost-work"))
    player.click("Hint")
    expect says(player, "cut along the yellow line")
  }
}

test "Tape all mends a finished parcel's slits only once it's lifted off, and its stars stay" {
  set_time_limit(3m)
  tab = open_shop()
  visit(tab, "Walk-ins")
  wrap_by_hints(tab)
  before = saved(tab)
  for button in ["Cut", "Tape all"] { tab.click(button) }
  expect says(tab, "don't meet") and tab.is_visible("Wrapped!") and saved(tab) == before

  for button in ["Place", "Lift off"] { tab.click(button) }
  expect counts(tab)[3] == "2 of 4"
  for button in ["Cut", "Tape all"] { tab.click(button) }
  expect counts(tab)[3] == "0 of 4" and order_stars(tab) == "★★★" and star_sum(tab) == "★ 3"
}

test "Tape all is under the mat, with the legend beside it, at any width" {
  tab = open_shop()
  open_order(tab, "Hard", 2)
  tab.click("Cut")
  for width in [340, 390, 870, 1280] {
    tab.resize(width, 800)
    (mat, button) = (tab.bounding_box(css("#mat")), tab.bounding_box("Tape all"))
    legend = tab.bounding_box(css(".legend"))
    expect button.y >= mat.y + mat.height and button.x + button.width <= mat.x + mat.width
    expect legend.y >= mat.y + mat.height and mat.x <= legend.x <= button.x - legend.width
    expect not tab.overflows_horizontally(css("html"))
  }
}

test "the heading is above the giraffe on a phone, and beside it in a wide window" {
  tab = open_shop()
  tab.resize(390, 800)
  open_order(tab, "Hard", 2)
  (title, blurb) = (tab.bounding_box(css("hgroup h2")), tab.bounding_box(css("hgroup p")))
  expect 0.0 <= title.y < blurb.y and blurb.y + blurb.height <= 800.0
  expect blurb.y + blurb.height <= tab.bounding_box(css(".counter")).y

  tab.resize(1280, 800)
  (beside, counter) = (tab.bounding_box(css("hgroup h2")), tab.bounding_box(css(".counter")))
  expect beside.y == counter.y and beside.x > counter.x + counter.width
}

test "How to play mentions Tape all" {
  tab = open_shop()
  tab.click("How to play")
  expect tab.has_text(css(".help"), "Tape all")
}
