import test_tabs { css }
import ../player { counts, is_chosen, open_shop, pick_ring, point_on_mat, says }

with test_tabs

test "the keyboard can place, cut, fold and undo" {
  tab = open_shop()
  tab.press("b")
  tab.press_in("Touch it there", "enter")
  expect counts(tab)[0] != "38 of 38"
  for key in ["h", "h", "3"] { tab.press(key) }

  // The cursor starts at the pin, on the shoulder. This goes up to the chin, and slits below it.
  tab.focus(css("#mat"))
  for key in ["up", "up", "right", "shift+up", "right", "shift+up", "enter"] { tab.press(key) }
  expect counts(tab) == ["25 of 38", "0", "27", "1 of 4"]
  tab.press("ctrl+z")
  expect counts(tab) == ["29 of 38", "0", "31", "1 of 4"]
}

test "Enter with the scissors says which keys cut" {
  tab = open_shop()
  tab.click("Cut")
  tab.press_in(css("#mat"), "enter")
  expect says(tab, "Shift")
}

test "Escape or a change of tool drops a stroke" {
  tab = open_shop()
  tab.click("Cut")
  point_on_mat(tab, 7.0, 4.0)
  tab.pointer_down()
  point_on_mat(tab, 9.0, 4.0)
  for key in each("escape", "3 2").split(' ') { tab.press(key) }
  tab.pointer_up()
  expect counts(tab)[3] == "0 of 4"
}

test "the keys do nothing while the help is open" {
  tab = open_shop()
  tab.click("How to play")
  for key in ["h", "h"] { tab.press(key) }
  tab.click("Back to the shop")
  expect counts(tab)[0] == "38 of 38"
}

test "the H key shows a hint and then takes it, and only taking it changes the tool" {
  tab = open_shop()
  tab.press("h")
  expect says(tab, "would lay the sheet flat") and counts(tab)[0] == "38 of 38"
  tab.press("h")
  expect counts(tab)[0] == "29 of 38"
  tab.press("h")
  expect says(tab, "cut along the yellow line") and is_chosen(tab, "Place")
  tab.press("h")
  expect counts(tab)[3] == "1 of 4" and is_chosen(tab, "Cut")
}

test "the T key turns the sheet only while Place is chosen" {
  tab = open_shop()
  pick_ring(tab)
  for (tool, bare, loose) in [("Cut", 29, 31), ("Fold", 29, 31), ("Place", 31, 33)] {
    tab.click(tool)
    tab.press("t")
    expect counts(tab)[0] == "{bare} of 38" and counts(tab)[2] == "{loose}"
  }

  tab.click("Undo")
  expect counts(tab)[0] == "29 of 38" and counts(tab)[2] == "31"
}
