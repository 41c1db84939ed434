import test_tabs { BrowserTab, css, open_tab, role }
import ../player {
  Save, counts, easy_1, enter_number, heading, is_chosen, is_untouched, mat_color, on_stage,
  open_order, open_shop, order_stars, pick_ring, says, settle, stage_color, star_sum, store,
  take_hint, visit, wrap_by_hints,
}
import ../rules/jobs { Job }
import ../rules/sheet { Joint }
import ../scene/vector { Vector }

with test_tabs

test "the first walk-in is placed by its ring, and wrapped by hints" {
  set_time_limit(3m)
  tab = open_shop()
  visit(tab, "Walk-ins")
  expect heading(tab) == "Easy 1" and counts(tab) == ["34 of 34", "0", "38", "0 of 4"]
  expect star_sum(tab) == "★ 0" and order_stars(tab) == "☆☆☆"
  pick_ring(tab, job: easy_1)
  tab.click("Hint")
  expect says(tab, "cut along the yellow line")
  wrap_by_hints(tab)
  expect tab.count(css(".gift-tag .earned")) == 3 and tab.is_visible("Slits, par 2")
  expect counts(tab) == ["0 of 34", "4", "0", "2 of 4"]
  expect star_sum(tab) == "★ 3" and order_stars(tab) == "★★★"
  tab.click("Next customer")
  expect heading(tab) == "Easy 2" and star_sum(tab) == "★ 3" and order_stars(tab) == "☆☆☆"
}

// Whether a ring shows on the wood and on the sheet, and whether each slit is dashed.
fn pencil_marks(tab: BrowserTab, job: Job) -> (Bool, Bool, List<Bool>) {
  settle()
  puzzle = job.puzzle()
  Vector { x, y, z } = Vector.at(puzzle.touch.face.cube)
  on_wood = stage_color(tab, on_stage(tab, puzzle.start(), x, y + 0.32, z + 0.5))
  ringed = puzzle.touch.square
  on_sheet = mat_color(tab, F64(ringed.column) + 0.5, F64(ringed.row) + 0.82, job: job)
  dashes = puzzle.slits.map(slit => {
    // This is the middle of a dash, just inside the first square.
    Joint { first, second } = slit[0]
    (across, down) = if first.row == second.row { (0.982, 0.625) } else { (0.625, 0.982) }
    mat_color(tab, F64(first.column) + across, F64(first.row) + down, job: job).r < 100
  })

  (on_wood.b > on_wood.r + 100, on_sheet.b > on_sheet.r + 100, dashes)
}

test "only Hard has its slits dashed, and only the others have rings" {
  set_time_limit(3m)
  (tab, grade) = (open_shop(), each(Grade.all))
  tab.resize(1280, 800, pixel_ratio: 3.0)
  open_order(tab, grade.title, 200)
  (on_wood, on_sheet, dashes) = pencil_marks(tab, :order(Order { grade, number: 200 }))
  expect on_wood == (grade != :hard) and on_sheet == (grade != :hard)
  expect dashes.all(is_dashed => is_dashed == (grade == :hard))
}

// The colors of some scattered pixels of each canvas.
fn picture(tab: BrowserTab) -> List<Text> {
  tab.hover("Hint")
  settle()
  var colors = List<Text>()
  for canvas in ["#stage", "#mat"] {
    for i in 0..60 {
      color = tab.color_at(css(canvas), F64(100 + i * 37 % 280), F64(100 + i * 5))
      colors.push("{color.r} {color.g} {color.b}")
    }
  }

  colors
}

test "an order is the same in any browser, whatever was played before" {
  set_time_limit(3m)
  (fresh, used) = (open_tab("/", browser: "another"), open_shop())
  fresh.set_frame_rate(5)
  for (grade, number) in [("Easy", 5), ("Medium", 9)] {
    open_order(used, grade, number)
    take_hint(used)
  }

  for tab in [fresh, used] { open_order(tab, "Hard", 200) }
  expect heading(used) == "Hard 200" and counts(fresh) == counts(used)
  expect picture(fresh) == picture(used)
  expect fresh.texts(css(".counts dt")) == used.texts(css(".counts dt"))
  used.click("Next customer")
  expect heading(used) == "Hard 1" and picture(fresh) != picture(used)
}

test "the next customer has no star, and each grade opens where it was left" {
  tab = open_shop()
  store(tab, Save.of_stars([("calf", 3), ("easy-1", 3), ("easy-2", 1), ("easy-200", 2)]))
  open_order(tab, "Easy", 199)
  expect star_sum(tab) == "★ 6"
  for (button, title) in [("Next customer", "Easy 3"), ("Medium", "Medium 1"), ("Easy", "Easy 3")] {
    tab.click(button)
    expect heading(tab) == title and title.ends_with(" {tab.value("Number")}")
  }

  visit(tab, "The Calf")
  tab.reload()
  expect heading(tab) == "The Calf" and not tab.is_visible("Next customer")
  visit(tab, "Walk-ins")
  expect heading(tab) == "Easy 3"
  tab.reload()
  expect heading(tab) == "Easy 3"
}

test "a number that's no order's gets a message, and leaves the game alone" {
  tab = open_shop()
  open_order(tab, "Medium", 7)
  take_hint(tab)
  placed = counts(tab)
  for typed in ["0", "201", "2.5", "abc", ""] {
    enter_number(tab, "7")
    expect not tab.is_visible(role(:alert))
    enter_number(tab, typed)
    expect tab.texts(role(:alert)) == ["Type a whole number from 1 to 200."]
    expect heading(tab) == "Medium 7" and counts(tab) == placed and not is_untouched(tab)
  }

  tab.click("Undo")
  expect is_untouched(tab)
}

test "the keyboard can choose an order, and typing sets off no shortcut" {
  tab = open_shop()
  tab.press_in(css("[role=tab]", showing: "The Calf"), "end")
  tab.press_in("Medium", "enter")
  tab.type("Number", "")
  for key in ["h", "h", "b", "backspace", "backspace", "backspace", "2", "3"] { tab.press(key) }
  expect is_untouched(tab) and is_chosen(tab, "Place")
  tab.press("enter")
  expect heading(tab) == "Medium 23" and tab.is_focused("Number")
  for key in ["tab", "tab", "enter", "enter"] { tab.press(key) }
  expect heading(tab) == "Medium 25"
}

test "the Showpiece's next present is the walk-in that was last opened" {
  set_time_limit(3m)
  tab = open_shop()
  open_order(tab, "Hard", 12)
  visit(tab, "The Showpiece")
  wrap_by_hints(tab)
  tab.click("Next present")
  expect heading(tab) == "Hard 12"
}

test "walk-ins fit a phone and a narrow window, with every star earned" {
  tab = open_shop()
  orders = Grade.all.flat_map(grade => grade.orders())
  store(tab, Save.of_stars(orders.map(order => ("{order.grade.name}-{order.number}", 3))))
  open_order(tab, "Hard", 200)
  tab.click("Next customer")
  enter_number(tab, "201")
  expect heading(tab) == "Hard 1" and star_sum(tab) == "★ 1800"
  for width in [390, 870, 1190] {
    tab.resize(width, 800)
    expect not tab.overflows_horizontally(css("html"))
      and not tab.overflows_horizontally(css(".shelf"))
  }
}

test "no clicking about breaks the walk-ins" {
  set_time_limit(3m)
  tab = open_shop()
  visit(tab, "Walk-ins")
  tab.run_random_steps(60)
}
