import test_tabs { BrowserTab, css }
import ../player {
  counts, enter_number, heading, is_chosen, is_untouched, open_order, open_shop, order_stars, saved,
  shelf_stars, star_sum, store_text, take_hint, visit, wrap_by_hints,
}

with test_tabs

// The page saved this before it had walk-ins.
const old_save: Str = embed "before_walk_ins.json"

fn reports_loss(tab: BrowserTab) -> Bool { tab.screen().contains("Some saved work was lost") }

fn damage(tab: BrowserTab, from: Str, to: Str) {
  text = saved(tab) else panic("there's a save")
  (before, some(after)) = text.cut_text(from) else panic("the save has that")
  store_text(tab, "{before}{to}{after}")
}

test "a save from before the walk-ins opens as it was left" {
  tab = open_shop()
  store_text(tab, old_save)
  tab.reload()
  expect heading(tab) == "The Sleeper" and counts(tab) == ["23 of 30", "0", "26", "0 of 4"]
  expect shelf_stars(tab) == ["★★★", "☆☆☆", "☆☆☆", "☆☆☆", "☆☆☆"] and star_sum(tab) == "★ 0"
  expect not reports_loss(tab)
  visit(tab, "The Calf")
  expect tab.count(css(".gift-tag .earned")) == 3 and counts(tab) == ["0 of 38", "2", "0", "2 of 4"]
}

fn place_each(tab: BrowserTab, first: Int, last: Int) {
  for number in first..=last {
    enter_number(tab, "{number}")
    take_hint(tab)
  }
}

test "the eleventh order to be played costs the first its moves, but not its stars" {
  set_time_limit(3m)
  tab = open_shop()
  take_hint(tab)
  visit(tab, "Walk-ins")
  wrap_by_hints(tab)
  place_each(tab, 2, 10)
  for number in ["11", "12", "1"] { enter_number(tab, number) }
  expect tab.is_visible("Wrapped!")

  place_each(tab, 11, 11)
  tab.reload()
  expect heading(tab) == "Easy 11" and not is_untouched(tab)
  enter_number(tab, "1")
  expect is_untouched(tab) and order_stars(tab) == "★★★" and star_sum(tab) == "★ 3"
  enter_number(tab, "2")
  expect not is_untouched(tab) and is_chosen(tab, "Fold")
  visit(tab, "The Calf")
  expect counts(tab)[0] == "29 of 38"
}

test "wrapping another order leaves a tab its game and its Undo" {
  set_time_limit(3m)
  (tab, other) = (open_shop(), open_shop())
  open_order(tab, "Easy", 4)
  open_order(other, "Medium", 4)
  for player in [tab, other] { take_hint(player) }
  placed = counts(tab)
  wrap_by_hints(other)
  expect order_stars(other) == "★★★" and star_sum(tab) == "★ 3" and order_stars(tab) == "☆☆☆"

  // Choosing what it's on already doesn't take it to the other tab's order.
  visit(tab, "Walk-ins")
  expect heading(tab) == "Easy 4" and counts(tab) == placed and not is_untouched(tab)
  tab.click("Undo")
  expect is_untouched(tab) and other.is_visible("Wrapped!")
}

test "tabs on one order share a game, until it's pushed out" {
  set_time_limit(3m)
  (tab, other) = (open_shop(), open_shop())
  for player in [tab, other] { visit(player, "Walk-ins") }
  for player in [other, tab] { take_hint(player) }
  shared = counts(tab)
  expect shared[3] == "1 of 4" and counts(other) == shared and other.is_disabled("Undo")

  place_each(other, 2, 10)
  tab.click("Easy")
  expect heading(tab) == "Easy 1" and counts(tab) == shared and tab.is_enabled("Undo")
  place_each(other, 11, 11)
  expect heading(tab) == "Easy 1" and is_untouched(tab) and tab.is_disabled("Undo")
}

test "an unreadable move costs the Calf its moves, and nothing else, and the page says so" {
  set_time_limit(3m)
  tab = open_shop()
  store_text(tab, old_save)
  visit(tab, "Walk-ins")
  wrap_by_hints(tab)
  visit(tab, "The Calf")
  expect tab.is_visible("Wrapped!") and not reports_loss(tab)
  damage(tab, `{"fold":`, each(`{"crumple":`, `{fold`))
  tab.reload()
  expect reports_loss(tab) and heading(tab) == "The Calf"
  expect counts(tab) == ["38 of 38", "0", "40", "0 of 4"] and shelf_stars(tab)[0] == "★★★"
  visit(tab, "Walk-ins")
  expect tab.is_visible("Wrapped!") and star_sum(tab) == "★ 3" and reports_loss(tab)
  tab.reload()
  expect tab.is_visible("Wrapped!") and shelf_stars(tab)[0] == "★★★" and not reports_loss(tab)
}

test "each loss is reported until it's dismissed" {
  tab = open_shop()
  store_text(tab, old_save)
  tab.reload()
  damage(tab, `"best_stars":3`, `"best_stars":99`)
  expect reports_loss(tab) and shelf_stars(tab)[0] == "☆☆☆"
  tab.click("Dismiss")
  expect not reports_loss(tab)
  damage(tab, `"best_stars":0`, `"best_stars":-1`)
  expect reports_loss(tab)
  tab.click("Dismiss")
  tab.reload()
  expect not reports_loss(tab) and counts(tab)[0] == "23 of 30"
}

test "a saved move that's refused costs the moves from there on" {
  tab = open_shop()
  store_text(tab, old_save)
  damage(tab, `{"fold":{"from":{"column":6`, `{"fold":{"from":{"column":9223372036854775807`)
  tab.reload()
  visit(tab, "The Calf")
  expect reports_loss(tab) and counts(tab) == ["29 of 38", "0", "31", "2 of 4"]
  tab.click("Dismiss")
  tab.reload()
  expect not reports_loss(tab) and counts(tab)[3] == "2 of 4" and shelf_stars(tab)[0] == "★★★"
}

test "a save names the Sleeper, the Busybody and the Showpiece sleepy, curious and grand" {
  tab = open_shop()
  store_text(
    tab,
    `{"current":"curious","work":{"sleepy":{"played":[],"best_stars":1},"curious":{"played":[],"best_stars":2},"grand":{"played":[],"best_stars":3}}}`,
  )
  tab.reload()
  expect heading(tab) == "The Busybody" and not reports_loss(tab)
  expect shelf_stars(tab) == ["☆☆☆", "★☆☆", "★★☆", "☆☆☆", "★★★"]
}

test "a loss is reported on each reload, until choosing a giraffe mends the save" {
  tab = open_shop()
  store_text(
    tab,
    `{"work":{"calf":{"played":[],"best_stars":7},"tall":{"played":[],"best_stars":2}}}`,
  )
  for _ in 0..2 {
    tab.reload()
    expect reports_loss(tab)
  }

  visit(tab, "The Sleeper")
  expect reports_loss(tab)
  tab.reload()
  expect not reports_loss(tab) and heading(tab) == "The Sleeper"
  expect shelf_stars(tab) == ["☆☆☆", "☆☆☆", "☆☆☆", "★★☆", "☆☆☆"]
}
