import random
import test_tabs { BrowserTab, css }
import ../player {
  counts, cut_penciled_slits, open_shop, pick_ring, pick_square, shelf_stars, store_text, take_hint,
  visit, wrap_by_hints,
}
import ../rules/moves
import ../rules/presents { Present }
import ../rules/tally { Tally }
import ../rules/wrapping { Wrapping }

with test_tabs

test "each present keeps its work through a switch and a reload" {
  tab = open_shop()
  pick_ring(tab)
  cut_penciled_slits(tab)
  visit(tab, "The Calf")
  expect tab.is_enabled("Undo")
  visit(tab, "The Showpiece")
  expect counts(tab) == ["82 of 82", "0", "86", "0 of 9"] and tab.is_disabled("Undo")
  tab.reload()
  expect counts(tab)[0] == "82 of 82"
  visit(tab, "The Calf")
  expect counts(tab) == ["29 of 38", "0", "31", "2 of 4"]
}

test "stars outlast starting over, and play in another tab" {
  set_time_limit(3m)
  (other, tab) = (open_shop(), open_shop())
  visit(tab, "The Sleeper")
  wrap_by_hints(tab)
  tab.click("Next present")
  expect counts(tab)[0] == "42 of 42"
  visit(tab, "The Sleeper")
  tab.click("Start over")
  cut_penciled_slits(other)
  tab.reload()
  expect shelf_stars(tab) == ["☆☆☆", "★★★", "☆☆☆", "☆☆☆", "☆☆☆"]
}

test "no star is saved until the last face is covered, and another tab can't take one away" {
  set_time_limit(3m)
  (other, tab) = (open_shop(), open_shop())
  while counts(tab)[0] != "0 of 38" {
    expect shelf_stars(tab)[0] == "☆☆☆"
    take_hint(tab)
  }

  stars: List<Text> = [
    if counts(tab)[2] == "0" { "★★★" } else { "★★☆" },
    "☆☆☆",
    "☆☆☆",
    "☆☆☆",
    "☆☆☆",
  ]
  expect shelf_stars(tab) == stars

  // The other tab has followed, so it has to start over to replace the parcel.
  other.click("Start over")
  cut_penciled_slits(other)
  tab.reload()
  expect counts(tab) == ["38 of 38", "0", "40", "2 of 4"] and shelf_stars(tab) == stars
}

test "a click in a tab that was left open doesn't erase the work done in another" {
  (idle, tab) = (open_shop(), open_shop())
  pick_ring(tab)
  cut_penciled_slits(tab)

  // This square has the pin already, so picking it changes nothing.
  pick_square(idle, 6, 6)
  tab.reload()
  expect counts(tab) == ["29 of 38", "0", "31", "2 of 4"]
}

test "play on another giraffe leaves a tab's game alone, even if that couldn't be saved" {
  (other, tab) = (open_shop(), open_shop())
  tab.set_storage_full(each(false, true))
  pick_ring(tab)
  tab.set_storage_full(false)
  visit(other, "The Sleeper")
  take_hint(other)
  expect counts(tab) == ["29 of 38", "0", "31", "0 of 4"] and tab.is_enabled("Undo")
}

fn counts_of(wrapping: Wrapping) -> List<Text> {
  Tally { bare, doubled, loose_squares } = Tally.of(wrapping)
  ["{bare.size} of 38", "{doubled.size}", "{loose_squares}", "{wrapping.sheet.slit_count()} of 4"]
}

test "tabs that take turns play one game, and each can undo only its own latest moves" {
  set_time_limit(3m)
  (tabs, puzzle) = ([open_shop(), open_shop()], Present.calf.puzzle())
  var dice = random.new(each(1, 2, 3)), game = puzzle.start()
  var last_mover = 0, undoable = List<Wrapping>()
  for _ in 0..20 {
    (mover, before) = (dice.below(2), copy game)
    tab = tabs[mover]
    expect tab.is_enabled("Undo") == (mover == last_mover and not undoable.is_empty())
    match dice.below(8) {
      0 | 1 if tab.is_enabled("Undo") => {
        tab.click("Undo")
        game = undoable.pop() else panic("Undo is enabled")
      }
      2 => {
        if dice.below(2) == 0 { tab.reload() } else { look_at_another(tab) }
        if mover == last_mover { undoable.clear() }
      }
      roll => {
        if roll == 3 and game != puzzle.start() {
          tab.click("Start over")
          game = puzzle.start()
        } else {
          take_hint(tab)
          game = moves.after(game, puzzle.hint(game) else panic("the calf takes more moves"))
        }

        if mover != last_mover { undoable.clear() }
        undoable.push(before)
        last_mover = mover
      }
    }

    for shown in tabs { expect counts(shown) == counts_of(game) }
  }
}

fn look_at_another(tab: BrowserTab) {
  for title in ["The Sleeper", "The Calf"] { visit(tab, title) }
}

test "a save that can't be read gives a fresh shop" {
  tab = open_shop()
  store_text(tab, "scribble")
  tab.reload()
  expect counts(tab) == ["38 of 38", "0", "40", "0 of 4"] and tab.is_visible(css(".lost-work"))
}
