import test_tabs { BrowserTab, css }
import ../player { counts, cut_penciled_slits, open_shop, pick_square, place_on_ring }

with test_tabs

fn choose(tab: BrowserTab, title: Str) { tab.click(css("[role=tab]", showing: title)) }

test "each present keeps its work through a switch and a reload" {
  tab = open_shop()
  _ = place_on_ring(tab)
  cut_penciled_slits(tab)
  choose(tab, "The Calf")
  expect tab.is_enabled("Undo")
  choose(tab, "The Showpiece")
  expect counts(tab) == ["82 of 82", "0", "86", "0 of 9"] and tab.is_disabled("Undo")
  tab.reload()
  expect counts(tab)[0] == "82 of 82"
  choose(tab, "The Calf")
  expect counts(tab) == ["29 of 38", "0", "31", "2 of 4"]
}

test "stars outlast starting over, and play in another tab" {
  set_time_limit(3m)
  (other, tab) = (open_shop(), open_shop())
  choose(tab, "The Sleeper")
  while tab.is_enabled("Hint") {
    tab.click("Hint")
    tab.click("Do it")
  }

  tab.click("Next present")
  expect counts(tab)[0] == "42 of 42"
  choose(tab, "The Sleeper")
  tab.click("Start over")
  cut_penciled_slits(other)
  tab.reload()
  expect tab.texts(css(".stars")) == ["☆☆☆", "★★★", "☆☆☆", "☆☆☆", "☆☆☆"]
}

test "no star is saved until the last face is covered, and another tab can't take one away" {
  set_time_limit(3m)
  (other, tab) = (open_shop(), open_shop())
  while counts(tab)[0] != "0 of 38" {
    expect tab.texts(css(".stars"))[0] == "☆☆☆"
    tab.click("Hint")
    tab.click("Do it")
  }

  stars: List<Text> = [
    if counts(tab)[2] == "0" { "★★★" } else { "★★☆" },
    "☆☆☆",
    "☆☆☆",
    "☆☆☆",
    "☆☆☆",
  ]
  expect tab.texts(css(".stars")) == stars

  // The later tab's work replaces the parcel.
  cut_penciled_slits(other)
  tab.reload()
  expect counts(tab) == ["38 of 38", "0", "40", "2 of 4"] and tab.texts(css(".stars")) == stars
}

test "a click in a tab that was left open doesn't erase the work done in another" {
  (idle, tab) = (open_shop(), open_shop())
  _ = place_on_ring(tab)
  cut_penciled_slits(tab)

  // This square has the pin already, so picking it changes nothing.
  pick_square(idle, 6, 6)
  tab.reload()
  expect counts(tab) == ["29 of 38", "0", "31", "2 of 4"]
}

test "a save that can't be read gives a fresh shop" {
  tab = open_shop()
  tab.store(:local, "progress", "scribble")
  tab.reload()
  expect counts(tab) == ["38 of 38", "0", "40", "0 of 4"]
}
