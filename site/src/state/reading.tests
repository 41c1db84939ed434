import ./progress { easy, easy_numbers_with_moves, placed, ten_placed }

// The Calf and Easy 1 have three stars, and Easy 2 has two.
fn sample() -> Progress {
  var kept = Progress {}
  for (job, stars) in [(Job.present(:calf), 3), (easy(2), 2), (easy(1), 3)] {
    kept.record(placed(job))
    kept.work[key_of(job)].best_stars = stars
  }

  kept
}

fn reread(text: Str) -> Progress { read(text) else panic("any text can be read") }

test "a whole save reads back as it was" {
  kept = each(Progress {}, sample(), ten_placed())
  expect reread(json.encode(kept)) == kept
  expect reread(json.pretty(json.encode(kept))) == kept
}

test "a move that can't be read costs only its own game's moves, even if it's not JSON" {
  job = each(Job.present(:calf), easy(1), easy(2))
  move = json.encode(sample().work_on(job).played[0])
  scribble =
    each(`{"crumple":1}`, "null", "7", move.replace("south", "sooth"), "?!", move[..30], `"`, "]}")
  var expected = Progress { ..sample(), is_damaged: true }
  expected.work[key_of(job)].played = []
  expect reread(json.encode(sample()).replace(move, scribble)) == expected
}

test "stars outside 0 to 3 count as none, and cost nothing else" {
  stars = each("4", "99", "-1", "2.5", "1e99", `"3"`, "null", "?")
  var expected = Progress { ..sample(), is_damaged: true }
  expected.work["easy-2"].best_stars = 0
  expect reread(json.encode(sample()).replace(`"best_stars":2`, `"best_stars":` + stars))
    == expected
}

test "work under a name that's nobody's is credited to nobody" {
  name = each("easy-0", "easy-201", "easy-02", "easy", "tricky-2", "calf-2")
  var expected = Progress { ..sample(), is_damaged: true }
  _ = expected.work.swap_remove("easy-2")
  expect reread(json.encode(sample()).replace("easy-2", name)) == expected
}

test "one wrong character, or a lost end, costs at most the games that it's in" {
  (whole, text) = (sample(), json.encode(sample()))
  jobs = [Job.present(:calf), easy(2), easy(1)]
  for at in 0..text.size {
    garbled = reread(text[..at] + "#" + text[at + 1..])
    expect jobs.count(job => garbled.work_on(job) != whole.work_on(job)) <= 1
    expect garbled.is_damaged or garbled.work == whole.work

    cut_short = reread(text[..at])
    expect cut_short.is_damaged
    for job in jobs {
      is_there = text[..at].contains(json.encode(whole.work_on(job)))
      expect not is_there or cut_short.work_on(job) == whole.work_on(job)
    }
  }
}

test "ten orders keep their moves, though an older page has dropped the list of them" {
  var kept = reread(json.encode(Progress { ..ten_placed(), changed: [] }))
  expect kept == ten_placed()
  kept.record(placed(easy(11)))
  expect easy_numbers_with_moves(kept) == [2, 3, 4, 5, 6, 7, 8, 9, 10, 11]
}
