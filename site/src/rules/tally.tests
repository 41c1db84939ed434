import ./helpers { face, fold, lay_out, play, square }

test "a cross with a long tail wraps a cube, and doubles one face" {
  flat = lay_out("#", ".#\n#####\n.#", square(1, 1), face(0, 0, :south))
  expect (Tally.of(flat).bare.size, Tally.of(flat).loose_squares) == (5, 6)

  open = play(flat, [fold(1, 1, :top), fold(1, 1, :bottom), fold(1, 1, :left), fold(1, 1, :right)])
  expect Tally.of(open) == Tally { bare: [face(0, 0, :north)], doubled: [], loose_squares: 2 }
  expect stars_for(open, 0).is_empty()

  closed = play(open, [fold(2, 1, :right)])
  expect Tally.of(closed) == Tally { bare: [], doubled: [], loose_squares: 1 }
  expect stars_for(closed, 0) == [:wrapped, :thrifty]

  tucked = play(closed, [fold(3, 1, :right)])
  expect Tally.of(tucked) == Tally { bare: [], doubled: [face(0, 0, :west)], loose_squares: 0 }
  expect stars_for(tucked, 0) == [:wrapped, :tidy, :thrifty]
  expect stars_for(tucked, -1) == [:wrapped, :tidy]
}

test "as many squares on the wood as it has faces needn't wrap it" {
  var band = lay_out("#", "######", square(0, 0), face(0, 0, :south))
  for column in 0..5 { band = play(band, [fold(column, 0, :right)]) }
  expect Tally.of(band).bare == [face(0, 0, :up), face(0, 0, :down)]
  expect Tally.of(band).doubled == [face(0, 0, :east), face(0, 0, :south)]
}
