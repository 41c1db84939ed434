import ./helpers { below, face, fold, lay_out, play, square }

test "a preview shows where a flap lands, or where it would tear" {
  flat = lay_out("#", "##\n##", square(0, 0), face(0, 0, :south))
  good = Preview.of(flat, fold(0, 0, :bottom))
  expect good.squares == [square(0, 1), square(1, 1)] and good.tears.is_empty()
  expect good.landings.size == 2 and good.landings[0].center == face(0, 0, :down).center()
  bad = Preview.of(play(flat, [fold(0, 0, :right)]), fold(0, 0, :bottom))
  expect bad.tears == [below(1, 0)] and bad.landings.is_empty()
}
