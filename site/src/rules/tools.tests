import ./helpers { below, face, fold, lay_out, play, square, use }

test "the sheet keeps its turn as it's moved to another square or face" {
  upright = lay_out("#\n#", "##", square(0, 0), face(0, 1, :south))
  turned = moves.after(upright, turn(upright) else panic("a placed sheet can turn"))
  expect turned.face_under(square(1, 0)) == face(0, 0, :south)
  expect use(:place, turned, :face(face(0, 1, :east))).face_under(square(1, 0)) == face(0, 0, :east)
  slid = use(:place, turned, :square(square(1, 0)))
  expect touch_of(slid) == Touch { square: square(1, 0), face: face(0, 1, :south), quarters: 1 }
}

test "a square that's picked while the sheet is lifted is the next to touch" {
  lifted = play(lay_out("#", "##", square(0, 0), face(0, 0, :south)), [:hold(square(0, 0))])
  picked = use(:place, lifted, :square(square(1, 0)))
  expect not picked.is_placed()
  expect use(:place, picked, :face(face(0, 0, :up))).face_under(square(1, 0)) == face(0, 0, :up)
}

test "snipping a slit again tapes it" {
  whole = lay_out("#", "##\n##", square(0, 0), face(0, 0, :south))
  slit = use(:cut, whole, :joints([below(1, 0)]))
  expect slit.sheet.cuts == [below(1, 0)]
  expect use(:cut, slit, :joints([below(1, 0)])) == whole
}

test "a preview shows where a flap lands, or where it would tear" {
  flat = lay_out("#", "##\n##", square(0, 0), face(0, 0, :south))
  good = Preview.of(flat, fold(0, 0, :bottom))
  expect good.squares == [square(0, 1), square(1, 1)] and good.tears.is_empty()
  expect good.landings.size == 2 and good.landings[0].center == face(0, 0, :down).center()
  bad = Preview.of(play(flat, [fold(0, 0, :right)]), fold(0, 0, :bottom))
  expect bad.tears == [below(1, 0)] and bad.landings.is_empty()
}
