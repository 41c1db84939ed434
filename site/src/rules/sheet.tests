import ./helpers { below, right_of }

const block = "####\n####\n####\n####"

expect Sheet("##\n#.", 0).joints() == [right_of(0, 0), below(0, 0)]
expect (Sheet("###\n#..", 0).columns(), Sheet("###\n#..", 0).rows()) == (3, 2)

test "a straight cut is one slit, however long it is" {
  sheet = Sheet(block, 3)
  expect sheet.after_cutting([right_of(0, 0), right_of(0, 2), right_of(0, 1)]).slit_count() == 1
  expect sheet.after_cutting([below(0, 1), below(1, 1), below(0, 1)]).slit_count() == 1
}

test "a gap, a corner or another line starts another slit" {
  sheet = Sheet(block, 3)
  expect sheet.after_cutting([right_of(0, 0), right_of(0, 2)]).slit_count() == 2
  expect sheet.after_cutting([right_of(1, 0), below(1, 0)]).slit_count() == 2
  expect sheet.after_cutting([right_of(1, 1), below(1, 0)]).slit_count() == 2
  expect sheet.after_cutting([right_of(0, 0), right_of(1, 0)]).slit_count() == 2
}

test "the last slit can be lengthened, but not split or added to" {
  sheet = Sheet(block, 1).after_cutting([below(0, 0)]).after_cutting([below(1, 0), below(2, 0)])
  expect sheet.after_cutting([below(0, 2)]) fails Refusal.out_of_slits
  expect sheet.after_taping(below(1, 0)) fails Refusal.out_of_slits
  expect sheet.after_taping(below(2, 0)).cuts == [below(0, 0), below(1, 0)]
}

expect Sheet("##", 1).after_cutting([right_of(0, 0)]) fails Refusal.would_fall_apart
expect Sheet("##", 1).after_cutting([right_of(1, 0)]) fails Refusal.missed

test "a ring can be cut once, but not twice" {
  ring = Sheet("###\n#.#\n###", 2).after_cutting([right_of(0, 0)])
  expect ring.after_cutting([below(2, 1)]) fails Refusal.would_fall_apart
}
