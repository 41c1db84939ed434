import ../rules/helpers { below, face, right_of, square }

const block = Sheet("###\n###\n##.", 1)

// Each square is 100 pixels wide, and the sheet's corner is at (40, 40).
fn stroke(tool: Tool, x1: F64, y1: F64, x2: F64, y2: F64) -> Target? {
  plan = Plan(block, Spot { x: 380.0, y: 380.0 })
  plan.target(block, tool, Spot { x: x1, y: y1 }, Spot { x: x2, y: y2 })
}

test "a press on the mat takes a square, unless it slides off" {
  expect stroke(:fold, 290.0, 90.0, 300.0, 95.0) == :square(square(2, 0))
  expect stroke(:fold, 290.0, 90.0, 200.0, 95.0) is none
  expect stroke(:fold, 290.0, 290.0, 290.0, 290.0) is none
  expect stroke(:fold, 20.0, 90.0, 20.0, 90.0) is none
}

test "the scissors take the nearest joint, or follow a wobbly stroke" {
  expect stroke(:cut, 150.0, 90.0, 150.0, 90.0) == :joints([right_of(0, 0)])
  expect stroke(:cut, 370.0, 130.0, 135.0, 200.0) == :joints([below(1, 0), below(2, 0)])
  expect stroke(:cut, 245.0, 20.0, 230.0, 370.0) == :joints([right_of(1, 0), right_of(1, 1)])
  expect stroke(:cut, 40.0, 20.0, 40.0, 370.0) is none
}

test "each tool finds its own target on the toy" {
  (within, flank) = (Spot { x: 0.5, y: 0.9 }, face(0, 0, :south))
  hits = [Hit { subject: :paper(square(1, 0)), within }, Hit { subject: :wood(flank), within }]
  expect target_among(hits, block, :place) == :face(flank)
  expect target_among(hits[..1], block, :place) == :square(square(1, 0))
  expect target_among(hits, block, :cut) == :joints([below(1, 0)])
  expect target_among(hits, block, :fold) == :square(square(1, 0))
}
