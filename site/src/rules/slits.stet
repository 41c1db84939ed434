// How many slits some cut joints make.
import ./sheet { Joint, is_joint }

// A slit is a straight run of cut joints, however long, so this counts the joints that begin one.
pub fn count_slits(cuts: [Joint]) -> Int {
  claim result == slit_starts(cuts).size

  cuts.count(joint => is_start(cuts, joint))
}

fn is_start(cuts: [Joint], joint: Joint) -> Bool {
  claim result == not is_cut_at(cuts, line_of(joint), place_of(joint) - 1)

  not cuts.any(other => continues(joint, other))
}

// Whether a joint carries on in a straight line from the end of `other`.
fn continues(joint: Joint, other: Joint) -> Bool {
  claim result == (line_of(joint) == line_of(other) and place_of(joint) == place_of(other) + 1)

  if joint.first.row == joint.second.row {
    other.first.row == other.second.row
      and joint.first.column == other.first.column
      and joint.first.row == other.first.row + 1
  } else {
    other.first.row != other.second.row
      and joint.first.row == other.first.row
      and joint.first.column == other.first.column + 1
  }
}

// Every joint of each slit that has one of these joints.
pub fn slits_through(cuts: [Joint], joints: [Joint]) -> List<Joint> {
  proved require every joint in joints { cuts.has(joint) }
  claim every joint in joints { result.has(joint) }
  claim every joint in result {
    cuts.has(joint) and any other in joints { are_in_one_slit(cuts, joint, other) }
  }

  claim has_whole_slits(cuts, result)

  var found: List<Joint> = joints
  while cuts.first_where(joint => not found.has(joint) and adjoins(found, joint)) is some(next) {
    found.push(next)
  }

  found
}

fn adjoins(joints: [Joint], joint: Joint) -> Bool {
  joints.any(other => continues(joint, other) or continues(other, joint))
}

// The line of the grid that a joint is on, and how far along that line it is.
spec fn line_of(joint: Joint) -> (Bool, Int) {
  is_upright = joint.first.row == joint.second.row
  (is_upright, if is_upright { joint.first.column } else { joint.first.row })
}

spec fn place_of(joint: Joint) -> Int {
  if joint.first.row == joint.second.row { joint.first.row } else { joint.first.column }
}

spec fn is_cut_at(cuts: [Joint], line: (Bool, Int), at: Int) -> Bool {
  any joint in cuts { line_of(joint) == line and place_of(joint) == at }
}

pub spec fn slit_starts(cuts: [Joint]) -> [Joint] {
  cuts.filter(joint => not is_cut_at(cuts, line_of(joint), place_of(joint) - 1))
}

// Two joints are in one slit if they're on one line, and it's cut all the way between them.
pub spec fn are_in_one_slit(cuts: [Joint], a: Joint, b: Joint) -> Bool {
  (low, high) = (min(place_of(a), place_of(b)), max(place_of(a), place_of(b)))
  line_of(a) == line_of(b) and every at in low..high + 1 { is_cut_at(cuts, line_of(a), at) }
}

// Whether `part` has all of a slit, if it has any of it.
pub spec fn has_whole_slits(cuts: [Joint], part: [Joint]) -> Bool {
  every a in cuts {
    every b in cuts {
      if line_of(a) == line_of(b) and place_of(b) == place_of(a) + 1 { part.has(a) == part.has(b) }
    }
  }
}

pub spec fn ends_a_slit(cuts: [Joint], joint: Joint) -> Bool {
  not is_cut_at(cuts, line_of(joint), place_of(joint) + 1)
}

// Taking the last joint off a slit starts no new one.
pub proof fn shortening_adds_no_slit(cuts: [Joint], last: Joint, rest: [Joint]) {
  require ends_a_slit(cuts, last) and rest.all_distinct(joint => joint)
  require every joint: Joint { rest.has(joint) == (cuts.has(joint) and joint != last) }
  claim slit_starts(rest).size <= slit_starts(cuts).size

  pigeonhole(slit_starts(rest), joint => joint, slit_starts(cuts))
}

// What's counted is exactly one joint from each slit.
pub proof fn each_slit_counts_once(cuts: [Joint]) {
  require cuts.all_distinct(joint => joint)
  require every joint in cuts { is_joint(joint.first, joint.second) }

  spec starts = slit_starts(cuts)
  claim every start in starts { cuts.has(start) }
  claim every joint in cuts {
    any start in starts { are_in_one_slit(cuts, start, joint) }
  } by {
    leads_back_to_a_start(cuts, joint)
  }

  claim every a in starts {
    every b in starts { a == b or not are_in_one_slit(cuts, a, b) }
  }

  claim starts.all_distinct(joint => joint)
}

proof fn leads_back_to_a_start(cuts: [Joint], joint: Joint) {
  require cuts.has(joint)
  claim any start in slit_starts(cuts) { are_in_one_slit(cuts, start, joint) }
  decreases place_of(joint) - Int.min_value()

  before = cuts.first_where(
    other => line_of(other) == line_of(joint) and place_of(other) == place_of(joint) - 1
  )
  if before is some(other) { leads_back_to_a_start(cuts, other) }
}
