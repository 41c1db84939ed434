// A sheet arranged about a toy. Other files work out where the paper should go, but only this one
// can put it there, so the claims below hold for whatever the page shows.
import ./pose { Pose, lies_on, meet_end_to_end, meet_side_by_side }
import ./refusal { Refusal }
import ./sheet { Joint, Sheet, Square }
import ./toy { Face, Toy, is_buried }

pub type Poses = Map<Square, Pose>

// Whether every two squares that are neighbors on the sheet still meet, or have a slit between
// them.
pub spec fn is_untorn(poses: Poses, cuts: [Joint]) -> Bool {
  every first, a in poses {
    every second, b in poses {
      cuts.has(Joint { first, second }) or not are_parted(first, a, second, b)
    }
  }
}

spec fn are_parted(first: Square, a: Pose, second: Square, b: Pose) -> Bool {
  (second.column == first.column + 1 and second.row == first.row and not meet_side_by_side(a, b))
    or (second.column == first.column and second.row == first.row + 1 and not meet_end_to_end(a, b))
}

pub spec fn is_parted(poses: Poses, joint: Joint) -> Bool {
  poses.get(joint.first) is some(a)
    and poses.get(joint.second) is some(b)
    and are_parted(joint.first, a, joint.second, b)
}

// Whether there's at least one of these joints, and none of them is slit.
pub spec fn are_whole(joints: [Joint], cuts: [Joint]) -> Bool {
  not joints.is_empty() and every joint in joints { not cuts.has(joint) }
}

pub type Wrapping {
  pub readonly toy: Toy,
  pub readonly sheet: Sheet,
  pub readonly poses: Poses,  // Where squares share a place, the later one is on top.
  pub readonly pin: Square,   // This square touches the toy first, and folds leave it where it is.
}
  // Each square of the sheet is in exactly one place, which isn't inside the wood.
  claim every square: Square { @poses.has(square) == @sheet.squares.has(square) }
  claim every _, pose in @poses { not is_buried(@toy, pose.center) }
  // Squares stay joined unless a slit was cut.
  claim is_untorn(@poses, @sheet.cuts)
  claim @poses.has(@pin)

pub fn Wrapping.new(toy: Toy, sheet: Sheet, take poses: Poses, pin: Square) -> Wrapping {
  // An arrangement is refused only if it breaks one of the rules.
  claim succeeds
    == ((every square: Square { poses.has(square) == sheet.squares.has(square) })
      and (every _, pose in poses { not is_buried(toy, pose.center) })
      and is_untorn(poses, sheet.cuts)
      and poses.has(pin))
  claim if succeeds {
    identical(result.toy, toy)
      and identical(result.sheet, sheet)
      and identical(result.poses, poses)
      and result.pin == pin
  }

  claim if poses.has(pin)
      and every square: Square { poses.has(square) == sheet.squares.has(square) } {
    succeeds or fails Refusal.would_tear(_) or fails Refusal.wood_in_the_way
  }

  claim if fails Refusal.would_tear(tears) { are_whole(tears, sheet.cuts) }

  is_complete = sheet.squares.all(square => poses.has(square))
    and poses.all((square, _) => sheet.squares.has(square))
  if not is_complete or not poses.has(pin) { fail Refusal.missed }
  torn = torn_joints(poses, sheet.cuts)
  if not torn.is_empty() { fail Refusal.would_tear(torn) }
  if poses.any((_, pose) => toy.buries(pose.center)) { fail Refusal.wood_in_the_way }
  Wrapping { toy: copy toy, sheet: copy sheet, poses, pin }
}

pub fn Wrapping.with_sheet(self, sheet: Sheet) -> Wrapping {
  Wrapping(@toy, sheet, copy @poses, @pin)
}

// The cut joints whose two sides don't meet.
pub fn Wrapping.parted_joints(self) -> List<Joint> {
  claim every joint: Joint { result.has(joint) == is_parted(@poses, joint) }

  torn_joints(@poses, [])
}

fn torn_joints(poses: Poses, cuts: [Joint]) -> List<Joint> {
  claim result.is_empty() == is_untorn(poses, cuts)
  claim every joint: Joint {
    result.has(joint) == (is_parted(poses, joint) and not cuts.has(joint))
  }

  var torn = List<Joint>()
  for first, pose in poses {
    invariant every joint: Joint {
      torn.has(joint)
        == (is_parted(poses, joint) and not cuts.has(joint) and not _rest.has(joint.first))
    }

    right = Joint { first, second: first.beside(:right) }
    if poses.get(right.second) is some(other)
        and not pose.meets_on_right(other)
        and not cuts.has(right) {
      torn.push(right)
    }

    bottom = Joint { first, second: first.beside(:bottom) }
    if poses.get(bottom.second) is some(other)
        and not pose.meets_below(other)
        and not cuts.has(bottom) {
      torn.push(bottom)
    }
  }

  torn
}

// The face that a square lies on, or none if it's in the air.
pub fn Wrapping.face_under(self, square: Square) -> Face? {
  claim every face: Face {
    (result == face)
      == (@toy.outside.has(face) and @poses.get(square) is some(pose) and lies_on(pose, face))
  }

  @toy.face_at((try @poses.get(square)).center)
}

pub fn Wrapping.is_on_wood(self, square: Square) -> Bool {
  claim result == not is_loose(self, square)

  @face_under(square) is not none
}

pub spec fn is_loose(wrapping: Wrapping, square: Square) -> Bool {
  if wrapping.poses.get(square) is some(pose) {
    every face in wrapping.toy.outside { not lies_on(pose, face) }
  }
}

pub fn Wrapping.is_placed(self) -> Bool { @is_on_wood(@pin) }
