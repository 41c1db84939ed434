// What "Tape all" does. It's made of single tapes, so a save holds no new kind of move, and a page
// from before there was such a button can still read it.
import ./attempt { Attempt }
import ./sheet { Joint, is_one_piece }
import ./slits {
  are_in_one_slit, ends_a_slit, has_whole_slits, shortening_adds_no_slit, slit_starts,
  slits_through,
}
import ./wrapping { Wrapping, is_parted, is_untorn }

// Mends every slit whose sides meet. Tape on any other would be a tear, so those stay as they are.
pub fn all_taped(attempt: Attempt) -> Attempt {
  spec before = attempt.wrapping
  claim succeeds and result.job == attempt.job

  // It never moves any paper, never cuts any, and never costs the player a slit.
  claim if succeeds {
    identical(result.wrapping.poses, before.poses)
      and result.wrapping.pin == before.pin
      and (every joint in result.wrapping.sheet.cuts { before.sheet.cuts.has(joint) })
      and slit_starts(result.wrapping.sheet.cuts).size <= slit_starts(before.sheet.cuts).size
  }

  // A slit is left only if it's been pulled apart, and then all of it is.
  claim if succeeds {
    every joint in result.wrapping.sheet.cuts {
      any other in before.sheet.cuts {
        is_parted(before.poses, other) and are_in_one_slit(before.sheet.cuts, joint, other)
      }
    }
  }

  claim if succeeds {
    has_whole_slits(before.sheet.cuts, result.wrapping.sheet.cuts)
  }

  open = slits_through(attempt.wrapping.sheet.cuts, attempt.wrapping.parted_joints())
  var taped = copy attempt
  while last_to_tape(taped.wrapping.sheet.cuts, open) is some(joint) {
    invariant taped.job == attempt.job and taped.wrapping.pin == before.pin
    invariant identical(taped.wrapping.poses, before.poses)
    invariant every cut in taped.wrapping.sheet.cuts { before.sheet.cuts.has(cut) }
    invariant every cut in open { taped.wrapping.sheet.cuts.has(cut) }
    invariant slit_starts(taped.wrapping.sheet.cuts).size <= slit_starts(before.sheet.cuts).size

    tape_end(edit taped, joint)
  }

  taped
}

fn tape_end(edit attempt: Attempt, joint: Joint) {
  proved require ends_a_slit(attempt.wrapping.sheet.cuts, joint)
  proved require not is_parted(attempt.wrapping.poses, joint)
  spec before = old attempt.wrapping
  claim succeeds and attempt.job == old attempt.job
  claim identical(attempt.wrapping.poses, before.poses) and attempt.wrapping.pin == before.pin
  claim every other: Joint {
    attempt.wrapping.sheet.cuts.has(other) == (before.sheet.cuts.has(other) and other != joint)
  }

  claim slit_starts(attempt.wrapping.sheet.cuts).size <= slit_starts(before.sheet.cuts).size

  proof end_can_be_taped(before, joint)
  attempt.play(:tape(joint))
  proof shortening_adds_no_slit(before.sheet.cuts, joint, attempt.wrapping.sheet.cuts)
}

// Working from the bottom right takes each slit from its end, and so never splits one in two.
fn last_to_tape(cuts: [Joint], open: [Joint]) -> Joint? {
  claim match result {
    some(joint) => cuts.has(joint)
      and not open.has(joint)
      and (not has_whole_slits(cuts, open) or ends_a_slit(cuts, joint))
    none => every joint in cuts { open.has(joint) }
  }

  cuts.filter(joint => not open.has(joint)).max_by(joint => joint.first.column + joint.first.row)
}

// Tape at a slit's end adds no slit and takes no piece off, so only parted sides could stop it.
proof fn end_can_be_taped(wrapping: Wrapping, joint: Joint) {
  require ends_a_slit(wrapping.sheet.cuts, joint) and not is_parted(wrapping.poses, joint)
  claim wrapping.sheet.after_taping(joint) returns taped and is_untorn(wrapping.poses, taped.cuts)

  spec rest = wrapping.sheet.cuts.filter(other => other != joint)
  shortening_adds_no_slit(wrapping.sheet.cuts, joint, rest)
  prove is_one_piece(wrapping.sheet.squares, rest)
  prove wrapping.sheet.after_taping(joint) succeeds
}
