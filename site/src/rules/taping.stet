// What "Tape all" does. It's made of single tapes, so a save holds no new kind of move, and a page
// from before there was such a button can still read it.
import ./attempt { Attempt }
import ./sheet { Joint }
import ./slits { slits_through }

// Mends every slit whose sides meet. Tape on any other would be a tear, so those stay as they are.
pub fn all_taped(attempt: Attempt) -> Attempt {
  open = slits_through(attempt.wrapping.sheet.cuts, attempt.wrapping.parted_joints())
  var taped = copy attempt
  while last_to_tape(taped.wrapping.sheet.cuts, open) is some(joint) { taped.play(:tape(joint)) }
  taped
}

// Working from the bottom right takes each slit from its end, and so never splits one in two.
fn last_to_tape(cuts: [Joint], open: [Joint]) -> Joint? {
  cuts.filter(joint => not open.has(joint)).max_by(joint => joint.first.column + joint.first.row)
}
