// A toy and its sheet, with the shopkeeper's own way to wrap it, from which the hints come.
import ./folding { Touch }
import ./moves { Move }
import ./sheet { Joint, Sheet, Square, Step }
import ./toy { Toy }
import ./wrapping { Wrapping }

// The parts of the answer that are penciled in for the player.
pub type Mark = touch | turn | slits

pub data Puzzle {
  blurb: Text,
  toy: Toy,
  sheet: Sheet,
  touch: Touch,
  slits: List<List<Joint>>,
  marks: List<Mark>,
}

pub fn slit_below(column: Int, row: Int, length: Size = 1) -> List<Joint> {
  List.filled_by(
    length,
    i => Step { from: Square { column: column + i, row }, side: :bottom }.joint(),
  )
}

pub fn slit_right_of(column: Int, row: Int, length: Size = 1) -> List<Joint> {
  List.filled_by(length, i => Step { from: Square { column, row: row + i }, side: :right }.joint())
}

pub fn Puzzle.par(self) -> Int { @slits.size }

pub fn Puzzle.start(self) -> Wrapping {
  middle = Square { column: @sheet.columns() / 2, row: @sheet.rows() / 2 }
  pin = if @marks.has(:touch) { @touch.square } else { middle }
  folding.held_clear(@toy, @sheet, pin) catch _ { panic("a sheet has no square in its middle") }
}

// The parcel as the shopkeeper would finish it.
pub fn Puzzle.solved(self) -> Wrapping {
  @answer() catch _ { panic("a puzzle's own answer was refused") }
}

// Plays the shopkeeper's moves, and fails if one is refused.
pub fn Puzzle.answer(self) -> Wrapping {
  var wrapping = moves.after(@start(), :place(@touch))
  for slit in @slits { wrapping = moves.after(wrapping, :cut(slit)) }
  for step in wrapping.sheet.walk(wrapping.pin, _ => true) {
    if not wrapping.is_on_wood(step.to()) { wrapping = moves.after(wrapping, :fold(step)) }
  }

  wrapping
}

// A move toward the shopkeeper's parcel, or none if this is it. The hint builds on the player's
// work where it can, and otherwise lays the sheet out afresh.
pub fn Puzzle.hint(self, wrapping: Wrapping) -> Move? { @hint_toward(@solved(), wrapping) }

fn Puzzle.hint_toward(self, goal: Wrapping, wrapping: Wrapping) -> Move? {
  if wrapping.poses == goal.poses and wrapping.sheet.slit_count() <= @par() { return none }
  if wrapping.poses[wrapping.pin] != goal.poses[wrapping.pin] { return :place(@touch) }
  @moves_toward(goal, wrapping).first_where(move => moves.is_allowed(wrapping, move))
    else :place(@touch)
}

fn Puzzle.moves_toward(self, goal: Wrapping, wrapping: Wrapping) -> List<Move> {
  cuts = wrapping.sheet.cuts
  tapes = cuts.filter(joint => not goal.sheet.cuts.has(joint)).map(joint => Move.tape(joint))
  uncut = @slits.filter(slit => not slit.all(joint => cuts.has(joint)))
  if not uncut.is_empty() { return tapes + uncut.map(slit => Move.cut(slit)) }

  steps = wrapping.sheet.walk(wrapping.pin, _ => true)
  hinge =
    steps.first_where(step => wrapping.poses[step.to()] != goal.poses[step.to()]) else return tapes
  tapes + [Move.fold(hinge)]
}
