// What the shopkeeper says.
import ../rules/moves { Move }
import ../rules/picks { Target }
import ../rules/puzzle { Puzzle }
import ../rules/refusal { Refusal }
import ../rules/tally { Star, layers_on }
import ../rules/tools { Tool }
import ../rules/wrapping { Wrapping }

pub table for_refusal(refusal: Refusal) -> Str {
  :would_tear(_)    => "That would tear the sheet at the jagged marks. It needs a slit there or close by."
  :wood_in_the_way  => "The giraffe is in the way."
  :out_of_slits     => "That would be one slit too many. Lengthen one that you have, or tape one up."
  :would_fall_apart => "That would cut a piece right off, and this is the shop's last sheet."
  :would_split_slit => "Tape in the middle would leave two slits, which is one too many. Tape it up from one end."
  :sides_apart      => "The two sides of that slit don't meet. Open the fold that parted them first."
  :not_placed       => "Place the sheet against the giraffe first."
  :nothing_to_fold  => "There's no flap to fold there."
  :missed           => "There's no paper there."
}

pub const for_slits_left = "Slits whose sides don't meet were left as they are. To tape those, open the folds that parted them, or lift the sheet off."

pub fn for_hint(move: Move, wrapping: Wrapping) -> Text {
  if move is :place(touch) and tools.turns_to(wrapping, touch) is some(turns) and turns > 0 {
    times = ["once", "twice", "three times"][turns - 1]
    return "The sheet only needs turning. With Place chosen, press “Turn sheet” {times}."
  }

  for_move(move)
}

table for_move(move: Move) -> Str {
  :hold(_) or :place(_)  => "The shopkeeper would lay the sheet flat, with the yellow square on the yellow face."
  :cut(_)                => "The shopkeeper would cut along the yellow line."
  :tape(_)               => "The shopkeeper would tape up the yellow slit."
  :fold(_) or :unfold(_) => "The shopkeeper would fold the yellow flap next."
}

// Why a tool has no move to make on a target.
pub fn for_no_move(tool: Tool, target: Target, wrapping: Wrapping) -> Str {
  // Only the keyboard can pick a whole square with the scissors.
  if tool == :cut and target is :square(_) {
    return "Hold Shift and press an arrow to cut or tape that side of the square."
  }

  if tool == :cut { return "Mind the giraffe! Cut along a line of the paper." }
  if not wrapping.is_placed() { return for_refusal(:not_placed) }
  match target {
    :square(square) if wrapping.is_on_wood(square) =>
      "That square already lies on the wood. Pick a pale one."
    // A covered face can be picked while its paper is still swinging down.
    :face(face) if layers_on(wrapping, face) > 0 => "That face is covered already."
    :face(_) => "No flap reaches that face yet."
    else => for_refusal(:nothing_to_fold)
  }
}

pub fn guidance(tool: Tool, puzzle: Puzzle, wrapping: Wrapping) -> Str {
  match tool {
    :place if wrapping.is_placed() =>
      "Bright squares lie on the wood. To move the sheet, pick another square or face, or turn it."
    :place if puzzle.marks.has(:touch) => "The shop has one sheet left. Pick the blue ring on the giraffe, and the square with the brass pin will touch there first."
    :place =>
      "Pick a square of the sheet for the brass pin, and then the face that it should touch first."
    :cut if puzzle.marks.has(:slits) => "Drag along each dashed line on the green mat to slit it. Pick the end of a slit to tape that part up."
    :cut => "Drag along a grid line on the green mat. A straight slit counts as one, however long. Pick its end to tape that part up."
    :fold => "Pick a pale flap to fold it down, or a folded one to open it. Drag the giraffe to see its other side."
  }
}

pub fn praise(stars: [Star]) -> Str {
  if not stars.has(:tidy) {
    return "No wood shows! Fold down the pale flaps for another star."
  }

  if not stars.has(:thrifty) {
    return "Neatly done, though it can be managed with fewer slits."
  }

  "Beautiful. Nobody will ever guess what's inside."
}
