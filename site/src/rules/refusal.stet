// The reasons for which a move is turned down. A refused move changes nothing.
import ./sheet { Joint }

pub type Refusal =
  | would_tear(List<Joint>)
  | wood_in_the_way
  | out_of_slits
  | would_fall_apart
  | would_split_slit
  | sides_apart
  | not_placed
  | nothing_to_fold
  | missed  // The move names a square, a joint or a face that isn't there.
