// Which move a pick asks for. The move may still be refused, which is up to `moves.after`.
import ./flaps { flap_beyond, is_in_flap }
import ./folding { Touch }
import ./moves { Move, can_swing }
import ./pose { lies_on }
import ./puzzle { Puzzle }
import ./sheet { Joint, Square, Step, is_uncut }
import ./tally { is_covered, layers_on }
import ./tools { Tool, first_turn_that_fits, touch_of }
import ./toy { Face }
import ./wrapping { Wrapping, is_loose }

pub type Target = face(Face) | square(Square) | joints(List<Joint>)

// Every pick comes through here, with the hint that's showing. The first rule that applies wins.
pub fn move_for(
  puzzle: Puzzle,
  tool: Tool,
  wrapping: Wrapping,
  target: Target,
  hint: Move? = none,
) -> Move? {
  // Any square of the flap that a hint lights makes that fold, and a hint changes no other
  // square's.
  claim if tool == :fold and target is :square(square) {
    if hint is some(:fold(hinge)) and is_in_flap(wrapping.sheet, hinge, square) {
      result == hint
    } else {
      result == for_square(wrapping, square)
    }
  }

  // 1. The yellow flap folds as hinted, whichever hinge is nearest to the square that's picked.
  if tool == :fold and target is :square(square) and hint is some(:fold(hinge)) {
    if flap_beyond(wrapping.sheet, hinge).has(square) { return hint }
  }

  usual = try usual_move(tool, wrapping, target)

  // 2. The yellow square lays the sheet as hinted, if sliding the sheet there would be refused.
  // That could tear it on a face that it's about to leave anyway.
  if tool == :place and hint is some(:place(lit)) and target == :square(lit.square) {
    if not moves.is_allowed(wrapping, usual) { return hint }
  }

  // 3. If the turn is penciled in, a pick that brings the two rings together lays the sheet that
  //    way.
  if puzzle.marks.has(:turn) and usual is :place(touch) {
    if touch.square == puzzle.touch.square and touch.face == puzzle.touch.face {
      return :place(puzzle.touch)
    }
  }

  // 4. Any other pick does what the tool usually does.
  usual
}

// What a tool does to a target, where no hint or pencil mark has a say.
pub fn usual_move(tool: Tool, wrapping: Wrapping, target: Target) -> Move? {
  match (tool, target) {
    (:place, :face(face)) => {
      quarters = touch_of(wrapping)?.quarters else 0
      first_turn_that_fits(wrapping, Touch { square: wrapping.pin, face, quarters }, [0, 1, 2, 3])
    }
    (:place, :square(square)) =>
      :place(Touch { ..(touch_of(wrapping) else return :hold(square)), square })
    (:cut, :joints([joint])) if wrapping.sheet.cuts.has(joint) => :tape(joint)
    (:cut, :joints(joints)) => :cut(joints)
    (:fold, :square(square)) => for_square(wrapping, square)
    (:fold, :face(face)) => for_face(wrapping, face)
    else => none
  }
}

// What picking a square with Fold means: a loose one is folded down, and one that lies on the wood
// is opened out again.
pub fn for_square(wrapping: Wrapping, square: Square) -> Move? {
  // What's offered is a crease that can be made, and its flap has the square.
  claim match result {
    some(:fold(hinge)) => is_loose(wrapping, square)
      and can_swing(wrapping, hinge, square)
      and not is_loose(wrapping, hinge.from)
    some(:unfold(hinge)) => not is_loose(wrapping, square) and can_swing(wrapping, hinge, square)
    some(_) => false
    none => true
  }

  // A loose square is offered a fold whenever any flap that has it can be folded down.
  claim every hinge: Step {
    if is_loose(wrapping, square)
        and can_swing(wrapping, hinge, square)
        and can_fold(wrapping, hinge) {
      result is not none
    }
  }

  if wrapping.is_on_wood(square) {
    :unfold(try last_crease_before(wrapping, square))
  } else {
    // The nearest hinge is offered even if it would tear, to show where a slit is needed.
    :fold(nearest_hinge(wrapping, square) else try any_hinge_that_folds(wrapping, square))
  }
}

fn nearest_hinge(wrapping: Wrapping, square: Square) -> Step? {
  hinges = open_hinges(wrapping)
  for loose in wrapping.sheet.region(square, other => not wrapping.is_on_wood(other)) {
    for hinge in hinges.filter(hinge => hinge.to() == loose) {
      if swings(wrapping, hinge, square) { return hinge }
    }
  }

  none
}

// A flap can also reach a square by way of other paper that's on the wood.
fn any_hinge_that_folds(wrapping: Wrapping, square: Square) -> Step? {
  open_hinges(wrapping).first_where(
    hinge => swings(wrapping, hinge, square) and moves.is_allowed(wrapping, :fold(hinge))
  )
}

// The last bend on the way from the pin to a square that has room to be straightened. A way that
// goes around a slit can enter a flap and leave it again, and those bends aren't this square's.
fn last_crease_before(wrapping: Wrapping, square: Square) -> Step? {
  var at = square
  for step in reverse wrapping.sheet.walk(wrapping.pin, _ => true) {
    if step.to() != at { continue }
    straight = wrapping.poses[step.from].beyond(step.side, :flat)
    can_open = wrapping.poses[at] != straight and not wrapping.toy.buries(straight.center)
    if can_open and swings(wrapping, step, square) { return step }
    at = step.from
  }

  none
}

// What picking a face with Fold means: a fold that would put paper on it.
pub fn for_face(wrapping: Wrapping, face: Face) -> Move? {
  claim if result is some(move) {
    move is :fold(hinge)
      and can_swing(wrapping, hinge, hinge.to())
      and not is_loose(wrapping, hinge.from)
      and (is_at_edge(wrapping, hinge, face) or fold_covers(wrapping, hinge, face))
  }

  claim every hinge: Step {
    if can_swing(wrapping, hinge, hinge.to())
        and can_fold(wrapping, hinge)
        and is_at_edge(wrapping, hinge, face) {
      result is not none
    }
  }

  // If any fold off the wood would cover the face, so does the one that's offered. One at the
  // face's own edge comes first.
  claim every hinge: Step {
    if is_uncut(wrapping.sheet, hinge)
        and can_fold(wrapping, hinge)
        and fold_covers(wrapping, hinge, face) {
      result is some(:fold(offered))
        and fold_covers(wrapping, offered, face)
        and (is_at_edge(wrapping, offered, face) or not is_at_edge(wrapping, hinge, face))
    }
  }

  hinges = open_hinges(wrapping)
  at_edge = hinges.filter(hinge => lands_on(wrapping, hinge, face))
  covering = first_to_cover(wrapping, at_edge, face) else first_to_cover(wrapping, hinges, face)
  if covering is some(hinge) { return :fold(hinge) }

  // A fold at the face's edge is offered even if it would tear, to show where a slit is needed.
  folds =
    at_edge.filter(hinge => swings(wrapping, hinge, hinge.to())).map(hinge => Move.fold(hinge))
  folds.min_by(fold => not moves.is_allowed(wrapping, fold))
}

fn lands_on(wrapping: Wrapping, hinge: Step, face: Face) -> Bool {
  claim result == is_at_edge(wrapping, hinge, face)

  folding.landing(wrapping, hinge)?.center == face.center()
}

fn first_to_cover(wrapping: Wrapping, hinges: [Step], face: Face) -> Step? {
  claim match result {
    some(hinge) => hinges.has(hinge)
      and fold_covers(wrapping, hinge, face)
      and not is_in_flap(wrapping.sheet, hinge, wrapping.pin)
    none => every hinge in hinges { not fold_covers(wrapping, hinge, face) }
  }

  if layers_on(wrapping, face) > 0 { return none }
  hinges.first_where(hinge => {
    next = moves.after(wrapping, :fold(hinge)) catch _ { return false }
    layers_on(next, face) > 0
  })
}

// The steps at which the paper leaves the wood.
fn open_hinges(wrapping: Wrapping) -> List<Step> {
  claim every hinge: Step {
    result.has(hinge)
      == (is_uncut(wrapping.sheet, hinge)
        and not is_loose(wrapping, hinge.from)
        and is_loose(wrapping, hinge.to()))
  }

  wrapping.sheet.steps()
    .filter(step => wrapping.is_on_wood(step.from) and not wrapping.is_on_wood(step.to()))
}

fn swings(wrapping: Wrapping, hinge: Step, square: Square) -> Bool {
  claim if is_uncut(wrapping.sheet, hinge) { result == can_swing(wrapping, hinge, square) }

  flap = flap_beyond(wrapping.sheet, hinge)
  flap.has(square) and not flap.has(wrapping.pin)
}

// Whether paper leaves the wood at this hinge, and could be folded down there.
spec fn can_fold(wrapping: Wrapping, hinge: Step) -> Bool {
  not is_loose(wrapping, hinge.from)
    and is_loose(wrapping, hinge.to())
    and moves.after(wrapping, :fold(hinge)) succeeds
}

// Whether this face is bare, and would have paper on it after the fold.
spec fn fold_covers(wrapping: Wrapping, hinge: Step, face: Face) -> Bool {
  opaque

  not is_covered(wrapping, face)
    and moves.after(wrapping, :fold(hinge)) returns next
    and is_covered(next, face)
}

// Whether the square just past the hinge would land on this face.
spec fn is_at_edge(wrapping: Wrapping, hinge: Step, face: Face) -> Bool {
  opaque

  folding.landing(wrapping, hinge) is some(pose) and lies_on(pose, face)
}
