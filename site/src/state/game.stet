// The present that's being wrapped, and the tool in the player's hand.
import extra/undo
import ../paint/look { Look }
import ../rules/attempt { Attempt }
import ../rules/jobs { Job }
import ../rules/moves { Move }
import ../rules/orders { Grade }
import ../rules/picks { Target }
import ../rules/sheet { Joint }
import ../rules/tally
import ../rules/taping
import ../rules/tools { Preview, Tool }
import ../rules/toy { Face }
import ../rules/wrapping { Wrapping }
import ./motion
import ./saves
import ./words

// A warning says why a pick did nothing, or that "Tape all" had to leave some slits.
pub type Notice = quiet | warning(text: Text, tears: List<Joint>) | hint(Move) | bare_face(Face)

pub var tool = Tool.place
pub var notice = Notice.quiet
var aimed: Target? = none
var attempt = Attempt.replay(:present(:calf), [])
var history = undo.History<Attempt>.new()

// This counts the answers from Hint and "Find bare wood". views/answers.stet brings each into
// sight, even if it's the same as the last.
pub var answers_given = 0

pub live job = @attempt.job
pub live puzzle = @attempt.puzzle
pub live wrapping = @attempt.wrapping
pub live can_undo = @history.can_undo()
pub live can_redo = @history.can_redo()
pub live is_untouched = @wrapping == @puzzle.start()
pub live parcel = @attempt.parcel()
pub live is_perfect = @parcel?.stars.size == tally.Star.all.size
pub live look = Look.of(@job, @puzzle, @wrapping)

live saved_moves = saves.played_on(@job)

pub live named_face: Face? = match @notice {
  :hint(:place(touch)) => touch.face
  :bare_face(face) => face
  else => none
}

live hinted: Move? = if @notice is :hint(move) { move } else { none }

live aimed_move = if @aimed is some(target) {
  picks.move_for(@puzzle, @tool, @wrapping, target, hint: @hinted)
} else {
  none
}

pub live has_aim = @aimed_move is not none
live aimed_preview = @aimed_move.map(move => Preview.of(@wrapping, move)) else Preview {}

// A tear stays marked until the next move, so that the player can fetch the scissors.
pub live preview = match @notice {
  :quiet => @aimed_preview
  :hint(move) => if @has_aim { @aimed_preview } else { Preview.of(@wrapping, move) }
  :bare_face(face) => Preview { ..@aimed_preview, face }
  :warning(_, tears) => Preview { ..@aimed_preview, tears: tears + @aimed_preview.tears }
}

task resume { open(saves.last_opened()) }

// Another tab may have played on, or pushed this order out of those that keep their moves. If this
// one kept its old game, it would save that over the new.
task follow_other_tabs {
  restart on @saved_moves

  if @saved_moves != @attempt.played { open(@job) }
}

// Saving what's left keeps the same loss from being reported on the next visit.
pub fn dismiss_loss() {
  save()
  saves.dismiss_loss()
}

pub fn choose(chosen: Job) {
  if chosen == @job { return }
  open(chosen)
  saves.visit(chosen)
}

// A tab that's there already stays on its own order, whichever another tab has opened since.
pub fn choose_walk_ins() {
  if @job is not :order(_) { choose(:order(saves.last_order())) }
}

pub fn choose_grade(grade: Grade) {
  if @job is :order(order) and order.grade != grade { choose(:order(saves.last_in(grade))) }
}

pub fn choose_next_customer() {
  :order(order) = @job else return
  starred = order.grade.orders().filter(other => saves.best_stars(:order(other)) > 0)
  choose(:order(order.next(starred)))
}

pub fn choose_next_present() {
  :present(present) = @job else return
  if present.next() is some(next) { choose(:present(next)) } else { choose_walk_ins() }
}

fn open(chosen: Job) {
  motion.reset()
  @history.clear()
  @notice = :quiet
  played = saves.played_on(chosen)
  @attempt = Attempt.replay(chosen, played)
  if @attempt.played != played { saves.report_loss() }
  choose_tool(if @wrapping.is_placed() { :fold } else { :place })
}

pub fn choose_tool(chosen: Tool) {
  @tool = chosen
  @aimed = none
  match @notice {
    :warning(_, [_, ..]) => {}
    :hint(move) if Tool.that_makes(move) == chosen => {}
    else => @notice = :quiet
  }
}

pub fn aim_at(target: Target?) {
  if @aimed != target { @aimed = target }
}

pub fn use_tool_on(target: Target) { use(@tool, target) }

pub fn use(chosen: Tool, target: Target) {
  @aimed = none
  match picks.move_for(@puzzle, chosen, @wrapping, target, hint: @hinted) {
    some(move) => make(move)
    none => @notice = :warning(words.for_no_move(chosen, target, @wrapping), [])
  }
}

pub fn turn_sheet() {
  if tools.turn(@wrapping) is some(move) { make(move) }
}

pub fn make(move: Move) {
  var next = copy @attempt
  next.play(move) catch refusal {
    @notice = :warning(words.for_refusal(refusal), Preview.of(@wrapping, move).tears)
    return
  }

  go_to(next)
}

pub fn tape_all() {
  go_to(taping.all_taped(@attempt))
  if not @wrapping.sheet.cuts.is_empty() { @notice = :warning(words.for_slits_left, []) }
}

pub fn start_over() {
  go_to(Attempt.replay(@job, []))
  @tool = :place
}

pub fn step_back() {
  before = @wrapping
  if @history.undo(edit @attempt) { changed_from(before) }
}

pub fn step_forward() {
  before = @wrapping
  if @history.redo(edit @attempt) { changed_from(before) }
}

fn go_to(next: Attempt) {
  before = @wrapping
  if next.wrapping != before { @history.change(edit @attempt, it => it = next) }
  changed_from(before)
}

fn changed_from(before: Wrapping) {
  save()
  motion.swing_from(before)
  if @parcel is none { motion.stop_spinning() }
  @notice = :quiet
  @aimed = none
}

fn save() { saves.save(@attempt) }

pub fn ask_for_hint() {
  if @is_perfect { return }
  @aimed = none
  move = @puzzle.hint(@wrapping) else return
  answer(:hint(move))
}

pub fn follow_hint() {
  :hint(move) = @notice else return
  @tool = Tool.that_makes(move)
  make(move)
}

// Each call goes on to another bare face.
pub fn find_bare_wood() {
  bare = @look.tally.bare
  last = if @notice is :bare_face(face) { bare.find(face) else -1 } else { -1 }
  next = bare.get(last + 1) else bare.first() else return
  answer(:bare_face(next))
}

fn answer(given: Notice) {
  @notice = given
  @answers_given += 1
}
