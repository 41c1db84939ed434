// The present that's being wrapped, and the tool in the player's hand.
import ../paint/look { Look }
import ../rules/moves { Move }
import ../rules/presents { Present }
import ../rules/sheet { Joint }
import ../rules/tools { Preview, Target, Tool }
import ./motion
import ./words

pub type Notice = quiet | refused(reason: Text, tears: List<Joint>)

pub var present = Present.calf
pub var wrapping = Present.calf.puzzle().start()
pub var tool = Tool.place
pub var notice = Notice.quiet
var aimed: Target? = none

pub live puzzle = @present.puzzle()
pub live look = Look.of(@present, @wrapping)

live aimed_move = if @aimed is some(target) { @tool.move_for(@wrapping, target) } else { none }
pub live has_aim = @aimed_move is not none
live aimed_preview = @aimed_move.map(move => Preview.of(@wrapping, move)) else Preview {}

// A tear stays marked until the next move, so that the player can fetch the scissors.
pub live preview = match @notice {
  :quiet => @aimed_preview
  :refused(_, tears) => Preview { ..@aimed_preview, tears: tears + @aimed_preview.tears }
}

pub fn choose_tool(chosen: Tool) {
  @tool = chosen
  @aimed = none
  if @notice is :refused(_, []) { @notice = :quiet }
}

pub fn aim_at(target: Target?) {
  if @aimed != target { @aimed = target }
}

pub fn use_tool_on(target: Target) {
  @aimed = none
  match @tool.move_for(@wrapping, target) {
    some(move) => make(move)
    none => @notice = :refused(words.for_no_move(@tool, target, @wrapping), [])
  }
}

pub fn turn_sheet() {
  if tools.turn(@wrapping) is some(move) { make(move) }
}

pub fn make(move: Move) {
  next = moves.after(@wrapping, move) catch refusal {
    @notice = :refused(words.for_refusal(refusal), Preview.of(@wrapping, move).tears)
    return
  }

  motion.swing_from(@wrapping)
  @wrapping = next
  @notice = :quiet
}
