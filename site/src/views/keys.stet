// The keyboard.
import widgets/shortcuts { Command }
import ../rules/sheet { Side }
import ../rules/tools { Tool }
import ../state/game

pub type Shortcut = choose(Tool) | turn | find_bare_wood | hint | undo | redo

pub const commands: List<Command<Shortcut>> = [
  Command { id: :choose(:place), label: "Place", keys: "1" },
  Command { id: :choose(:cut), label: "Cut", keys: "2" },
  Command { id: :choose(:fold), label: "Fold", keys: "3" },
  Command { id: :turn, label: "Turn the sheet, while placing", keys: "t" },
  Command { id: :find_bare_wood, label: "Go to the next bare face", keys: "b" },
  Command { id: :hint, label: "Show a hint, and then take it", keys: "h" },
  Command { id: :undo, label: "Undo", keys: "mod+z" },
  Command { id: :redo, label: "Redo", keys: "mod+shift+z" },
]

var listener = shortcuts.Listener()

pub fn press(event: KeyEvent) {
  match @listener.press(event, commands) else return {
    :choose(tool) => game.choose_tool(tool)
    :turn => if game.tool == :place { game.turn_sheet() }
    :find_bare_wood => game.find_bare_wood()
    :hint => if game.notice is :hint(_) { game.follow_hint() } else { game.ask_for_hint() }
    :undo => game.step_back()
    :redo => game.step_forward()
  }
}

pub table arrow(key: Str) -> Side? {
  "ArrowRight" => :right
  "ArrowDown"  => :bottom
  "ArrowLeft"  => :left
  "ArrowUp"    => :top
  else         => none
}
