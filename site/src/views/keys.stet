// The keyboard shortcuts.
import widgets/shortcuts { Command }
import ../rules/airframe { Part }
import ../rules/stroke { Tool }
import ../workshop
import ./toolbox

pub type Action = tool(Tool) | part(Part) | undo | redo | cancel

pub live commands: List<Command<Action>> = [
  Command { id: Action.part(:wing), label: "Paint the wing", keys: "1" },
  Command { id: Action.part(:tail), label: "Paint the tail", keys: "2" },
  Command { id: Action.part(:body), label: "Paint the body", keys: "3" },
  Command { id: Action.tool(:brush), label: "Brush", keys: "b" },
  Command { id: Action.tool(:line), label: "Line", keys: "l" },
  Command { id: Action.tool(:box), label: "Box", keys: "x" },
  Command { id: Action.tool(:fill), label: "Fill", keys: "f" },
  Command { id: Action.tool(:erase), label: "Erase", keys: "e" },
  Command { id: Action.undo, label: "Undo", keys: "mod+z" },
  Command { id: Action.redo, label: "Redo", keys: "mod+shift+z" },
  Command { id: Action.cancel, label: "Give up a stroke or a drag", keys: "escape" },
]

var listener = shortcuts.Listener()

pub fn press(event: KeyEvent) {
  action = @listener.press(event, @commands) else return
  match action {
    :tool(tool) => toolbox.choose_tool(tool)
    :part(part) => toolbox.choose_part(part)
    :undo => workshop.step_back()
    :redo => workshop.step_forward()
    :cancel => workshop.cancel_gesture()
  }
}
