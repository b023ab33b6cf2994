// The keyboard's shortcuts.
import widgets/shortcuts { Command }
import ./session
import ./tools { Tool }

pub type Action = take_up(Tool) | pause_or_play | undo

pub const commands: List<Command<Action>> = [
  Command { id: :take_up(:look), label: "Look", keys: "escape" },
  Command { id: :take_up(:add_dock), label: "Add dock", keys: "a" },
  Command { id: :take_up(:remove_dock), label: "Remove dock", keys: "r" },
  Command { id: :take_up(:round(0)), label: "Plum van", keys: "1" },
  Command { id: :take_up(:round(1)), label: "Blue van", keys: "2" },
  Command { id: :take_up(:round(2)), label: "Gold van", keys: "3" },
  Command { id: :pause_or_play, label: "Pause or play", keys: "p" },
  Command { id: :undo, label: "Undo", keys: "mod+z" },
]

var listener = shortcuts.Listener()

pub fn press(event: KeyEvent) {
  asked = @listener.press(event, commands) else return
  match asked {
    :take_up(tool) => tools.take_up(tool)
    :pause_or_play => session.set_pace(if session.pace == :paused { :normal } else { :paused })
    :undo => session.undo()
  }
}
