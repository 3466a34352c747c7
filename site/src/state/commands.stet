// The keyboard's shortcuts.
import widgets/shortcuts { Command }
import ./drawing { Tool }
import ./forms
import ./outlook
import ./session

pub type Shortcut = pick(Tool) | undo | redo | cancel | help

pub live listed: List<Command<Shortcut>> = [
  Command { id: :pick(:straight), label: "Draw on camera", keys: "1" },
  Command { id: :pick(:wavy), label: "Draw only heard", keys: "2" },
  Command { id: :pick(:spoil), label: "Spoil a stretch", keys: "3" },
  Command { id: :pick(:unspoil), label: "Unspoil a stretch", keys: "4" },
  Command { id: :pick(:erase), label: "Erase a stretch", keys: "5" },
  Command { id: :undo, label: "Undo", keys: "mod+z" },
  Command { id: :redo, label: "Redo", keys: "mod+shift+z" },
  Command { id: :cancel, label: "Drop a stroke or a preview", keys: "escape" },
  Command { id: :help, label: "Show this help", keys: "?" },
]

var listener = shortcuts.Listener()

pub fn hear(key: KeyEvent) {
  shortcut = @listener.press(key, @listed) else return
  match shortcut {
    :pick(tool) => drawing.pick_tool(tool)
    :undo => session.step_back()
    :redo => session.step_forward()
    :cancel => if drawing.stroke is none {
      outlook.imagine_losing(none)
    } else {
      drawing.call_off()
    }
    :help => forms.open(:help)
  }
}
