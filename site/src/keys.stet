// The keyboard shortcuts that work anywhere on the page.
import widgets/shortcuts { Command }
import ./calls
import ./game/editor
import ./game/hinting
import ./game/honking

pub type Action = honk | listen | hint | next_tool | undo | redo | mute

pub const commands: List<Command<Action>> = [
  Command { id: Action.honk, label: "Honk", keys: "h" },
  Command { id: Action.listen, label: "Hear the herd", keys: "l" },
  Command { id: Action.hint, label: "Hint", keys: "i" },
  Command { id: Action.next_tool, label: "Next tool", keys: "t" },
  Command { id: Action.undo, label: "Undo", keys: "mod+z" },
  Command { id: Action.redo, label: "Redo", keys: "mod+shift+z" },
  Command { id: Action.mute, label: "Sound on or off", keys: "m" },
]

var listener = shortcuts.Listener()

pub fn press(event: KeyEvent) {
  if event.key == "Escape" {
    editor.cancel_gesture()
    hinting.put_away()
  }

  chosen = @listener.press(event, commands) else return
  match chosen {
    :undo => editor.undo_change()
    :redo => editor.redo_change()
    // A key that's held down would start the same sound over and over.
    _ if event.repeat => {}
    :honk => honking.sound_honk()
    :listen => honking.listen()
    :hint => hinting.ask()
    :next_tool => editor.choose_tool(editor.tool.next())
    :mute => calls.toggle_mute()
  }
}
