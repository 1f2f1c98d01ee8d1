// The keyboard's shortcuts.
import widgets/shortcuts { Command }
import ./state/painting { Tool }

pub type Action = choose(Tool) | undo | redo | abandon

pub live all: List<Command<Action>> = Tool.all.map(tool => Command {
  id: Action.choose(tool),
  label: tool.label,
  keys: "{Int(tool) + 1}",
})
  + [
    Command { id: Action.undo, label: "Undo", keys: "mod+z" },
    Command { id: Action.redo, label: "Redo", keys: "mod+shift+z" },
  ]
  + if painting.under_way is none {
    []
  } else {
    [Command { id: Action.abandon, label: "Cancel this stroke", keys: "escape" }]
  }

var listener = shortcuts.Listener()

pub fn hear(event: KeyEvent) {
  pressed = @listener.press(event, @all) else return
  match pressed {
    :choose(tool) => painting.choose_tool(tool)
    :undo => painting.undo()
    :redo => painting.redo()
    :abandon => painting.abandon()
  }
}
