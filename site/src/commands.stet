// What the keyboard can do, and which dialog is open.
import widgets/shortcuts { Command }

import ./candle
import ./drawing { max_stroke_depth }
import ./geometry { per_mm }
import ./hand { Tool }
import ./studio

pub type Dialog = help | template

type Action = use(Tool) | undo | redo | delete | raise(Int) | escape | sway | show(Dialog)

pub var dialog: Dialog? = none

var listener = shortcuts.Listener()

fn tool_command(tool: Tool) -> Command<Action> {
  Command { id: Action.use(tool), label: tool.title, keys: tool.key }
}

pub live all: List<Command<Action>> = Tool.all.map(tool_command) + [
  Command { id: Action.raise(per_mm), label: "Raise the stroke", keys: "]" },
  Command { id: Action.raise(-per_mm), label: "Lower the stroke", keys: "[" },
  Command { id: Action.delete, label: "Delete the stroke", keys: "backspace" },
  Command { id: Action.escape, label: "Cancel a drag", keys: "escape" },
  Command { id: Action.undo, label: "Undo", keys: "mod+z" },
  Command { id: Action.redo, label: "Redo", keys: "mod+shift+z" },
  Command { id: Action.sway, label: "Sway the candle", keys: "w" },
  Command { id: Action.show(:template), label: "Compass template", keys: "mod+p" },
]

// These work too, but aren't listed.
live aliases: List<Command<Action>> = [
  Command { id: Action.delete, label: "Delete the stroke", keys: "delete" },
  Command { id: Action.redo, label: "Redo", keys: "mod+y" },
  Command { id: Action.show(:help), label: "How it works", keys: "?" },
]

pub fn show(shown: Dialog?) { @dialog = shown }

pub fn hear(event: KeyEvent) {
  if @dialog is not none { return }
  chosen = @listener.press(event, @all + @aliases) else return

  // A key may change the strokes, so a drag that's under way can't go on.
  hand.cancel()
  match chosen {
    :use(tool) => hand.choose(tool)
    :undo => studio.step_back()
    :redo => studio.step_forward()
    :delete => studio.delete_selected()
    :raise(amount) => raise(amount)
    :escape => studio.select(none)
    :sway => candle.toggle_sway()
    :show(shown) => show(shown)
  }
}

fn raise(amount: Int) {
  studio.try_out(it => it.depth = (it.depth + amount).clamp(-max_stroke_depth, max_stroke_depth))
  studio.settle()
}
