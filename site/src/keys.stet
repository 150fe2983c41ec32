// Playing by keyboard.
import widgets/shortcuts { Command }
import ./carrying
import ./game
import ./rules/balance { Space, Weight }

pub type Shortcut = row | column | pencil | let_go | undo | redo

// These work anywhere on the page.
pub const commands: List<Command<Shortcut>> = [
  Command { id: :row, label: "Weigh this space's row", keys: "r" },
  Command { id: :column, label: "Weigh this space's column", keys: "c" },
  Command { id: :pencil, label: "Switch the pencil on or off", keys: "p" },
  Command { id: :let_go, label: "Let go of the wheel", keys: "escape" },
  Command { id: :undo, label: "Undo", keys: "mod+z" },
  Command { id: :redo, label: "Redo", keys: "mod+shift+z" },
]

var listener = shortcuts.Listener()

pub fn press_on_page(event: KeyEvent) {
  match @listener.press(event, commands) else return {
    :row => game.select(game.plan.line_through(game.cursor, :row))
    :column => game.select(game.plan.line_through(game.cursor, :column))
    :pencil => game.switch_pencil()
    :let_go => {
      carrying.call_off()
      game.let_go()
    }
    :undo => game.retrace(:undo)
    :redo => game.retrace(:redo)
  }
}

pub fn press_on_space(event: KeyEvent, spot: Size) {
  if event.ctrl or event.meta or event.alt { return }
  if neighbor(spot, event.key, game.plan.side) is some(next) {
    Window.focus("space-{next}")
  } else if typed_space(event.key) is some(space) {
    game.put(spot, space)
  } else {
    return
  }

  event.prevent_default()
}

fn neighbor(spot: Int, key: Str, side: Int) -> Int? {
  (row, column) = (spot / side, spot % side)
  match key {
    "ArrowLeft" => row * side + max(column - 1, 0)
    "ArrowRight" => row * side + min(column + 1, side - 1)
    "ArrowUp" => max(row - 1, 0) * side + column
    "ArrowDown" => min(row + 1, side - 1) * side + column
    else => none
  }
}

fn typed_space(key: Str) -> Space? {
  match key {
    "x" | "X" => :crossed
    "Backspace" | "Delete" => :open
    "0" => :wheel(10)
    else => :wheel(try Weight.of(try key.to_int()))
  }
}
