// The keyboard's place in the crest. Only that cell is a tab stop, and the arrow keys move it.
import ../game/editor
import ../game/stage
import ../rules/crest { throat }
import ../rules/hex { Cell }

const first_cell = throat.neighbor(:north_east)

var last_focused = first_cell

pub live cell = if stage.level.crest.hollow.has(@last_focused) { @last_focused } else { first_cell }

pub fn follow_focus(focused: Cell) { @last_focused = focused }

pub fn press(event: KeyEvent) {
  if event.ctrl or event.alt or event.meta { return }
  match event.key {
    "ArrowLeft" => move_to(other => other.y == @cell.y and other.x < @cell.x)
    "ArrowRight" => move_to(other => other.y == @cell.y and other.x > @cell.x)
    "ArrowUp" => move_to(other => other.y == @cell.y - 1)
    "ArrowDown" => move_to(other => other.y == @cell.y + 1)
    "Enter" | " " => editor.tap(editor.tool, @cell)
    "Delete" | "Backspace" => editor.tap(:erase, @cell)
    else => return
  }

  event.prevent_default()
}

// Two cells are equally near in the next row. Odd rows take the right one and even rows the left,
// so the cursor zigzags without drifting.
fn move_to(is_that_way: fn(Cell) -> Bool) {
  choices = stage.level.crest.hollow.keys().filter(other => is_that_way(other))
  next = choices.min_by(other => {
    ((other.x - @cell.x).abs(), if other.y % 2 == 0 { other.x } else { -other.x })
  }) else return

  @last_focused = next
  Window.focus("cell_{next.x}_{next.y}")
}
