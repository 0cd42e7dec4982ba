// Follows one pointer at a time across the board, and tells the game which cells it passes.
import ../game/editor
import ../game/stage
import ./geometry { Point }

// A fast pointer skips cells, so its way is walked in strides of this length.
const stride = 8.0
const main_button = 0
const right_button = 2

type Held { id: Int, point: Point }

var held: Held? = none

pub fn press(event: PointerEvent) {
  is_second_finger = @held is some(held) and held.id != event.id
  if is_second_finger or not [main_button, right_button].has(event.button) { return }
  point = locate(event)
  cell = geometry.cell_pressed(stage.level.crest, point) else return
  @held = Held { id: event.id, point }
  editor.begin_gesture(if event.button == right_button { :erase } else { editor.tool }, cell)
}

pub fn move(event: PointerEvent) {
  var point = held_by(event) else return
  goal = locate(event)
  while (goal - point).length() >= stride {
    point += (goal - point) * (stride / (goal - point).length())
    if geometry.cell_crossed(stage.level.crest, point) is some(cell) { editor.move_gesture(cell) }
  }

  @held = Held { id: event.id, point }
}

pub fn release(event: PointerEvent) {
  if held_by(event) is none { return }
  @held = none
  editor.end_gesture()
}

pub fn cancel(event: PointerEvent) {
  if held_by(event) is none { return }
  @held = none
  editor.cancel_gesture()
}

fn held_by(event: PointerEvent) -> Point? {
  if @held is some(held) and held.id == event.id { held.point } else { none }
}

fn locate(event: PointerEvent) -> Point {
  frame = geometry.frame(stage.level.crest)
  frame.locate(Point { x: event.x, y: event.y }, Point { x: event.width, y: event.height })
}
