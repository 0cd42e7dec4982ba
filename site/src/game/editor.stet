// The tubes in the crest that's on show, and the player's changes to them.
import extra/undo
import ../calls
import ../rules/airway { trace }
import ../rules/gesture { Gesture }
import ../rules/hex { Cell }
import ../rules/layout { Layout }
import ../rules/steps { Step }
import ../rules/tools { Tool }
import ../rules/voice
import ./hinting
import ./save
import ./stage

pub var tool = Tool.carve

// The board animates a turn only in this cell.
pub var last_tapped: Cell? = none

pub var history = undo.History<Layout>.new(max_steps: 200)

// A gesture changes nothing until it ends, so one that's interrupted can just be dropped.
var gesture: Gesture? = none

// The crest as it's saved.
pub live kept = save.current.layout(stage.level)

// The crest as it's shown, with any gesture that's under way.
pub live layout = @gesture?.preview() else @kept
pub live airway = trace(@layout)
pub live honk = voice.of(@airway)

pub fn choose_tool(chosen: Tool) { @tool = chosen }

pub fn begin_gesture(with_tool: Tool, cell: Cell) {
  @last_tapped = none
  @gesture = :tapping(with_tool, @kept, cell)
}

pub fn move_gesture(cell: Cell) {
  if edit @gesture is some(gesture) { gesture.move_to(cell) }
}

pub fn end_gesture() {
  ended = @gesture else return
  if ended is :tapping(_, _, cell) { @last_tapped = cell }
  change_to(ended.outcome())
}

pub fn cancel_gesture() { @gesture = none }

pub fn tap(with_tool: Tool, cell: Cell) {
  begin_gesture(with_tool, cell)
  end_gesture()
}

pub fn take_step(step: Step) {
  @last_tapped = none
  change_to(step.applied_to(@kept))
}

pub fn start_over() { change_to(Layout(stage.level.crest)) }

pub fn undo_change() {
  if @gesture is not none { return cancel_gesture() }
  var earlier = copy @kept
  @history.undo(edit earlier)
  keep(earlier)
}

pub fn redo_change() {
  var later = copy @kept
  @history.redo(edit later)
  keep(later)
}

// Both follow from the crest as it was, so they have to go when it's swapped for another.
pub fn drop_gesture_and_history() {
  @gesture = none
  @history.clear()
}

fn change_to(changed: Layout) {
  if changed != @kept { @history.record(@kept) }
  keep(changed)
}

fn keep(changed: Layout) {
  @gesture = none
  if changed != @kept { hinting.put_away() }
  before = @honk
  current = stage.level
  save.change(it => it.keep(current, changed))
  if @honk is some(after) and before != after { calls.toot(after) }
}
