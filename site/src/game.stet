// The state of play: which dinosaur is on show, and what's in its crest.
import extra/undo
import widgets/dialog
import ./calls
import ./game/save
import ./rules/airway { trace }
import ./rules/gesture { Gesture }
import ./rules/herd
import ./rules/hex { Cell }
import ./rules/hints { Hint }
import ./rules/layout { Layout }
import ./rules/levels { Level }
import ./rules/progress { Progress }
import ./rules/steps { Step }
import ./rules/strays
import ./rules/tools { Tool }
import ./rules/voice { Voice }

// The real dinosaurs are followed by one invented stray at a time.
const stray_index = levels.all.size

// The last thing that this herd heard. A honk with no voice is a puff.
pub type Heard = nothing | honk(Voice?)

// Another tab can swap the stray that's on show, so a honk is kept with the herd that it was for.
type Attempt { level: Level, layout: Layout, honk: Voice? }

var last_attempt: Attempt? = none

pub var level_index = if 0 <= save.current.last_open <= stray_index {
  save.current.last_open
} else {
  0
}

pub var tool = Tool.carve

// The board animates a turn only in this cell.
pub var last_tapped: Cell? = none

pub var history = undo.History<Layout>.new(max_steps: 200)

// A gesture changes nothing until it ends, so one that's interrupted can just be dropped.
var gesture: Gesture? = none

live stray_number = save.current.stray_number
pub live roster = levels.all + [strays.level(@stray_number)]
pub live level = @roster[@level_index]
pub live is_stray = @level_index == stray_index
pub live has_won_all = levels.all.all(dinosaur => is_won(dinosaur))
pub live kept = save.current.layout(@level)
pub live layout = @gesture?.preview() else @kept
pub live airway = trace(@layout)
pub live honk = voice.of(@airway)

// The hint that's on show, which is always for the crest as it was last kept.
pub var hint: Hint? = none

// Its step, once that has been asked for.
pub var step: Step? = none

pub live heard = if @last_attempt is some(attempt) and attempt.level == @level {
  Heard.honk(attempt.honk)
} else {
  Heard.nothing
}

pub live is_accepted = @heard is :honk(last) and herd.accepts(@level.call, last)

pub live paces = if @heard is :honk(last) {
  herd.paces_away(@level.call, last)
} else {
  herd.farthest_paces
}

// The page's verdict is the herd's, and the herd arrives just when it accepts.
tested claim @is_accepted == (@heard == :honk(@level.call))
tested claim @is_accepted == (@paces == 0.0)

// No step is on show that hasn't been counted as help, unless its herd was won before.
tested claim if @step is not none { is_helped(@level) or is_won(@level) }

pub fn open_level(index: Int) {
  if index != @level_index { enter(index) }
}

pub action open_next_level() {
  skip if running

  if not @is_stray { return enter(@level_index + 1) }
  _ = await go_to_stray(@stray_number +% 1)
}

// Returns false if the player stays with the stray that's on show.
pub fn go_to_stray(number: u32) -> Bool {
  left = @stray_number
  if number == left { return false }

  // This tab may not yet have heard that another has changed the crest, or the stray.
  save.catch_up()
  must_ask = @stray_number == left and has_tubes_to_lose()
  if must_ask and not await agrees_to_leave(@level.name) { return false }
  save.change(it => it.replace_stray(left, number))
  enter(stray_index)
  true
}

// Any tubes count, except the very ones that the herd has just come for.
fn has_tubes_to_lose() -> Bool {
  if @is_accepted and @last_attempt is some(won) and @kept.looks_like(won.layout) { return false }
  not @kept.looks_like(Layout(@level.crest))
}

fn agrees_to_leave(name: Text) -> Bool {
  await dialog.confirm(
    "Leave {name} behind?",
    detail: "A new stray takes its place, and the tubes in this crest are lost.",
    accept: "Leave it",
    decline: "Keep trying",
    is_destructive: true,
  )
}

fn enter(index: Int) {
  @level_index = index
  @history.clear()
  @last_attempt = none
  @gesture = none
  put_hint_away()
  save.change(it => it.open(index))
  listen()
}

pub fn is_won(dinosaur: Level) -> Bool { save.current.is_won(dinosaur.name) }

pub fn is_helped(dinosaur: Level) -> Bool { save.current.is_helped(dinosaur.name) }

// Which colors a dinosaur has. Strays borrow the real ones' in turn.
pub fn coat(index: Int) -> Int {
  if index == stray_index { Int(@stray_number) % stray_index } else { index }
}

pub fn listen() { calls.herd_calls(@level.call, @paces) }

pub fn sound_honk() {
  // A drag that's under way is kept, since the herd is about to judge what it has carved.
  end_gesture()
  put_hint_away()
  attempt = Attempt { level: @level, layout: @kept, honk: @honk }
  save.change(it => it.hear(attempt.level, attempt.honk))
  @last_attempt = attempt
  calls.exchange(@honk, @level.call)
}

pub fn ask_for_hint() {
  // As at a honk, a drag that's under way is kept.
  end_gesture()
  if @hint is none { @hint = hints.of(@kept, @level.call) }
}

pub fn show_step() {
  ask_for_hint()
  @step = @hint?.step else return
  current = @level
  save.change(it => it.show_step(current))
}

pub fn do_step() {
  shown = @step else return
  @last_tapped = none
  change_to(shown.applied_to(@kept))
  show_step()
}

pub fn put_hint_away() {
  @hint = none
  @step = none
}

pub fn choose_tool(chosen: Tool) { @tool = chosen }

pub fn begin_gesture(with_tool: Tool, cell: Cell) {
  @last_tapped = none
  @gesture = :tapping(with_tool, @kept, cell)
}

pub fn move_gesture(cell: Cell) {
  if edit @gesture is some(gesture) { gesture.move_to(cell) }
}

pub fn end_gesture() {
  ended = @gesture else return
  if ended is :tapping(_, _, cell) { @last_tapped = cell }
  change_to(ended.outcome())
}

pub fn cancel_gesture() { @gesture = none }

pub fn tap(with_tool: Tool, cell: Cell) {
  begin_gesture(with_tool, cell)
  end_gesture()
}

pub fn start_over() { change_to(Layout(@level.crest)) }

pub fn undo_change() {
  if @gesture is not none { return cancel_gesture() }
  var earlier = copy @kept
  @history.undo(edit earlier)
  keep(earlier)
}

pub fn redo_change() {
  var later = copy @kept
  @history.redo(edit later)
  keep(later)
}

fn change_to(changed: Layout) {
  if changed != @kept { @history.record(@kept) }
  keep(changed)
}

fn keep(changed: Layout) {
  @gesture = none
  if changed != @kept { put_hint_away() }
  before = @honk
  current = @level
  save.change(it => it.keep(current, changed))
  if @honk is some(after) and before != after { calls.toot(after) }
}

// Drops whatever another tab's change to the save has made stale.
pub fn follow_other_tab(before: Progress) {
  is_other_stray = @is_stray and before.stray_number != @stray_number
  if is_other_stray { calls.drop_answer() }

  // A stray that's opened again hasn't heard the honk from its last visit. If this tab slept
  // through the trip, only the lost win shows that there was one.
  has_lost_win = before.is_won(@level.name) and not is_won(@level)
  if is_other_stray or (has_lost_win and @is_accepted) { @last_attempt = none }

  // Finishing a gesture or undoing a step would wipe out what the other tab did to this crest.
  if is_other_stray or before.layout(@level) != @kept {
    @gesture = none
    @history.clear()
    put_hint_away()
  }
}
