// The state of play: which dinosaur is on show, and what's in its crest.
import widgets/dialog
import ./calls
import ./game/editor
import ./game/hinting
import ./game/save
import ./game/stage
import ./rules/herd
import ./rules/layout { Layout }
import ./rules/levels { Level }
import ./rules/progress { Progress }
import ./rules/voice { Voice }

// The last thing that this herd heard. A honk with no voice is a puff.
pub type Heard = nothing | honk(Voice?)

// Another tab can swap the stray that's on show, so a honk is kept with the herd that it was for.
type Attempt { level: Level, layout: Layout, honk: Voice? }

var last_attempt: Attempt? = none

pub live heard = if @last_attempt is some(attempt) and attempt.level == stage.level {
  Heard.honk(attempt.honk)
} else {
  Heard.nothing
}

pub live is_accepted = @heard is :honk(last) and herd.accepts(stage.level.call, last)

pub live paces = if @heard is :honk(last) {
  herd.paces_away(stage.level.call, last)
} else {
  herd.farthest_paces
}

// The page's verdict is the herd's, and the herd arrives just when it accepts.
tested claim @is_accepted == (@heard == :honk(stage.level.call))
tested claim @is_accepted == (@paces == 0.0)

pub fn open_level(index: Int) {
  if index != stage.level_index { enter(index) }
}

pub action open_next_level() {
  skip if running

  if not stage.is_stray { return enter(stage.level_index + 1) }
  _ = await go_to_stray(stage.stray_number +% 1)
}

// Returns false if the player stays with the stray that's on show.
pub fn go_to_stray(number: u32) -> Bool {
  left = stage.stray_number
  if number == left { return false }

  // This tab may not yet have heard that another has changed the crest, or the stray.
  save.catch_up()
  must_ask = stage.stray_number == left and has_tubes_to_lose()
  if must_ask and not await agrees_to_leave(stage.level.name) { return false }
  save.change(it => it.replace_stray(left, number))
  enter(stage.stray_index)
  true
}

// Any tubes count, except the very ones that the herd has just come for.
fn has_tubes_to_lose() -> Bool {
  if @is_accepted and @last_attempt is some(won) and editor.kept.looks_like(won.layout) {
    return false
  }

  not editor.kept.looks_like(Layout(stage.level.crest))
}

fn agrees_to_leave(name: Text) -> Bool {
  await dialog.confirm(
    "Leave {name} behind?",
    detail: "A new stray takes its place, and the tubes in this crest are lost.",
    accept: "Leave it",
    decline: "Keep trying",
    is_destructive: true,
  )
}

fn enter(index: Int) {
  stage.show(index)
  editor.drop_gesture_and_history()
  @last_attempt = none
  hinting.put_away()
  listen()
}

pub fn listen() { calls.herd_calls(stage.level.call, @paces) }

pub fn sound_honk() {
  // A drag that's under way is kept, since the herd is about to judge what it has carved.
  editor.end_gesture()
  hinting.put_away()
  attempt = Attempt { level: stage.level, layout: editor.kept, honk: editor.honk }
  save.change(it => it.hear(attempt.level, attempt.honk))
  @last_attempt = attempt
  calls.exchange(editor.honk, stage.level.call)
}

// Drops whatever another tab's change to the save has made stale.
pub fn follow_other_tab(before: Progress) {
  is_other_stray = stage.is_stray and before.stray_number != stage.stray_number
  if is_other_stray { calls.drop_answer() }

  // A stray that's opened again hasn't heard the honk from its last visit. If this tab slept
  // through the trip, only the lost win shows that there was one.
  has_lost_win = before.is_won(stage.level.name) and not stage.is_won(stage.level)
  if is_other_stray or (has_lost_win and @is_accepted) { @last_attempt = none }

  // Finishing a gesture or undoing a step would wipe out what the other tab did to this crest.
  if is_other_stray or before.layout(stage.level) != editor.kept {
    editor.drop_gesture_and_history()
    hinting.put_away()
  }
}
