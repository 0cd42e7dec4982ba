// Going from one dinosaur to another, and leaving a stray behind.
import widgets/dialog
import ../rules/layout { Layout }
import ./editor
import ./hinting
import ./honking
import ./save
import ./stage

pub fn open_level(index: Int) {
  if index != stage.level_index { enter(index) }
}

pub action open_next_level() {
  skip if running

  if not stage.is_stray { return enter(stage.level_index + 1) }
  _ = await go_to_stray(stage.stray_number +% 1)
}

// Returns false if the player stays with the stray that's on show.
pub fn go_to_stray(number: u32) -> Bool {
  left = stage.stray_number
  if number == left { return false }

  // This tab may not yet have heard that another has changed the crest, or the stray.
  save.catch_up()
  must_ask = stage.stray_number == left and has_tubes_to_lose()
  if must_ask and not await agrees_to_leave(stage.level.name) { return false }
  save.change(it => it.replace_stray(left, number))
  enter(stage.stray_index)
  true
}

// Any tubes count, except the very ones that the herd has just come for.
fn has_tubes_to_lose() -> Bool {
  is_untouched = editor.kept.looks_like(Layout(stage.level.crest))
  not is_untouched and not honking.herd_has_come_for(editor.kept)
}

fn agrees_to_leave(name: Text) -> Bool {
  await dialog.confirm(
    "Leave {name} behind?",
    detail: "A new stray takes its place, and the tubes in this crest are lost.",
    accept: "Leave it",
    decline: "Keep trying",
    is_destructive: true,
  )
}

fn enter(index: Int) {
  stage.show(index)
  editor.drop_gesture_and_history()
  honking.forget()
  hinting.put_away()
  honking.listen()
}
