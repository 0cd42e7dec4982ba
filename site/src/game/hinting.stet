// The hint that's on show, and the taking of its step.
import ../rules/hints { Hint }
import ./editor
import ./save
import ./stage

// A hint's step is held back until it's asked for.
type OnShow = nothing | sentence(Hint) | sentence_and_step(Hint)

// This is always for the crest as it's saved, since any change to that puts it away.
var on_show = OnShow.nothing

pub live hint = if @on_show is :sentence(it) | :sentence_and_step(it) { some(it) } else { none }
pub live step = if @on_show is :sentence_and_step(it) { it.step } else { none }

// No step is on show that hasn't been counted as help, unless its herd was won before.
tested claim if @step is not none { stage.is_helped(stage.level) or stage.is_won(stage.level) }

pub fn ask() {
  // As at a honk, a drag that's under way is kept.
  editor.end_gesture()
  if @on_show is :nothing {
    @on_show = :sentence(hints.of(editor.kept, stage.level.call))
  }
}

pub fn show_step() {
  ask()
  asked = @hint else return
  if asked.step is none { return }
  @on_show = :sentence_and_step(asked)
  current = stage.level
  save.change(it => it.show_step(current))
}

pub fn do_step() {
  shown = @step else return
  editor.take_step(shown)
  show_step()
}

pub fn put_away() { @on_show = :nothing }
