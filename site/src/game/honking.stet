// The player's last honk, and the herd's verdict on it.
import ../calls
import ../rules/herd
import ../rules/layout { Layout }
import ../rules/levels { Level }
import ../rules/voice { Voice }
import ./editor
import ./hinting
import ./save
import ./stage

// The last thing that this herd heard. A honk with no voice is a puff.
pub type Heard = nothing | honk(Voice?)

// Another tab can swap the stray that's on show, so a honk is kept with the herd that it was for.
type Attempt { level: Level, layout: Layout, honk: Voice? }

var last_attempt: Attempt? = none

pub live heard = if @last_attempt is some(attempt) and attempt.level == stage.level {
  Heard.honk(attempt.honk)
} else {
  Heard.nothing
}

pub live is_accepted = @heard is :honk(last) and herd.accepts(stage.level.call, last)

pub live paces = if @heard is :honk(last) {
  herd.paces_away(stage.level.call, last)
} else {
  herd.farthest_paces
}

// The page's verdict is the herd's, and the herd arrives just when it accepts.
tested claim @is_accepted == (@heard == :honk(stage.level.call))
tested claim @is_accepted == (@paces == 0.0)

pub fn sound_honk() {
  // A drag that's under way is kept, since the herd is about to judge what it has carved.
  editor.end_gesture()
  hinting.put_away()
  attempt = Attempt { level: stage.level, layout: editor.kept, honk: editor.honk }
  save.change(it => it.hear(attempt.level, attempt.honk))
  @last_attempt = attempt
  calls.exchange(editor.honk, stage.level.call)
}

pub fn listen() { calls.herd_calls(stage.level.call, @paces) }

// Whether the last honk was accepted, and was made with just these tubes.
pub fn herd_has_come_for(layout: Layout) -> Bool {
  @is_accepted and @last_attempt is some(won) and layout.looks_like(won.layout)
}

pub fn forget() { @last_attempt = none }
