// The calling back and forth across the valley. One sound plays at a time, and a new one cuts in.
import ./rules/herd
import ./rules/voice { Voice }
import ./sound/placing { Placing, nearby, of_herd }
import ./sound/speaker { Speaker }
import ./sound/synth

const honk_seconds = 1.2
const toot_seconds = 0.28
const turn_time = 1.5s

pub type Caller = nobody | player | herd

pub var caller = Caller.nobody
pub var honk_count = 0
pub var is_muted = false

pub fn toggle_mute() {
  // A moment of silence cuts off whatever is playing.
  play([0.0], nearby)
  @is_muted = not @is_muted
}

// The player honks, and then the herd answers from where that has brought it.
pub fn exchange(honk: Voice?, call: Voice) {
  play(if honk is some(voice) { synth.honk(voice, honk_seconds) } else { synth.puff() }, nearby)
  @caller = :player
  @honk_count += 1
  herd_calls(call, herd.paces_away(call, honk), after: turn_time)
}

pub action herd_calls(call: Voice, paces: F64, after: Duration = 0s) {
  restart if running

  if after > 0s { await sleep(after) }
  play(synth.honk(call, honk_seconds), of_herd(paces))
  @caller = :herd
  await sleep(turn_time)
  @caller = :nobody
}

// A herd that has gone doesn't answer.
pub fn drop_answer() {
  herd_calls.stop()
  @caller = :nobody
}

// A quiet try-out of a new voice, which the herd doesn't hear.
pub fn toot(voice: Voice) {
  play(synth.honk(voice, toot_seconds), Placing { ..nearby, volume: 0.35, echo: 0.0 })
}

fn play(samples: [F32], placing: Placing) {
  if not @is_muted { Speaker.play(samples, placing) }
}
