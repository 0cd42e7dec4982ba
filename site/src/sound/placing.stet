// Where in the valley each sound seems to come from.
import ../rules/herd
import ../rules/voice { Voice, longest_proved }

// `pan` runs from -1 on the left to 1 on the right. `echo` is how much comes back off the valley's
// walls.
pub data Placing { volume: F64, pan: F64, echo: F64 }

pub const nearby = Placing { volume: 0.8, pan: -0.2, echo: 0.18 }

pub fn of_herd(paces: F64) -> Placing {
  // A player has to hear the call to match it, however far off the herd is.
  claim if 0.0 <= paces <= herd.farthest_paces { 0.4 <= result.volume <= nearby.volume }

  far = paces / herd.farthest_paces
  Placing { volume: 0.8 - 0.35 * far, pan: 0.2 + 0.4 * far, echo: 0.18 + 0.2 * far }
}

// After a honk with fewer faults, the herd's answer is louder and has less echo.
pub proof fn fewer_faults_sound_closer(call: Voice, before: Voice, after: Voice) {
  require herd.faults(call, after) < herd.faults(call, before)
  require max(call.length, max(before.length, after.length)) <= longest_proved

  spec near = of_herd(herd.paces_away(call, after))
  spec far = of_herd(herd.paces_away(call, before))
  claim near.volume > far.volume and near.echo < far.echo
}
