// How the herd judges a honk. It only hears the voice, so it can't tell one route from another.
import ./voice { Voice, longest_proved, overtones }

// Where the herd stands until it has heard a honk.
pub const farthest_paces = 100.0

// The brief's rule, which every verdict is held to: the right pitch, and the right overtones
// muffled.
pub spec fn is_match(call: Voice, honk: Voice) -> Bool {
  honk.length == call.length
    and every overtone in overtones { honk.muffled.has(overtone) == call.muffled.has(overtone) }
}

// A honk with no voice is a puff.
pub fn accepts(call: Voice, honk: Voice?) -> Bool {
  claim result == (honk is some(voice) and is_match(call, voice))

  honk is some(voice) and faults(call, voice) == 0
}

// The overtones that the call muffles and the honk doesn't.
pub fn too_loud(call: Voice, honk: Voice) -> List<Int> {
  overtones.filter(overtone => call.muffled.has(overtone) and not honk.muffled.has(overtone))
}

// The overtones that the honk muffles and the call doesn't.
pub fn too_quiet(call: Voice, honk: Voice) -> List<Int> { too_loud(honk, call) }

// There's one for each unit that the length is out by, and two for each wrong overtone.
pub fn faults(call: Voice, honk: Voice) -> Int {
  wrong = overtones.count(overtone => is_wrong(call, honk, overtone))
  (honk.length - call.length).abs() + 2 * wrong
}

fn is_wrong(call: Voice, honk: Voice, overtone: Int) -> Bool {
  honk.muffled.has(overtone) != call.muffled.has(overtone)
}

// How far off the herd stops after it hears a honk. Each fault that's mended brings it closer, and
// the last few count the most.
pub fn paces_away(call: Voice, honk: Voice?) -> F64 {
  claim if honk is none { result == farthest_paces }

  // Any voice draws the herd in, and only a match brings it all the way.
  claim if honk is some(voice) and max(call.length, voice.length) <= longest_proved {
    0.0 <= result < farthest_paces and (result == 0.0) == is_match(call, voice)
  }

  heard = honk else return farthest_paces
  count = F64(faults(call, heard))
  farthest_paces * count / (count + 4.0)
}

// A distance as the player reads it. Beyond 80 paces a fault is worth less than a pace, so whole
// numbers would hide that the herd has come closer.
pub fn figure(paces: F64) -> Text {
  paces.to_fixed(if 80.0 < paces < farthest_paces { 1 } else { 0 })
}

// Whether `honk` is at least as near the call's pitch as `other`, and has no overtone wrong that
// `other` has right.
spec fn is_no_worse(call: Voice, honk: Voice, other: Voice) -> Bool {
  (honk.length - call.length).abs() <= (other.length - call.length).abs()
    and every overtone in overtones {
      if is_wrong(call, honk, overtone) { is_wrong(call, other, overtone) }
    }
}

// A honk that's better in some way and worse in none has fewer faults.
pub proof fn improving_always_counts(call: Voice, before: Voice, after: Voice) {
  require is_no_worse(call, after, before) and not is_no_worse(call, before, after)

  claim faults(call, after) < faults(call, before)
}

// The herd stands closer after such a honk.
pub proof fn improving_brings_the_herd_closer(call: Voice, before: Voice, after: Voice) {
  require is_no_worse(call, after, before) and not is_no_worse(call, before, after)
  require max(call.length, max(before.length, after.length)) <= longest_proved

  claim paces_away(call, after) < paces_away(call, before)

  improving_always_counts(call, before, after)
  fewer_faults_stand_closer(call, before, after)
}

// That's so of any honk with fewer faults, even if it has traded one for another.
pub proof fn fewer_faults_stand_closer(call: Voice, before: Voice, after: Voice) {
  require faults(call, after) < faults(call, before)
  require max(call.length, max(before.length, after.length)) <= longest_proved

  claim paces_away(call, after) < paces_away(call, before)
}
