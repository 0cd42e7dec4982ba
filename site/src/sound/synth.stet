// Makes the samples of every sound. They depend on nothing but the voice, so a honk never varies.
import math { tau }
import random
import ../rules/voice { Voice, overtones }

pub const sample_rate = 24_000

// A muffled overtone keeps this much of its strength, which is 30 dB down.
const muffled_share = 0.03

// How strong the note at this multiple of the pitch is, where the pitch itself has 1.
pub fn strength(voice: Voice, multiple: Int) -> F64 {
  full = 1.0 / F64(multiple).sqrt()
  if voice.muffled.has(multiple) { full * muffled_share } else { full }
}

pub fn honk(voice: Voice, seconds: F64) -> List<F32> {
  strengths = ([1] + overtones).map(multiple => (F64(multiple), strength(voice, multiple)))
  var samples = List<F32>(), phase = 0.0
  for progress in timeline(seconds) {
    phase += tau * voice.hertz() * scoop(progress) / F64(sample_rate)

    // The overtones start out of step, so that their peaks don't pile up and clip.
    wave = strengths.sum(((multiple, share)) => share * (multiple * (phase + 0.4 * multiple)).sin())
    growl = 1.0 + 0.3 * (1.0 - progress).pow(4.0) * (tau * 27.0 * progress * seconds).sin()
    samples.push(F32(0.24 * wave * growl * swell(progress)))
  }

  samples
}

// The sound of air that has no way out.
pub fn puff() -> List<F32> {
  var noise = random.new(1), rumble = 0.0, samples = List<F32>()
  for progress in timeline(0.45) {
    rumble += (noise.float() - 0.5 - rumble) * 0.25 * (1.1 - progress)
    samples.push(F32(1.4 * rumble * swell(progress)))
  }

  samples
}

// How far through the sound each sample is, from 0 to 1.
fn timeline(seconds: F64) -> List<F64> {
  count = (seconds * F64(sample_rate)).to_int() else panic("a sound has to end")
  List.filled_by(count, index => F64(index) / F64(count))
}

// A honk slides up to its pitch, holds it, and sags as the breath runs out.
fn scoop(progress: F64) -> F64 {
  1.0 - 0.16 * ease(1.0 - progress / 0.14) - 0.07 * ease((progress - 0.78) / 0.22)
}

fn swell(progress: F64) -> F64 { ease(progress / 0.08) * ease((1.0 - progress) / 0.25) }

// Rises smoothly from 0 to 1, and is flat on either side.
fn ease(x: F64) -> F64 {
  t = x.clamp(0.0, 1.0)
  t * t * (3.0 - 2.0 * t)
}
