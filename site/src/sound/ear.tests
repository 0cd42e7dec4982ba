// Measures a sound, without knowing how it was made.
import math { tau }

// The amplitude at one frequency, over the middle third of a sound of 24,000 samples a second.
pub fn level_at(samples: [F32], hertz: F64) -> F64 {
  middle = samples[samples.size / 3..samples.size * 2 / 3]
  var along = 0.0, across = 0.0
  for index, sample in middle {
    tapered = F64(sample) * (1.0 - (tau * F64(index) / F64(middle.size)).cos())
    angle = tau * hertz * F64(index) / 24_000.0
    along += tapered * angle.cos()
    across += tapered * angle.sin()
  }

  2.0 * (along * along + across * across).sqrt() / F64(middle.size)
}

// Which of the first ten multiples of a pitch can be heard.
pub fn multiples_heard(samples: [F32], hertz: F64) -> List<Int> {
  List
    .filled_by(10, index => index + 1)
    .filter(multiple => level_at(samples, hertz * F64(multiple)) > 0.02)
}

// The pitch of a sound's middle third, from the shortest wait after which its wave repeats.
pub fn pitch_of(samples: [F32]) -> F64 {
  middle = samples[samples.size / 3..samples.size * 2 / 3]

  // A wave has to fall out of step with itself before it can come back into step.
  var period = 1
  while mismatch(middle, period) < 1.0 { period += 1 }
  while mismatch(middle, period) > 0.1 { period += 1 }
  while mismatch(middle, period + 1) < mismatch(middle, period) { period += 1 }

  // The true period falls between samples, at the bottom of a parabola through the nearest three.
  (early, nearest, late) =
    (mismatch(middle, period - 1), mismatch(middle, period), mismatch(middle, period + 1))
  24_000.0 / (F64(period) + (early - late) / (2.0 * (early - 2.0 * nearest + late)))
}

// How unlike a sound is to itself after a delay, from 0 for the same to 2 for upside down.
fn mismatch(samples: [F32], delay: Int) -> F64 {
  var difference = 0.0, total = 0.0
  for index in 0..1200 {
    (now, later) = (F64(samples[index]), F64(samples[index + delay]))
    difference += (now - later) * (now - later)
    total += now * now + later * later
  }

  difference / total
}
