// Measures a sound, without knowing how it was made.
import math { tau }

// The amplitude at one frequency, over the middle third of a sound of 24,000 samples a second.
pub fn level_at(samples: [F32], hertz: F64) -> F64 {
  middle = samples[samples.size / 3..samples.size * 2 / 3]
  var along = 0.0, across = 0.0
  for index, sample in middle {
    tapered = F64(sample) * (1.0 - (tau * F64(index) / F64(middle.size)).cos())
    angle = tau * hertz * F64(index) / 24_000.0
    along += tapered * angle.cos()
    across += tapered * angle.sin()
  }

  2.0 * (along * along + across * across).sqrt() / F64(middle.size)
}

// Which of the first ten multiples of a pitch can be heard.
pub fn multiples_heard(samples: [F32], hertz: F64) -> List<Int> {
  List
    .filled_by(10, index => index + 1)
    .filter(multiple => level_at(samples, hertz * F64(multiple)) > 0.02)
}
