import ./ear { level_at, multiples_heard, pitch_of }

test "a honk has its passage's pitch, and every overtone that isn't muffled" {
  expect multiples_heard(honk(Voice { length: 5 }, 1.2), 336.0) == [1, 2, 3, 4, 5, 6, 7, 8]
  deep = honk(Voice { length: 12, muffled: Set.of([4, 6]) }, 1.2)
  expect multiples_heard(deep, 140.0) == [1, 2, 3, 5, 7, 8]
  expect level_at(deep, 140.0) > 0.23 and level_at(deep, each(134.0, 146.0)) < 0.01
}

test "no sound clips, or starts or stops with a click" {
  voice = Voice { length: each(4, 13, 40), muffled: Set.of([each(2, 3, 5), each(4, 8)]) }
  for samples in [honk(voice, 0.3), puff()] {
    expect samples.all(sample => sample.abs() < 1.0) and samples.any(sample => sample.abs() > 0.2)
    expect samples[0].abs() < 0.001 and samples[samples.size - 1].abs() < 0.001
  }
}

test "each longer passage sounds deeper, up to more than any crest can hold" {
  set_time_limit(2m)
  muffled = each(Set<Int>(), Set.of(overtones))
  seconds = each(0.28, 1.2)
  var before = 1000.0
  for length in 4..=40 {
    hertz = pitch_of(honk(Voice { length, muffled }, seconds))
    expect hertz < before and (hertz * F64(length) / 1680.0 - 1.0).abs() < 0.005
    before = hertz
  }
}

test "every choice of muffled overtones can be heard, in the highest honk and in a deep one" {
  set_time_limit(2m)
  length: Int = each(4, 28)
  for bits in 0..128 {
    muffled = overtones.filter(overtone => (bits >> (overtone - 2)) & 1 == 1)
    samples = honk(Voice { length, muffled: Set.of(muffled) }, 1.2)
    expect multiples_heard(samples, 1680.0 / F64(length))
      == [1] + overtones.filter(overtone => not muffled.has(overtone))
  }
}
