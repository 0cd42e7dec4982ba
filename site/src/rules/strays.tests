import ./herd

test "a stray isn't matched as it comes, but is by its answer" {
  set_time_limit(2m)
  var calls = Set<(Int, List<Int>)>()
  for number in 0..150 {
    Stray { level: stray, answer } = invent(u32(number))
    expect voice.of(airway.trace(Layout(stray.crest))) != stray.call
    expect voice.of(airway.trace(carve(stray.crest, answer))) is some(honk)
      and herd.accepts(stray.call, honk)
    calls.add((stray.call.length, stray.call.muffled.keys()))
  }

  expect calls.size > 40
}

test "a stray is the same each time that it's met" {
  number: u32 = each(1, 4_294_967_295)
  expect level(number) == level(number) and level(number) != level(number - 1)
}
