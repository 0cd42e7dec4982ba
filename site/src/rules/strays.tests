import ./herd

test "a stray isn't matched as it comes, but is by its answer" {
  set_time_limit(2m)
  var calls = Set<(Int, List<Int>)>()
  for number in 0..150 {
    Stray { level: stray, answer } = invent(u32(number))
    expect voice.of(airway.trace(Layout(stray.crest))) != stray.call
    expect voice.of(airway.trace(carve(stray.crest, answer))) is some(honk)
      and herd.accepts(stray.call, honk)
    calls.add((stray.call.length, stray.call.muffled.keys()))
  }

  expect calls.size > 40
}

test "a stray is the same each time that it's met" {
  number: u32 = each(1, 4_294_967_295)
  expect level(number) == level(number) and level(number) != level(number - 1)
}

// The numbers that make a stray the puzzle that it is.
fn traits(stray: Level) -> List<Int> {
  cells = stray.crest.hollow.keys().sorted_by(cell => (cell.x, cell.y)).flat_map(cell => {
    [cell.x, cell.y, stray.crest.fossils.get(cell).map(fossil => Int(fossil.shape)) else -1]
  })

  cells + [stray.call.length] + stray.call.muffled.keys().sorted()
}

// A save has only a stray's number. So a change to the search, or to shaping.stet,
// would put a player's tubes and win on another puzzle.
test "the strays are the same as those that players have saved" {
  set_time_limit(2m)
  var checksum = 0
  for number in 0..150 {
    for part in traits(level(u32(number))) {
      checksum = (checksum * 131 + part).floor_mod(1_000_000_007)
    }
  }

  expect checksum == 294_328_364
}
