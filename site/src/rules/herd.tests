const call = Voice { length: 12, muffled: Set.of([4, 6]) }

test "the herd wants the pitch, and the same overtones muffled, and no others" {
  expect accepts(call, Voice { length: 12, muffled: Set.of([6, 4]) })
  expect not accepts(call, Voice { ..call, length: each(11, 13, 24) })
  expect not accepts(call, Voice { length: 12, muffled: Set.of([4]) })
  expect not accepts(call, Voice { length: 12, muffled: Set.of([4, 6, 8]) })
}

test "it says which overtones are wrong, and which way" {
  honk = Voice { length: 12, muffled: Set.of([2, 6]) }
  expect too_loud(call, honk) == [4] and too_quiet(call, honk) == [2]
  expect paces_away(call, honk) == 50.0
}

test "any honk beats silence, and each step toward the call brings the herd closer" {
  var before = paces_away(call, none)
  for length in reverse 12..=200 {
    paces = paces_away(call, Voice { ..call, length })
    expect paces < before
    before = paces
  }

  expect before == 0.0
}
