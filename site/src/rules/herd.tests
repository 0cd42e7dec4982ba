const call = Voice { length: 12, muffled: Set.of([4, 6]) }

test "the herd wants the pitch, and the same overtones muffled, and no others" {
  expect accepts(call, Voice { length: 12, muffled: Set.of([6, 4]) })
  expect not accepts(call, Voice { ..call, length: each(11, 13, 24) })
  expect not accepts(call, Voice { length: 12, muffled: Set.of([4]) })
  expect not accepts(call, Voice { length: 12, muffled: Set.of([4, 6, 8]) })
}

test "it says which overtones are wrong, and which way" {
  honk = Voice { length: 12, muffled: Set.of([2, 6]) }
  expect too_loud(call, honk) == [4] and too_quiet(call, honk) == [2]
  expect paces_away(call, honk) == 50.0
}

test "any honk beats silence, and each step toward the call brings the herd closer" {
  var before = paces_away(call, none)
  for length in reverse 12..=200 {
    paces = paces_away(call, Voice { ..call, length })
    expect paces < before
    before = paces
  }

  expect before == 0.0
}

test "the figure that's shown falls with each fault, from more than any crest can have" {
  var before = 100.0
  for count in reverse 0..=50 {
    shown = figure(paces_away(call, Voice { ..call, length: call.length + count })).to_float()
      else panic("a figure is a number")
    expect shown < before
    before = shown
  }
}

test figure {
  100.0 => "100"
  82.61 => "82.6"
  80.0  => "80"
  42.86 => "43"
}
