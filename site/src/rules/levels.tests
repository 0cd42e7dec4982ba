import ./airway
import ./answers
import ./herd
import ./layout { Layout }
import ./sketch { dragged }

test "every crest starts out blocked, and each of its known answers is accepted" {
  level = all[each(0..8)]
  expect voice.of(airway.trace(Layout(level.crest))) is none
  for answer in answers.to(level.name) {
    var layout = Layout(level.crest)
    for drag in answer { layout = dragged(layout, drag.from, drag.moves) }
    honk = voice.of(airway.trace(layout)) else panic("{level.name} is still blocked")
    expect honk == level.call and herd.accepts(level.call, honk)
  }
}

expect all.size == 8

// The tests of pitch and of the distance that's shown go up to passages of this length.
expect all.all(level => level.crest.hollow.size <= 40)
