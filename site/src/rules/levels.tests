import ./airway
import ./answers
import ./herd
import ./layout { Layout }
import ./play { solved }

test "every crest starts out blocked, and each of its known answers is accepted" {
  level = all[each(0..8)]
  expect voice.of(airway.trace(Layout(level.crest))) is none
  for answer in 0..answers.to(level.name).size {
    layout = solved(level, answer: answer)
    honk = voice.of(airway.trace(layout)) else panic("{level.name} is still blocked")
    expect honk == level.call and herd.accepts(level.call, honk)
  }
}

expect all.size == 8

// The tests of pitch and of the distance that's shown go up to passages of this length.
expect all.all(level => level.crest.hollow.size <= 40)
