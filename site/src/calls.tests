import test_tabs { BrowserTab, css, open_tab, wait }
import ./player { drag, open_dinosaur, solve, tap }
import ./sound/ear { multiples_heard }

with test_tabs, Speaker = SilentSpeaker {}

type SilentSpeaker {}

SilentSpeaker is Speaker {
  fn play(self, _samples: [F32], _placing: Placing) {}
}

fn last_sound() -> List<F32> { Speaker.play.calls[Speaker.play.calls.size - 1].args.samples }

fn last_placing() -> Placing { Speaker.play.calls[Speaker.play.calls.size - 1].args.placing }

// Honks, and gives the herd's answer's volume, which has to be the same when it's asked to repeat.
fn answer_volume(tab: BrowserTab) -> F64 {
  tab.click("Honk!")
  wait(2s)
  answer = last_placing()
  tab.click("Hear the herd")
  expect last_placing() == answer
  answer.volume.round_to(3)
}

test "the honk is the crest's, and the answer is the herd's" {
  set_time_limit(3m)
  tab = open_dinosaur("Hypacrosaurus")
  drag(tab, 0, 0, "e e e")
  drag(tab, 2, 0, "ne")
  tab.click("Honk!")
  expect multiples_heard(last_sound(), 420.0) == [1, 2, 3, 5, 6, 7, 8]
  wait(2s)
  expect multiples_heard(last_sound(), 280.0) == [1, 2, 4, 5, 6, 7, 8]
  tab.click("Hear the herd")
  expect multiples_heard(last_sound(), 280.0) == [1, 2, 4, 5, 6, 7, 8]
}

test "the deepest herd, and the honk that matches it, have its pitch and overtones" {
  set_time_limit(3m)
  tab = open_dinosaur("Parasaurolophus")
  call = last_sound()
  expect multiples_heard(call, 84.0) == [1, 2, 3, 4, 6, 8]
  solve(tab, "Parasaurolophus")
  expect multiples_heard(last_sound(), 84.0) == [1, 2, 3, 4, 6, 8]
  tab.click("Honk!")
  expect last_sound() == call
}

test "either right route sounds just like the herd, with or without a loose piece" {
  set_time_limit(3m)
  tab = open_tab("/")
  solve(tab, "Hypacrosaurus", answer: each(0, 1))
  tab.click("Hear the herd")
  call = last_sound()
  tab.click("Honk!")
  expect last_sound() == call
  tab.click("Dead end")
  tap(tab, -1, -1)
  tab.click("Honk!")
  expect last_sound() == call
}

test "an old herd doesn't answer after the player has moved on" {
  tab = open_tab("/")
  tab.click("Honk!")
  tab.click("Velafrons")
  wait(5s)
  expect Speaker.play.calls.size == 2 and multiples_heard(last_sound(), 210.0).size == 8
}

test "nothing plays before a press, or while the sound is off" {
  tab = open_tab("/")
  wait(5s)
  expect Speaker.play.calls.is_empty()
  tab.click("Mute")
  tab.click("Honk!")
  wait(5s)
  expect last_sound() == [0.0]
  tab.click("Mute")
  tab.click("Hear the herd")
  expect multiples_heard(last_sound(), 336.0).size == 8
}

test "a change toots only if it changes the voice" {
  tab = open_dinosaur("Velafrons")
  drag(tab, 0, 0, "e e e")
  expect Speaker.play.calls.size == 2 and multiples_heard(last_sound(), 420.0).size == 8
  drag(tab, 4, -2, "e")
  expect Speaker.play.calls.size == 2
}

test "the herd answers from where the honk has left it, and louder as it comes closer" {
  set_time_limit(3m)
  tab = open_dinosaur("Hypacrosaurus")
  expect last_placing().volume.round_to(3) == 0.45
  expect answer_volume(tab) == 0.45
  drag(tab, 0, 0, "e e e")
  expect answer_volume(tab) == 0.625
  drag(tab, 0, 0, "ne se ne se")
  expect answer_volume(tab) == 0.683
  drag(tab, 1, -1, "ne e")
  expect answer_volume(tab) == 0.8
  tab.click("Start over")
  expect answer_volume(tab) == 0.45
}

test "a stray's herd doesn't answer after another tab has called up the next" {
  first = open_dinosaur("Cornusaurus")
  old_call = last_sound()
  second = open_tab("/")
  first.click("Honk!")
  second.click("Next dinosaur")
  wait(5s)
  expect last_sound() != old_call
}

test "however the herd changes after a honk, only the one on show is heard from then on" {
  set_time_limit(2m)
  tab = open_dinosaur("Cornusaurus")
  other = open_tab("/")
  other.click("Mute")
  tab.click("Honk!")
  since = Speaker.play.calls.size
  (chooser, control) = each((tab, "Velafrons"), (tab, "Next dinosaur"), (other, "Next dinosaur"))
  chooser.click(control)
  wait(5s)
  expect tab.count(css(".wave, .blowing")) == 0
  tab.click("Hear the herd")
  for call in Speaker.play.calls[since..] { expect call.args.samples == last_sound() }
}
