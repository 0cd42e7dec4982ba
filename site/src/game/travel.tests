// Leaving a stray by Go or Next: what opens, what is lost, and when the player is asked first.
import random
import test_tabs { css, open_tab, role }
import ../player {
  ask_for_step, begin_stray_1, begin_stray_42, drag, go_to, open_dinosaur, solve, tap, turn_fossil,
  win_stray_42,
}
import ../screen { cells, says, stray_on_show, tubes, unheard }

with test_tabs

test "a stray stays until the next is asked for, which starts afresh" {
  tab = open_dinosaur("Cornusaurus")
  tab.click(css("#cell_0_0"))
  tapped = tab.name_of(css("#cell_0_0"))
  tab.reload()
  expect tab.name_of(css("#cell_0_0")) == tapped
  tab.click("Honk!")
  tab.click("Next dinosaur")
  tab.click("Leave it")
  expect tab.texts(css(".story h2")) == ["Bombotitan"] and tab.count(css(".cell .trunk")) == 6
  expect tab.has_text(css(".verdict"), "Honk to call it closer.")
  expect tab.stored(:unsent, "progress")
    == `{"last_open":8,"stray_number":2,"work":{},"shown_strays":[]}`
}

test "Go opens a stray without a question, a reload keeps it, and Next goes on from it" {
  set_time_limit(2m)
  tab = open_dinosaur("Cornusaurus")
  go_to(tab, "42")
  expect not tab.is_visible(role(:dialog)) and tab.is_focused(css(".verdict"))
  expect stray_on_show(tab) == "Stray no. 42: Tubatitan, 10 units, ×2 ×3 ×6"
  tab.reload()
  expect stray_on_show(tab) == "Stray no. 42: Tubatitan, 10 units, ×2 ×3 ×6"
  tab.click("Next dinosaur")
  expect stray_on_show(tab) == "Stray no. 43: Cornufrons, 16 units, ×3 ×8"
}

test "going to the stray that's on show changes nothing, and asks nothing" {
  set_time_limit(2m)
  tab = open_dinosaur("Cornusaurus")
  untouched = cells(tab)
  turn_fossil(tab)
  ask_for_step(tab)
  (turned, hint) = (cells(tab), says(tab))
  go_to(tab, "1")
  expect not tab.is_visible(role(:dialog)) and cells(tab) == turned and says(tab) == hint
  tab.click("Undo")
  expect cells(tab) == untouched and turned != untouched
}

test "Next goes on past 9999, and Go comes back down" {
  set_time_limit(2m)
  tab = open_dinosaur("Cornusaurus")
  go_to(tab, "9999")
  expect stray_on_show(tab) == "Stray no. 9999: Trombarhinus, 16 units, ×3 ×8"
  tab.click("Next dinosaur")
  expect stray_on_show(tab).starts_with("Stray no. 10000: Klaxolophus,")
  go_to(tab, "2")
  expect stray_on_show(tab) == "Stray no. 2: Bombotitan, 10 units, ×2 ×6"
}

test "Go and Next give the same stray" {
  set_time_limit(2m)
  (by_next, by_go) = (open_dinosaur("Cornusaurus"), open_tab("/", browser: "another"))
  by_go.click("Cornusaurus")
  go_to(by_go, "40")
  for number in 2..=4 {
    by_next.click("Next dinosaur")
    go_to(by_go, "{number}")
    expect stray_on_show(by_go) == stray_on_show(by_next) and cells(by_go) == cells(by_next)
  }
}

test "a stray that's opened again has lost its tubes and its win, and the dinosaurs keep theirs" {
  set_time_limit(2m)
  tab = open_tab("/")
  solve(tab, "Hatchling")
  tab.click("Honk!")
  tab.click("Velafrons")
  drag(tab, 0, 0, "e e e")
  tab.click("Cornusaurus")
  go_to(tab, "42")
  untouched = cells(tab)
  win_stray_42(tab)
  go_to(tab, "7")
  expect stray_on_show(tab).starts_with("Stray no. 7:") and not tab.is_visible(role(:dialog))
  go_to(tab, "42")
  expect cells(tab) == untouched and says(tab) == unheard and tab.count(css(".won")) == 1
  tab.click("Hatchling (reunited)")
  expect tubes(tab, "passage") == 5
  tab.click("Velafrons")
  expect tubes(tab, "passage") == 4
}

test "going away and back doesn't erase a stray's help, or pass it to one of the same name" {
  set_time_limit(2m)
  (helped, mark) = each(("42", "Tubatitan (reunited with help)"), ("7", "Tubatitan (reunited)"))
  tab = open_dinosaur("Cornusaurus")
  go_to(tab, helped)
  ask_for_step(tab)
  go_to(tab, "41")
  tab.reload()
  go_to(tab, "42")
  win_stray_42(tab)
  expect tab.is_visible(role(:tab, mark))
}

test "the next stray has no hint and no help, whichever tab calls it up" {
  set_time_limit(2m)
  tab = open_dinosaur("Cornusaurus")
  ask_for_step(tab)
  (if each(true, false) { tab } else { open_tab("/") }).click("Next dinosaur")
  expect says(tab) == unheard and tab.count(css(".step")) == 0
  drag(tab, 0, 0, "nw nw e e sw se ne se e")
  drag(tab, 0, -2, "ne e se se e")
  tab.click("Honk!")
  expect tab.is_visible(role(:tab, "Bombotitan (reunited)"))
}

test "Next asks nothing if the stray is untouched, or its herd has just come" {
  set_time_limit(2m)
  tab = open_tab("/")
  tab.store(:unsent, "progress", `{"last_open":8,"stray_number":12}`)
  tab.reload()
  tab.click("Next dinosaur")
  drag(tab, 0, 0, "nw nw e se ne se ne se se")
  drag(tab, 2, -2, "ne nw e se se se")
  drag(tab, -2, -2, "w ne ne")
  tab.click("Honk!")
  expect tab.is_visible("The herd knows you!")
  tab.click("Next dinosaur")
  expect tab.texts(css(".story h2")) == ["Tubarhinus"] and tab.count(css(".won")) == 0
}

test "Go asks before it leaves a turned fossil, which a stray of the same name doesn't get" {
  set_time_limit(2m)
  tab = open_dinosaur("Cornusaurus")
  go_to(tab, "42")
  untouched_42 = cells(tab)
  tab.type("Stray number", " 007 ")
  tab.press("enter")
  expect stray_on_show(tab) == "Stray no. 7: Tubatitan, 14 units, ×3 ×7"
  untouched = cells(tab)
  turn_fossil(tab)
  turned = cells(tab)
  go_to(tab, "42")
  expect tab.has_text(role(:dialog), "Leave Tubatitan behind?")
  tab.click("Keep trying")
  expect stray_on_show(tab).starts_with("Stray no. 7:")
    and cells(tab) == turned
    and turned != untouched
  tab.click("Undo")
  expect cells(tab) == untouched

  tab.click("Redo")
  go_to(tab, "42")
  tab.click("Leave it")
  expect stray_on_show(tab).starts_with("Stray no. 42:") and cells(tab) == untouched_42
  expect tab.is_disabled("Undo") and tab.is_disabled("Redo") and tab.is_focused(css(".verdict"))
}

test "Go and Next ask about tubes that were carved after a win, until Undo takes them back" {
  set_time_limit(2m)
  tab = open_dinosaur("Cornusaurus")
  go_to(tab, "42")
  win_stray_42(tab)
  tab.click("Start over")
  begin_stray_42(tab)
  carved = cells(tab)
  go_to(tab, "7")
  tab.click("Keep trying")
  tab.click("Next dinosaur")
  tab.click("Keep trying")
  expect stray_on_show(tab).starts_with("Stray no. 42:") and cells(tab) == carved
  expect tab.is_visible(role(:tab, "Tubatitan (reunited)"))

  tab.click("Undo")
  tab.click("Undo")
  go_to(tab, "7")
  expect stray_on_show(tab).starts_with("Stray no. 7:") and not tab.is_visible(role(:dialog))
}

test "Next asks about tubes that couldn't be saved" {
  set_time_limit(2m)
  tab = open_dinosaur("Cornusaurus")
  go_to(tab, "42")
  tab.set_storage_full(true)
  begin_stray_42(tab)
  carved = cells(tab)
  tab.click("Next dinosaur")
  tab.click("Keep trying")
  expect cells(tab) == carved
}

test "a straight that's turned half way round after a win is as it was, so Next doesn't ask" {
  set_time_limit(2m)
  tab = open_dinosaur("Cornusaurus")
  go_to(tab, "42")
  win_stray_42(tab)
  tap(tab, 4, 0, times: 3)
  tab.click("Next dinosaur")
  expect stray_on_show(tab).starts_with("Stray no. 43:")
}

test "a double click on the last dinosaur's Next doesn't throw away the stray's tubes" {
  set_time_limit(2m)
  tab = open_dinosaur("Cornusaurus")
  begin_stray_1(tab)
  solve(tab, "Parasaurolophus")
  tab.click("Honk!")
  tab.double_click("Next dinosaur")
  expect tab.texts(css(".story h2")) == ["Cornusaurus"] and tab.count(css(".cell .trunk")) == 10
}

test "no button loses a stray's tubes without a question or an Undo" {
  set_time_limit(3m)
  tab = open_dinosaur("Cornusaurus")
  begin_stray_1(tab)
  pieces = css(".cell .trunk")
  groups = [".history", ".tools", ".calls", "header", ".levels", ".verdict", ".story form"]

  // The one that's left over is the phone's copy of Go, which is hidden here.
  expect groups.sum(group => tab.count(css("{group} > button"))) == tab.count(css("button")) - 1
  for group in groups {
    for place in 1..=tab.count(css("{group} > button")) {
      button = css("{group} > button:nth-of-type({place})")
      if group == ".story form" { tab.type("Stray number", "42") }
      if tab.is_enabled(button) { tab.click(button) }
      tab.press("escape")
      if group == ".levels" { tab.click("Cornusaurus") }
      for way_back in ["Redo", "Undo"] {
        if tab.count(pieces) != 10 and tab.is_enabled(way_back) { tab.click(way_back) }
      }

      expect tab.texts(css(".story h2")) == ["Cornusaurus"] and tab.count(pieces) == 10
    }
  }
}

type Move = turn | turn_half_way | start_over | undo | honk | other_tab | unheard_save | reload

// The seeds are fixed, since each run takes several seconds in a browser.
test "after any play, Go and Next ask just when there are tubes to lose" {
  set_time_limit(5m)
  var chance = random.new(each(0..3))
  (tab, other) = (open_dinosaur("Cornusaurus"), open_tab("/"))
  go_to(tab, "42")
  untouched = cells(tab)
  begin_stray_42(tab)
  (elsewhere, save_from_elsewhere) = (cells(tab), tab.stored(:unsent, "progress"))
  tab.click("Undo")
  win_stray_42(tab)
  won = cells(tab)

  var moves = copy Move.all, accepted: List<Text>? = won
  chance.shuffle(edit moves)
  for move in moves {
    match move {
      :turn => turn_fossil(tab)
      :turn_half_way => tap(tab, 4, 0, times: 3)
      :start_over => tab.click("Start over")
      :undo => tab.press_in(css(".verdict"), "ctrl+z")
      :honk => tab.click("Honk!")
      :other_tab => turn_fossil(other)
      :unheard_save => tab.store(:unsent, "progress", save_from_elsewhere, is_heard: false)
      :reload => tab.reload()
    }

    crest = if move == :unheard_save { elsewhere } else { cells(tab) }
    if move is :honk | :reload | :unheard_save { accepted = none }
    if move == :honk and tab.is_visible("The herd knows you!") { accepted = crest }

    if chance.below(2) == 0 { go_to(tab, "7") } else { tab.click("Next dinosaur") }
    must_ask = crest != untouched and accepted != crest
    expect tab.is_visible(role(:dialog)) == must_ask
    if must_ask {
      tab.click("Keep trying")
      expect cells(tab) == crest
    } else {
      expect not stray_on_show(tab).starts_with("Stray no. 42:")
      go_to(tab, "42")
      win_stray_42(tab)
      accepted = won
    }
  }
}
