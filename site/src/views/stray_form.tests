import random
import test_tabs { BrowserTab, css, open_tab, role }
import ../player { drag, go_to, open_dinosaur, show_step, solve, tap }
import ../screen { cells, says, stray_on_show, tubes, unheard }

with test_tabs

const refusal = "Enter a number from 1 to 9999"

fn turn_fossil(tab: BrowserTab) { tab.click(css(".cell:nth-child(1 of .fossil)")) }

fn carve_stray_42(tab: BrowserTab) {
  drag(tab, 0, 0, "nw ne ne e sw sw se e e")
  drag(tab, 1, -3, "nw w se sw w")
  drag(tab, 1, -1, "e e nw")
}

fn win_stray_42(tab: BrowserTab) {
  carve_stray_42(tab)
  tab.click("Honk!")
  expect tab.is_visible("The herd knows you!")
}

test "the field is there just while a stray is on show" {
  tab = open_dinosaur("Cornusaurus")
  expect tab.is_visible(role(:field, "Stray number")) and tab.is_visible(role(:button, "Go"))
  tab.click("Parasaurolophus")
  expect not tab.is_visible("Stray number") and not tab.is_visible("Go")
}

test "Go opens a stray without a question, a reload keeps it, and Next goes on from it" {
  set_time_limit(2m)
  tab = open_dinosaur("Cornusaurus")
  go_to(tab, "42")
  expect not tab.is_visible(role(:dialog)) and tab.is_focused(css(".verdict"))
  expect stray_on_show(tab) == "Stray no. 42: Tubatitan, 10 units, ×2 ×3 ×6"
  tab.reload()
  expect stray_on_show(tab) == "Stray no. 42: Tubatitan, 10 units, ×2 ×3 ×6"
  tab.click("Next dinosaur")
  expect stray_on_show(tab) == "Stray no. 43: Cornufrons, 16 units, ×3 ×8"
}

test "Go asks before it leaves a turned fossil, which a stray of the same name doesn't get" {
  set_time_limit(2m)
  tab = open_dinosaur("Cornusaurus")
  go_to(tab, "42")
  untouched_42 = cells(tab)
  tab.type("Stray number", " 007 ")
  tab.press("enter")
  expect stray_on_show(tab) == "Stray no. 7: Tubatitan, 14 units, ×3 ×7"
  untouched = cells(tab)
  turn_fossil(tab)
  turned = cells(tab)
  go_to(tab, "42")
  expect tab.has_text(role(:dialog), "Leave Tubatitan behind?")
  tab.click("Keep trying")
  expect stray_on_show(tab).starts_with("Stray no. 7:")
    and cells(tab) == turned
    and turned != untouched
  tab.click("Undo")
  expect cells(tab) == untouched

  tab.click("Redo")
  go_to(tab, "42")
  tab.click("Leave it")
  expect stray_on_show(tab).starts_with("Stray no. 42:") and cells(tab) == untouched_42
  expect tab.is_disabled("Undo") and tab.is_disabled("Redo") and tab.is_focused(css(".verdict"))
}

test "going to the stray that's on show changes nothing, and asks nothing" {
  set_time_limit(2m)
  tab = open_dinosaur("Cornusaurus")
  untouched = cells(tab)
  turn_fossil(tab)
  show_step(tab)
  (turned, hint) = (cells(tab), says(tab))
  go_to(tab, "1")
  expect not tab.is_visible(role(:dialog)) and cells(tab) == turned and says(tab) == hint
  tab.click("Undo")
  expect cells(tab) == untouched and turned != untouched
}

test "anything but a number from 1 to 9999 is refused aloud, and nothing else changes" {
  set_time_limit(2m)
  tab = open_dinosaur("Cornusaurus")
  turn_fossil(tab)
  (before, saved) = (cells(tab), tab.stored(:unsent, "progress"))
  for typed in ["", "0", "10000", "-3", "2.5", "1e2", "4 2", "him"] {
    go_to(tab, typed)
    expect tab.texts(css(".stray-form [role=alert]")) == [refusal]
    expect tab.attribute(role(:field, "Stray number"), "aria-invalid") == "true"
    expect stray_on_show(tab).starts_with("Stray no. 1:") and not tab.is_visible(role(:dialog))
    expect tab.stored(:unsent, "progress") == saved and tab.is_enabled("Undo")
    go_to(tab, "1")
    expect not tab.is_visible(refusal)
  }

  expect cells(tab) == before
}

test "typing in the field sets off no shortcut" {
  set_time_limit(2m)
  tab = open_dinosaur("Cornusaurus")
  turn_fossil(tab)
  turn_fossil(tab)
  tab.click("Undo")
  before = cells(tab)
  for key in ["h", "i", "m", "t", "l"] { tab.press_in("Stray number", key) }
  expect tab.value("Stray number") == "himtl"
  for key in ["ctrl+z", "ctrl+shift+z"] {
    tab.press(key)
    expect cells(tab) == before
  }

  expect says(tab) == unheard and tab.attribute("Mute", "aria-pressed") == "false"
  expect tab.attribute("Carve", "aria-pressed") == "true"
}

test "Next goes on past 9999, and Go comes back down" {
  set_time_limit(2m)
  tab = open_dinosaur("Cornusaurus")
  go_to(tab, "9999")
  expect stray_on_show(tab) == "Stray no. 9999: Trombarhinus, 16 units, ×3 ×8"
  tab.click("Next dinosaur")
  expect stray_on_show(tab).starts_with("Stray no. 10000: Klaxolophus,")
  go_to(tab, "2")
  expect stray_on_show(tab) == "Stray no. 2: Bombotitan, 10 units, ×2 ×6"
}

test "Go and Next give the same stray" {
  set_time_limit(2m)
  (by_next, by_go) = (open_dinosaur("Cornusaurus"), open_tab("/", browser: "another"))
  by_go.click("Cornusaurus")
  go_to(by_go, "40")
  for number in 2..=4 {
    by_next.click("Next dinosaur")
    go_to(by_go, "{number}")
    expect stray_on_show(by_go) == stray_on_show(by_next) and cells(by_go) == cells(by_next)
  }
}

test "a stray that's opened again has lost its tubes and its win, and the dinosaurs keep theirs" {
  set_time_limit(2m)
  tab = open_tab("/")
  solve(tab, "Hatchling")
  tab.click("Honk!")
  tab.click("Velafrons")
  drag(tab, 0, 0, "e e e")
  tab.click("Cornusaurus")
  go_to(tab, "42")
  untouched = cells(tab)
  win_stray_42(tab)
  go_to(tab, "7")
  expect stray_on_show(tab).starts_with("Stray no. 7:") and not tab.is_visible(role(:dialog))
  go_to(tab, "42")
  expect cells(tab) == untouched and says(tab) == unheard and tab.count(css(".won")) == 1
  tab.click("Hatchling (reunited)")
  expect tubes(tab, "passage") == 5
  tab.click("Velafrons")
  expect tubes(tab, "passage") == 4
}

test "going away and back doesn't erase a stray's help, or pass it to one of the same name" {
  set_time_limit(2m)
  (helped, mark) = each(("42", "Tubatitan (reunited with help)"), ("7", "Tubatitan (reunited)"))
  tab = open_dinosaur("Cornusaurus")
  go_to(tab, helped)
  show_step(tab)
  go_to(tab, "41")
  tab.reload()
  go_to(tab, "42")
  win_stray_42(tab)
  expect tab.is_visible(role(:tab, mark))
}

test "another tab follows Go, and drops its Undo and its hint even for a stray of the same name" {
  set_time_limit(2m)
  (typed, shown) = each(
    ("20", "Stray no. 20: Kazoolophus, 14 units, ×2 ×5 ×7"),
    ("36", "Stray no. 36: Cornusaurus,"),
  )

  (first, second) = (open_dinosaur("Cornusaurus"), open_tab("/"))
  turn_fossil(second)
  second.click("Undo")
  show_step(second)
  go_to(first, typed)
  expect stray_on_show(first).starts_with(shown) and stray_on_show(second) == stray_on_show(first)
  expect says(second) == unheard and second.is_disabled("Redo") and cells(second) == cells(first)
}

test "a stray that another tab leaves and opens again hasn't heard this tab's honk" {
  set_time_limit(2m)
  (first, second) = (open_dinosaur("Cornusaurus"), open_tab("/"))
  go_to(first, "42")
  if each(true, false) { win_stray_42(first) } else { first.click("Honk!") }
  go_to(second, "7")
  if second.is_visible("Leave it") { second.click("Leave it") }
  go_to(second, "42")
  expect stray_on_show(first).starts_with("Stray no. 42:") and says(first) == unheard
}

test "a tab that slept while another left its stray and came back doesn't show the lost win" {
  set_time_limit(2m)
  tab = open_dinosaur("Cornusaurus")
  go_to(tab, "42")
  win_stray_42(tab)
  tab.store(:unsent, "progress", `{"last_open":8,"stray_number":42}`)
  expect says(tab) == unheard and tab.count(css(".won")) == 0
}

test "a winning honk counts though another tab has only just saved something else" {
  set_time_limit(2m)
  tab = open_dinosaur("Cornusaurus")
  go_to(tab, "42")
  carve_stray_42(tab)
  saved = tab.stored(:unsent, "progress") else panic("the tubes are saved")
  tab.store(:unsent, "progress", saved.replace(`"last_open":8`, `"last_open":0`), is_heard: false)
  tab.click("Honk!")
  expect tab.is_visible("The herd knows you!")
  open_tab("/").click("Velafrons")
  expect tab.is_visible("The herd knows you!")
}

test "a tab that hasn't yet heard of a Go doesn't put its tubes on a stray of the same name" {
  set_time_limit(2m)
  tab = open_dinosaur("Cornusaurus")
  go_to(tab, "42")
  untouched = cells(tab)
  go_to(tab, "7")
  tab.store(:unsent, "progress", `{"last_open":8,"stray_number":42}`, is_heard: false)
  turn_fossil(tab)
  expect stray_on_show(tab).starts_with("Stray no. 42:") and cells(tab) == untouched
  expect tab.is_disabled("Undo")
}

test "agreeing to leave one stray for a number doesn't throw away one that another tab has begun" {
  set_time_limit(2m)
  (first, second) = (open_dinosaur("Cornusaurus"), open_tab("/"))
  turn_fossil(first)
  go_to(first, "42")
  go_to(second, "36")
  second.click("Leave it")
  turn_fossil(second)
  turned = cells(second)
  first.click("Leave it")
  expect stray_on_show(first).starts_with("Stray no. 36:") and cells(first) == turned
}

fn carve_one_tube(tab: BrowserTab) { drag(tab, 0, 0, "e") }

test "Go and Next ask about tubes that were carved after a win, until Undo takes them back" {
  set_time_limit(2m)
  tab = open_dinosaur("Cornusaurus")
  go_to(tab, "42")
  win_stray_42(tab)
  tab.click("Start over")
  carve_one_tube(tab)
  carved = cells(tab)
  go_to(tab, "7")
  tab.click("Keep trying")
  tab.click("Next dinosaur")
  tab.click("Keep trying")
  expect stray_on_show(tab).starts_with("Stray no. 42:") and cells(tab) == carved
  expect tab.is_visible(role(:tab, "Tubatitan (reunited)"))

  tab.click("Undo")
  tab.click("Undo")
  go_to(tab, "7")
  expect stray_on_show(tab).starts_with("Stray no. 7:") and not tab.is_visible(role(:dialog))
}

test "Next asks about tubes that another tab carved after this one's win" {
  set_time_limit(2m)
  (first, second) = (open_dinosaur("Cornusaurus"), open_tab("/"))
  go_to(first, "42")
  win_stray_42(first)
  second.click("Start over")
  carve_one_tube(second)
  first.click("Next dinosaur")
  expect first.has_text(role(:dialog), "Leave Tubatitan behind?")
}

test "Next asks about another tab's tubes even if this tab hasn't yet heard of them" {
  set_time_limit(2m)
  tab = open_dinosaur("Cornusaurus")
  go_to(tab, "42")
  carve_one_tube(tab)
  (carved, saved) = (cells(tab), tab.stored(:unsent, "progress"))
  tab.click("Start over")
  if each(true, false) { win_stray_42(tab) }
  tab.store(:unsent, "progress", saved, is_heard: false)
  tab.click("Next dinosaur")
  tab.click("Keep trying")
  expect stray_on_show(tab).starts_with("Stray no. 42:") and cells(tab) == carved
}

test "Next asks about tubes that couldn't be saved" {
  set_time_limit(2m)
  tab = open_dinosaur("Cornusaurus")
  go_to(tab, "42")
  tab.set_storage_full(true)
  carve_one_tube(tab)
  carved = cells(tab)
  tab.click("Next dinosaur")
  tab.click("Keep trying")
  expect cells(tab) == carved
}

test "a straight that's turned half way round after a win is as it was, so Next doesn't ask" {
  set_time_limit(2m)
  tab = open_dinosaur("Cornusaurus")
  go_to(tab, "42")
  win_stray_42(tab)
  tap(tab, 4, 0, times: 3)
  tab.click("Next dinosaur")
  expect stray_on_show(tab).starts_with("Stray no. 43:")
}

type Move = turn | turn_half_way | start_over | undo | honk | other_tab | unheard_save | reload

// The seeds are fixed, since each run takes several seconds in a browser.
test "after any play, Go and Next ask just when there are tubes to lose" {
  set_time_limit(5m)
  var chance = random.new(each(0..3))
  (tab, other) = (open_dinosaur("Cornusaurus"), open_tab("/"))
  go_to(tab, "42")
  untouched = cells(tab)
  carve_one_tube(tab)
  (elsewhere, save_from_elsewhere) = (cells(tab), tab.stored(:unsent, "progress"))
  tab.click("Undo")
  win_stray_42(tab)
  won = cells(tab)

  var moves = copy Move.all, accepted: List<Text>? = won
  chance.shuffle(edit moves)
  for move in moves {
    match move {
      :turn => turn_fossil(tab)
      :turn_half_way => tap(tab, 4, 0, times: 3)
      :start_over => tab.click("Start over")
      :undo => tab.press_in(css(".verdict"), "ctrl+z")
      :honk => tab.click("Honk!")
      :other_tab => turn_fossil(other)
      :unheard_save => tab.store(:unsent, "progress", save_from_elsewhere, is_heard: false)
      :reload => tab.reload()
    }

    crest = if move == :unheard_save { elsewhere } else { cells(tab) }
    if move is :honk | :reload | :unheard_save { accepted = none }
    if move == :honk and tab.is_visible("The herd knows you!") { accepted = crest }

    if chance.below(2) == 0 { go_to(tab, "7") } else { tab.click("Next dinosaur") }
    must_ask = crest != untouched and accepted != crest
    expect tab.is_visible(role(:dialog)) == must_ask
    if must_ask {
      tab.click("Keep trying")
      expect cells(tab) == crest
    } else {
      expect not stray_on_show(tab).starts_with("Stray no. 42:")
      go_to(tab, "42")
      win_stray_42(tab)
      accepted = won
    }
  }
}

test "the guide explains the field" {
  tab = open_tab("/")
  tab.click("How to play")
  expect tab.has_text(role(:dialog), "Type a Stray number from 1 to 9999 and press Go")
}
