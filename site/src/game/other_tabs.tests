// What one tab's changes do to another, including one that's late to hear of them.
import test_tabs { css, open_tab, role }
import ../player {
  ask_for_step, begin_drag, begin_stray_1, begin_stray_42, carve_stray_42, drag, go_to,
  open_dinosaur, solve, turn_fossil, win_stray_42,
}
import ../screen { cells, says, stray_on_show, tubes, unheard }

with test_tabs

test "two tabs don't wipe out each other's work, by a drag or by Undo" {
  first = open_dinosaur("Velafrons")
  second = open_tab("/")
  drag(first, 0, 0, "e")
  begin_drag(first, 2, 0, "ne")
  drag(second, 2, 0, "e e")
  first.pointer_up()
  expect tubes(first, "passage") == 4 and tubes(second, "passage") == 4
  expect first.is_disabled("Undo")
}

test "another tab costs this one its drag and its Undo just when it changes this crest" {
  set_time_limit(3m)
  (dinosaur, control, changes_crest) = each(
    ("Cornusaurus", "Honk!", false),
    ("Hatchling", "cell", false),
    ("Hatchling", "Start over", false),
    ("Cornusaurus", "cell", true),
    ("Cornusaurus", "Start over", true),
  )

  first = open_dinosaur("Cornusaurus")
  begin_stray_1(first)
  second = open_tab("/")
  begin_drag(first, 2, -2, "w")
  second.click(dinosaur)
  second.click(if control == "cell" { css("#cell_0_0") } else { control })
  first.pointer_up()
  expect first.count(css("#cell_0_-2 .trunk")) == if changes_crest { 0 } else { 1 }
  expect first.is_disabled("Undo") == changes_crest
}

test "Start over can still be undone after a look at another dinosaur in another tab" {
  set_time_limit(2m)
  first = open_tab("/")
  solve(first, "Velafrons")
  second = open_tab("/")
  first.click("Start over")
  second.click("Hatchling")
  expect first.is_enabled("Undo")
  first.click("Undo")
  expect tubes(first, "passage") == 8
}

test "a winning honk counts though another tab has only just saved something else" {
  set_time_limit(2m)
  tab = open_dinosaur("Cornusaurus")
  go_to(tab, "42")
  carve_stray_42(tab)
  saved = tab.stored(:unsent, "progress") else panic("the tubes are saved")
  tab.store(:unsent, "progress", saved.replace(`"last_open":8`, `"last_open":0`), is_heard: false)
  tab.click("Honk!")
  expect tab.is_visible("The herd knows you!")
  open_tab("/").click("Velafrons")
  expect tab.is_visible("The herd knows you!")
}

test "a stray that another tab calls up hasn't heard the honk that was made at the last one" {
  set_time_limit(2m)
  first = open_dinosaur("Cornusaurus")
  first.click("Honk!")
  second = open_tab("/")
  second.click(css("#cell_0_0"))
  expect first.has_text(css(".verdict"), "That was just a puff.")
  second.click("Next dinosaur")
  second.click("Leave it")
  expect first.texts(css(".story h2")) == ["Bombotitan"]
  expect says(first) == unheard
}

test "another tab follows Go, and drops its Undo and its hint even for a stray of the same name" {
  set_time_limit(2m)
  (typed, shown) = each(
    ("20", "Stray no. 20: Kazoolophus, 14 units, ×2 ×5 ×7"),
    ("36", "Stray no. 36: Cornusaurus,"),
  )

  (first, second) = (open_dinosaur("Cornusaurus"), open_tab("/"))
  turn_fossil(second)
  second.click("Undo")
  ask_for_step(second)
  go_to(first, typed)
  expect stray_on_show(first).starts_with(shown) and stray_on_show(second) == stray_on_show(first)
  expect says(second) == unheard and second.is_disabled("Redo") and cells(second) == cells(first)
}

test "a stray that another tab leaves and opens again hasn't heard this tab's honk" {
  set_time_limit(2m)
  (first, second) = (open_dinosaur("Cornusaurus"), open_tab("/"))
  go_to(first, "42")
  if each(true, false) { win_stray_42(first) } else { first.click("Honk!") }
  go_to(second, "7")
  if second.is_visible("Leave it") { second.click("Leave it") }
  go_to(second, "42")
  expect stray_on_show(first).starts_with("Stray no. 42:") and says(first) == unheard
}

test "a tab that slept while another left its stray and came back doesn't show the lost win" {
  set_time_limit(2m)
  tab = open_dinosaur("Cornusaurus")
  go_to(tab, "42")
  win_stray_42(tab)
  tab.store(:unsent, "progress", `{"last_open":8,"stray_number":42}`)
  expect says(tab) == unheard and tab.count(css(".won")) == 0
}

test "a tab that hasn't yet heard of a Go doesn't put its tubes on a stray of the same name" {
  set_time_limit(2m)
  tab = open_dinosaur("Cornusaurus")
  go_to(tab, "42")
  untouched = cells(tab)
  go_to(tab, "7")
  tab.store(:unsent, "progress", `{"last_open":8,"stray_number":42}`, is_heard: false)
  turn_fossil(tab)
  expect stray_on_show(tab).starts_with("Stray no. 42:") and cells(tab) == untouched
  expect tab.is_disabled("Undo")
}

test "Next asks about tubes that another tab carved after this one's win" {
  set_time_limit(2m)
  (first, second) = (open_dinosaur("Cornusaurus"), open_tab("/"))
  go_to(first, "42")
  win_stray_42(first)
  second.click("Start over")
  begin_stray_42(second)
  first.click("Next dinosaur")
  expect first.has_text(role(:dialog), "Leave Tubatitan behind?")
}

test "Next asks about another tab's tubes even if this tab hasn't yet heard of them" {
  set_time_limit(2m)
  tab = open_dinosaur("Cornusaurus")
  go_to(tab, "42")
  begin_stray_42(tab)
  (carved, saved) = (cells(tab), tab.stored(:unsent, "progress"))
  tab.click("Start over")
  if each(true, false) { win_stray_42(tab) }
  tab.store(:unsent, "progress", saved, is_heard: false)
  tab.click("Next dinosaur")
  tab.click("Keep trying")
  expect stray_on_show(tab).starts_with("Stray no. 42:") and cells(tab) == carved
}

test "agreeing to leave one stray doesn't throw away the next, which another tab has begun" {
  set_time_limit(2m)
  first = open_dinosaur("Cornusaurus")
  begin_stray_1(first)
  first.click("Next dinosaur")
  second = open_tab("/")
  second.click("Next dinosaur")
  second.click("Leave it")
  second.click(css("#cell_0_0"))
  tapped = second.name_of(css("#cell_0_0"))
  first.click("Leave it")
  expect second.texts(css(".story h2")) == ["Bombotitan"]
  expect second.name_of(css("#cell_0_0")) == tapped
}

test "agreeing to leave one stray for a number doesn't throw away one that another tab has begun" {
  set_time_limit(2m)
  (first, second) = (open_dinosaur("Cornusaurus"), open_tab("/"))
  turn_fossil(first)
  go_to(first, "42")
  go_to(second, "36")
  second.click("Leave it")
  turn_fossil(second)
  turned = cells(second)
  first.click("Leave it")
  expect stray_on_show(first).starts_with("Stray no. 36:") and cells(first) == turned
}
