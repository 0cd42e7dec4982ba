import test_tabs { BrowserTab, css, open_blank_tab, open_tab }
import ./player { begin_drag, drag, open_dinosaur, solve }
import ./screen { says, tubes, unheard }

with test_tabs

test "a reload keeps the dinosaur, its pieces, and which herds were won" {
  tab = open_tab("/")
  solve(tab, "Hatchling")
  expect tab.count(css(".won")) == 0
  tab.click("Honk!")
  tab.click("Next dinosaur")
  drag(tab, 0, 0, "e e e")
  tab.click("Honk!")
  tab.reload()
  expect tab.texts(css(".story h2")) == ["Velafrons"] and tubes(tab, "passage") == 4
  expect tab.count(css(".won")) == 1
  tab.click("Hatchling (reunited)")
  expect tubes(tab, "passage") == 5
}

test "two tabs don't wipe out each other's work, by a drag or by Undo" {
  first = open_dinosaur("Velafrons")
  second = open_tab("/")
  drag(first, 0, 0, "e")
  begin_drag(first, 2, 0, "ne")
  drag(second, 2, 0, "e e")
  first.pointer_up()
  expect tubes(first, "passage") == 4 and tubes(second, "passage") == 4
  expect first.is_disabled("Undo")
}

test "saved nonsense can't put a piece outside the crest or change a fossil" {
  outside = `{"cell":{"x":-2,"y":0},"piece":{"shape":"bend"}}`
  on_fossil = `{"cell":{"x":0,"y":0},"piece":{"shape":"dead_end"}}`
  inside = `{"cell":{"x":2,"y":0},"piece":{"shape":"bend"}}`
  tab = open_tab("/")
  tab.store(
    :unsent,
    "progress",
    `{"last_open":99,"work":{"Hatchling":{"pieces":[` + "{outside},{on_fossil},{inside}" + `]}}}`,
  )
  tab.reload()
  expect tab.count(css(".cell .trunk")) == 6 and tab.count(css(".cell .bulb")) == 0
}

test "the game can be played when nothing can be saved" {
  tab = open_tab("/")
  tab.set_storage_full(true)
  solve(tab, "Hypacrosaurus")
  expect tubes(tab, "passage") == 6 and tubes(tab, "branch") == 2
}

test "a stray stays until the next is asked for, which starts afresh" {
  tab = open_dinosaur("Cornusaurus")
  tab.click(css("#cell_0_0"))
  tapped = tab.name_of(css("#cell_0_0"))
  tab.reload()
  expect tab.name_of(css("#cell_0_0")) == tapped
  tab.click("Honk!")
  tab.click("Next dinosaur")
  tab.click("Leave it")
  expect tab.texts(css(".story h2")) == ["Bombotitan"] and tab.count(css(".cell .trunk")) == 6
  expect tab.has_text(css(".verdict"), "Honk to call it closer.")
  expect tab.stored(:unsent, "progress")
    == `{"last_open":8,"stray_number":2,"work":{},"shown_strays":[]}`
}

test "a stray that another tab calls up hasn't heard the honk that was made at the last one" {
  set_time_limit(2m)
  first = open_dinosaur("Cornusaurus")
  first.click("Honk!")
  second = open_tab("/")
  second.click(css("#cell_0_0"))
  expect first.has_text(css(".verdict"), "That was just a puff.")
  second.click("Next dinosaur")
  second.click("Leave it")
  expect first.texts(css(".story h2")) == ["Bombotitan"]
  expect says(first) == unheard
}

// This brings the first stray's pieces to 10.
fn begin_first_stray(tab: BrowserTab) { drag(tab, 1, -1, "ne ne e") }

test "a double click on the last dinosaur's Next doesn't throw away the stray's tubes" {
  set_time_limit(2m)
  tab = open_dinosaur("Cornusaurus")
  begin_first_stray(tab)
  solve(tab, "Parasaurolophus")
  tab.click("Honk!")
  tab.double_click("Next dinosaur")
  expect tab.texts(css(".story h2")) == ["Cornusaurus"] and tab.count(css(".cell .trunk")) == 10
}

test "no button loses a stray's tubes without a question or an Undo" {
  set_time_limit(3m)
  tab = open_dinosaur("Cornusaurus")
  begin_first_stray(tab)
  pieces = css(".cell .trunk")
  groups = [".history", ".tools", ".calls", "header", ".levels", ".verdict", ".story form"]

  // The one that's left over is the phone's copy of Go, which is hidden here.
  expect groups.sum(group => tab.count(css("{group} > button"))) == tab.count(css("button")) - 1
  for group in groups {
    for place in 1..=tab.count(css("{group} > button")) {
      button = css("{group} > button:nth-of-type({place})")
      if group == ".story form" { tab.type("Stray number", "42") }
      if tab.is_enabled(button) { tab.click(button) }
      tab.press("escape")
      if group == ".levels" { tab.click("Cornusaurus") }
      for way_back in ["Redo", "Undo"] {
        if tab.count(pieces) != 10 and tab.is_enabled(way_back) { tab.click(way_back) }
      }

      expect tab.texts(css(".story h2")) == ["Cornusaurus"] and tab.count(pieces) == 10
    }
  }
}

test "Next asks nothing if the stray is untouched, or its herd has just come" {
  set_time_limit(2m)
  tab = open_tab("/")
  tab.store(:unsent, "progress", `{"last_open":8,"stray_number":12}`)
  tab.reload()
  tab.click("Next dinosaur")
  drag(tab, 0, 0, "nw nw e se ne se ne se se")
  drag(tab, 2, -2, "ne nw e se se se")
  drag(tab, -2, -2, "w ne ne")
  tab.click("Honk!")
  expect tab.is_visible("The herd knows you!")
  tab.click("Next dinosaur")
  expect tab.texts(css(".story h2")) == ["Tubarhinus"] and tab.count(css(".won")) == 0
}

test "agreeing to leave one stray doesn't throw away the next, which another tab has begun" {
  set_time_limit(2m)
  first = open_dinosaur("Cornusaurus")
  begin_first_stray(first)
  first.click("Next dinosaur")
  second = open_tab("/")
  second.click("Next dinosaur")
  second.click("Leave it")
  second.click(css("#cell_0_0"))
  tapped = second.name_of(css("#cell_0_0"))
  first.click("Leave it")
  expect second.texts(css(".story h2")) == ["Bombotitan"]
  expect second.name_of(css("#cell_0_0")) == tapped
}

test "Start over can still be undone after a look at another dinosaur in another tab" {
  set_time_limit(2m)
  first = open_tab("/")
  solve(first, "Velafrons")
  second = open_tab("/")
  first.click("Start over")
  second.click("Hatchling")
  expect first.is_enabled("Undo")
  first.click("Undo")
  expect tubes(first, "passage") == 8
}

test "another tab costs this one its drag and its Undo just when it changes this crest" {
  set_time_limit(3m)
  (dinosaur, control, changes_crest) = each(
    ("Cornusaurus", "Honk!", false),
    ("Hatchling", "cell", false),
    ("Hatchling", "Start over", false),
    ("Cornusaurus", "cell", true),
    ("Cornusaurus", "Start over", true),
  )

  first = open_dinosaur("Cornusaurus")
  begin_first_stray(first)
  second = open_tab("/")
  begin_drag(first, 2, -2, "w")
  second.click(dinosaur)
  second.click(if control == "cell" { css("#cell_0_0") } else { control })
  first.pointer_up()
  expect first.count(css("#cell_0_-2 .trunk")) == if changes_crest { 0 } else { 1 }
  expect first.is_disabled("Undo") == changes_crest
}

test "play goes on from an earlier version's save, which doesn't come back over newer work" {
  set_time_limit(2m)
  bend = `{"cell":{"x":2,"y":0},"piece":{"shape":"bend"}}`
  work = `"Hatchling":{"is_won":true},"Velafrons":{"pieces":[` + bend + `]}`
  older = `{"last_open":1,"stray_number":2,"work":{` + work + `}}`
  tab = open_blank_tab()
  tab.store(:local, "progress", older)
  tab.visit("/")
  expect tab.texts(css(".story h2")) == ["Velafrons"] and tubes(tab, "loose") == 1
  tab.click("Start over")
  tab.reload()
  expect tab.texts(css(".story h2")) == ["Velafrons"] and tubes(tab, "loose") == 0
  expect tab.is_visible("Hatchling (reunited)") and tab.is_visible("Bombotitan")
  expect tab.stored(:local, "progress") == older
}
