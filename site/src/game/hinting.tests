// When a hint comes and goes, the taking of its steps, and how they mark a win.
import test_tabs { BrowserTab, css, open_tab, role }
import ../player { ask_for_step, begin_drag, drag, follow_steps, open_dinosaur, tap }
import ../screen { cells, marks, says, tubes }

with test_tabs

const good_for_three = "The route is good for 3 pieces, ending at row 1, cell 3."
const velafrons_answer = "e e nw e ne se sw"

fn win_velafrons(tab: BrowserTab) {
  drag(tab, 0, 0, velafrons_answer)
  tab.click("Honk!")
  expect says(tab).starts_with("The herd knows you!")
}

test "asking in the middle of a drag counts the drag" {
  set_time_limit(2m)
  tab = open_dinosaur("Velafrons")
  begin_drag(tab, 0, 0, "e e e")
  tab.press("i")
  tab.pointer_up()
  expect says(tab) == good_for_three and tubes(tab, "passage") == 4
  tab.click("Undo")
  expect tab.count(css(".cell .trunk")) == 0
}

type Doing = tap | drag | undo | start_over | escape | honk | other_dinosaur | other_tab

test "a change, Escape, a honk or another dinosaur puts the hint away for good" {
  set_time_limit(3m)
  tab = open_dinosaur("Velafrons")
  drag(tab, 0, 0, "e e e")
  tab.click("Hint")
  match each(Doing.tap, :drag, :undo, :start_over, :escape, :honk, :other_dinosaur, :other_tab) {
    :tap => tap(tab, 6, 0)
    :drag => drag(tab, 2, 0, "ne")
    :undo => tab.click("Undo")
    :start_over => tab.click("Start over")
    :escape => tab.press("escape")
    :honk => tab.click("Honk!")
    :other_dinosaur => tab.click("Hatchling")
    :other_tab => open_tab("/").click("Start over")
  }

  expect says(tab).starts_with("The herd is") and marks(tab) == 0
  tab.click("Velafrons")
  tab.press(if tab.is_enabled("Redo") { "ctrl+shift+z" } else { "ctrl+z" })
  expect says(tab).starts_with("The herd is") and marks(tab) == 0
}

test "the hint stays through whatever leaves the crest as it is" {
  set_time_limit(2m)
  tab = open_dinosaur("Velafrons")
  drag(tab, 0, 0, "e e e")
  tab.click("Hint")
  for control in ["Hint", "Bend", "Hear the herd", "Velafrons"] { tab.click(control) }
  tab.press("ctrl+shift+z")
  other = open_tab("/")
  other.click("Hatchling")
  tap(other, 0, 0)
  expect says(tab) == good_for_three and marks(tab) == 3
}

test "the hatchling's steps turn its fossils, and it takes a honk to win it with help" {
  set_time_limit(2m)
  tab = open_tab("/")
  ask_for_step(tab)
  expect says(tab)
    == "Everything so far fits. Keep going! Row 1, cell 1: turn the fossil to open lower left and upper right."
  while tab.is_visible("Do it") {
    expect says(tab).contains("turn the fossil")
    tab.click("Do it")
    expect tab.count(css(".cell .trunk")) == 5
  }

  expect says(tab) == "Your crest already matches, so honk!"
    and tab.count(css(".verdict button, .step")) == 0
  expect tab.name_of(css(".valley")) == "The herd, 100 paces away" and tab.count(css(".won")) == 0
  tab.click("Honk!")
  expect tab.is_visible("Hatchling (reunited with help)")
}

test "a step changes nothing until Do it, which is one step of Undo" {
  set_time_limit(2m)
  tab = open_dinosaur("Velafrons")
  drag(tab, 0, 0, "e e e")
  before = cells(tab)
  ask_for_step(tab)
  expect says(tab).ends_with("Row 1, cell 3: swap in a hairpin, open left and upper left.")
  expect tab.attribute(css(".step"), "transform") == "translate(120.0 0.0)"
  expect tab.attribute(css(".step .trunk"), "d") == "M -30.6 0.0 C -3.0 0.0 -1.5 -2.6 -15.3 -26.5"
  expect cells(tab).map(cell => cell.replace(", marked as good", "")) == before
  expect tab.is_disabled("Redo")

  tab.click("Do it")
  expect cells(tab).filter(cell => not before.has(cell)) == [
    "Row 1, cell 1: Bend, open right and lower left, blocked 1",
    "Row 1, cell 2: Straight, open right and left, blocked 2",
    "Row 1, cell 3: Hairpin, open left and upper left, blocked 3",
    "Row 1, cell 4: Bend, open lower right and left, loose",
  ]
  expect says(tab).starts_with("Everything so far fits. Keep going! Row 2, cell 2: lay a ")
  tab.click("Undo")
  expect cells(tab) == before and tab.count(css(".step, .verdict button")) == 0
  expect says(tab).starts_with("The herd is 100 paces away.")
  tab.click("Undo")
  expect tab.count(css(".cell .trunk")) == 0 and tab.is_disabled("Undo")
}

test "one Do it shortens a dead end that's a piece too long" {
  set_time_limit(2m)
  tab = open_dinosaur("Hypacrosaurus")
  drag(tab, 0, 0, "e e nw e se")
  drag(tab, 0, 0, "nw e ne")
  ask_for_step(tab)
  expect says(tab) == "So close! One change would do it. Row 3, cell 1: remove the piece."
  expect tab.count(css(".step .cross")) == 1
  tab.click("Do it")
  expect tubes(tab, "passage") == 6 and tab.texts(css(".sums")) == ["Dead ends: 6 ÷ 2 = 3"]
}

test "a piece that only needs turning is turned" {
  set_time_limit(2m)
  tab = open_dinosaur("Velafrons")
  drag(tab, 0, 0, velafrons_answer)
  tab.click(css("#cell_2_0"))
  ask_for_step(tab)
  expect says(tab).ends_with("Row 1, cell 2: turn the straight to open right and left.")
}

test "steps finish what the player has begun on the larger crests" {
  set_time_limit(3m)
  tab = open_dinosaur("Corythosaurus")
  drag(tab, 0, 0, "e e nw w ne ne e sw se e sw")
  drag(tab, 0, 0, "w nw")
  ask_for_step(tab)
  expect says(tab).starts_with("Everything so far fits.")
  expect follow_steps(tab) <= 46 and tubes(tab, "passage") == 12
  expect tab.name_of(css("#cell_-3_-1")).ends_with("branch 2")

  tab.click("Parasaurolophus")
  drag(tab, 0, 0, "e nw w nw w w nw w nw e e se e e se e se e se")
  ask_for_step(tab)
  expect follow_steps(tab) <= 56 and tab.count(css(".honk.ready")) == 1
}

test "a double click on Show me a step doesn't take the step" {
  set_time_limit(2m)
  tab = open_dinosaur("Cornusaurus")
  tab.resize(each(390, 1280), 800)
  tab.click("Hint")
  tab.double_click("Show me a step")
  expect tab.is_visible("Do it") and tab.is_disabled("Undo")
}

test "steps can be taken with the keyboard, though not by holding Enter down" {
  set_time_limit(2m)
  tab = open_dinosaur("Velafrons")
  tab.press_in("Hint", "enter")
  tab.press("tab")
  tab.key_down("enter")
  tab.key_repeat("enter")
  tab.key_up("enter")
  expect tab.is_focused("Do it") and tab.is_disabled("Undo")
  for _ in 0..20 { tab.press("enter") }
  expect tubes(tab, "passage") == 8 and tab.is_focused(css(".verdict"))
}

test "Do it in the middle of a drag drops the drag" {
  set_time_limit(2m)
  tab = open_dinosaur("Velafrons")
  ask_for_step(tab)
  begin_drag(tab, 4, -2, "e")
  tab.press_in("Do it", "enter")
  tab.pointer_up()
  expect tab.count(css(".cell .trunk")) == 1 and tab.is_visible("Do it")
}

test "a sentence isn't help, and nor is a step that's shown after the win" {
  set_time_limit(2m)
  tab = open_dinosaur("Velafrons")
  tab.click("Hint")
  win_velafrons(tab)
  expect tab.is_visible(role(:tab, "Velafrons (reunited)"))
  tab.click("Start over")
  ask_for_step(tab)
  tab.reload()
  win_velafrons(tab)
  expect tab.is_visible(role(:tab, "Velafrons (reunited)")) and tab.count(css(".helped")) == 0
}

test "Undo, Start over, a reload and another tab don't erase help, which is for one herd" {
  set_time_limit(2m)
  tab = open_dinosaur("Velafrons")
  other = open_tab("/")
  ask_for_step(tab)
  tab.click("Do it")
  tab.click("Undo")
  drag(other, 0, 0, "e")
  tab.click("Start over")
  tab.reload()
  expect tab.count(css(".won")) == 0
  win_velafrons(each(tab, other))
  expect tab.is_visible(role(:tab, "Velafrons (reunited with help)"))

  tab.click("Hatchling")
  drag(tab, -1, 1, "ne ne e e se")
  tab.click("Honk!")
  expect tab.is_visible(role(:tab, "Hatchling (reunited)"))
  expect tab.attribute(css(".won.helped path:first-child"), "d")
    != tab.attribute(css(".won:not(.helped) path"), "d")
}
