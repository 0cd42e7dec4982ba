import test_tabs { BrowserTab, css, open_tab }
import ../player { begin_drag, drag, open_dinosaur, solve, tap }
import ../screen { says, tubes }

with test_tabs

const fits = "Everything so far fits. Keep going!"
const good_for_three = "The route is good for 3 pieces, ending at row 1, cell 3."

fn marks(tab: BrowserTab) -> Int { tab.count(css(".cell .mark")) }

test "the button and the key both give a hint, which neither moves the herd nor wins it" {
  set_time_limit(2m)
  tab = open_tab("/")
  tab.click("Hint")
  expect says(tab) == fits and marks(tab) == 0 and tab.is_disabled("Undo")
  solve(tab, "Hatchling")
  tab.press("i")
  expect says(tab) == "Your crest already matches, so honk!"
  expect tab.name_of(css(".valley")) == "The herd, 100 paces away" and tab.count(css(".won")) == 0
}

test "the good part of a route is marked, and its cells say so" {
  set_time_limit(2m)
  tab = open_dinosaur("Velafrons")
  drag(tab, 0, 0, "e e e")
  tab.click("Hint")
  expect says(tab) == good_for_three and marks(tab) == 3
  for x in [0, 2, 4, 6] {
    expect tab.name_of(css("#cell_{x}_0")).ends_with(", marked as good") == (x != 6)
    expect tab.count(css("#cell_{x}_0 .mark")) == if x == 6 { 0 } else { 1 }
  }
}

test "a passage of the right pitch is good only as far as it leaves room" {
  set_time_limit(2m)
  tab = open_dinosaur("Parasaurolophus")
  drag(tab, 0, 0, "e nw w nw w w nw w nw e e se e e se e se e se")
  tab.click("Hint")
  expect says(tab) == "The route is good for 8 pieces, ending at row 4, cell 3." and marks(tab) == 8
}

test "a good passage is told apart from dead ends that need work" {
  set_time_limit(2m)
  tab = open_dinosaur("Corythosaurus")
  drag(tab, 0, 0, "e e nw w ne ne e sw se e sw")
  drag(tab, 5, -3, "nw w w se")
  drag(tab, 1, -1, "w ne nw sw")
  tab.click("Hint")
  expect says(tab) == "The marked passage can stay. The rest needs work." and marks(tab) == 12
}

test "asking in the middle of a drag counts the drag" {
  set_time_limit(2m)
  tab = open_dinosaur("Velafrons")
  begin_drag(tab, 0, 0, "e e e")
  tab.press("i")
  tab.pointer_up()
  expect says(tab) == good_for_three and tubes(tab, "passage") == 4
  tab.click("Undo")
  expect tab.count(css(".cell .trunk")) == 0
}

type Doing = tap | drag | undo | start_over | escape | honk | other_dinosaur | other_tab

test "a change, Escape, a honk or another dinosaur puts the hint away for good" {
  set_time_limit(3m)
  tab = open_dinosaur("Velafrons")
  drag(tab, 0, 0, "e e e")
  tab.click("Hint")
  match each(Doing.tap, :drag, :undo, :start_over, :escape, :honk, :other_dinosaur, :other_tab) {
    :tap => tap(tab, 6, 0)
    :drag => drag(tab, 2, 0, "ne")
    :undo => tab.click("Undo")
    :start_over => tab.click("Start over")
    :escape => tab.press("escape")
    :honk => tab.click("Honk!")
    :other_dinosaur => tab.click("Hatchling")
    :other_tab => open_tab("/").click("Start over")
  }

  expect says(tab).starts_with("The herd is") and marks(tab) == 0
  tab.click("Velafrons")
  tab.press(if tab.is_enabled("Redo") { "ctrl+shift+z" } else { "ctrl+z" })
  expect says(tab).starts_with("The herd is") and marks(tab) == 0
}

test "the hint stays through whatever leaves the crest as it is" {
  set_time_limit(2m)
  tab = open_dinosaur("Velafrons")
  drag(tab, 0, 0, "e e e")
  tab.click("Hint")
  for control in ["Hint", "Bend", "Hear the herd", "Velafrons"] { tab.click(control) }
  tab.press("ctrl+shift+z")
  other = open_tab("/")
  other.click("Hatchling")
  tap(other, 0, 0)
  expect says(tab) == good_for_three and marks(tab) == 3
}
