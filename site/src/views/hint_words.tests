import test_tabs { css, open_tab }
import ../player { drag, open_dinosaur, solve }
import ../screen { marks, says }

with test_tabs

const fits = "Everything so far fits. Keep going!"

test "the button and the key both give a hint, which neither moves the herd nor wins it" {
  set_time_limit(2m)
  tab = open_tab("/")
  tab.click("Hint")
  expect says(tab) == fits and marks(tab) == 0 and tab.is_disabled("Undo")
  solve(tab, "Hatchling")
  tab.press("i")
  expect says(tab) == "Your crest already matches, so honk!"
  expect tab.name_of(css(".valley")) == "The herd, 100 paces away" and tab.count(css(".won")) == 0
}

test "the good part of a route is marked, and its cells say so" {
  set_time_limit(2m)
  tab = open_dinosaur("Velafrons")
  drag(tab, 0, 0, "e e e")
  tab.click("Hint")
  expect says(tab) == "The route is good for 3 pieces, ending at row 1, cell 3." and marks(tab) == 3
  for x in [0, 2, 4, 6] {
    expect tab.name_of(css("#cell_{x}_0")).ends_with(", marked as good") == (x != 6)
    expect tab.count(css("#cell_{x}_0 .mark")) == if x == 6 { 0 } else { 1 }
  }
}

test "a passage of the right pitch is good only as far as it leaves room" {
  set_time_limit(2m)
  tab = open_dinosaur("Parasaurolophus")
  drag(tab, 0, 0, "e nw w nw w w nw w nw e e se e e se e se e se")
  tab.click("Hint")
  expect says(tab) == "The route is good for 8 pieces, ending at row 4, cell 3." and marks(tab) == 8
}

test "a good passage is told apart from dead ends that need work" {
  set_time_limit(2m)
  tab = open_dinosaur("Corythosaurus")
  drag(tab, 0, 0, "e e nw w ne ne e sw se e sw")
  drag(tab, 5, -3, "nw w w se")
  drag(tab, 1, -1, "w ne nw sw")
  tab.click("Hint")
  expect says(tab) == "The marked passage can stay. The rest needs work." and marks(tab) == 12
}
