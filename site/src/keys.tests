import test_tabs { css, open_tab, role }
import ./player { begin_drag, carve_passage_of_five, open_dinosaur, solve }
import ./screen { cell_at, tubes }

with test_tabs

test "a herd can be won with the keyboard alone" {
  tab = open_tab("/")
  tab.press_in("Hatchling", "right")
  tab.press_in(css(".cell[tabindex='0']"), "enter")
  for moves in ["up", "down right", "up", "down right", "up", "right", "down"] {
    for key in moves.split(' ') { tab.press(key) }
    tab.press("enter")
  }

  tab.press("h")
  expect tubes(tab, "passage") == 8 and tab.is_visible("The herd knows you!")
}

test "a cell says what's in it, as it's placed, turned, erased and brought back" {
  tab = open_dinosaur("Velafrons")
  cell = css("#cell_0_0")
  tab.press("t")
  tab.press_in(cell, "enter")
  expect tab.name_of(cell) == "Row 1, cell 1: Straight, open lower left and upper right, blocked 1"
  tab.press("space")
  expect tab.name_of(cell) == "Row 1, cell 1: Straight, open right and left, loose"
  tab.press("delete")
  expect tab.name_of(cell) == "Row 1, cell 1: empty"
  tab.press("ctrl+z")
  expect tubes(tab, "loose") == 1 and tab.is_focused(cell)
}

test "Escape or Undo in the middle of a drag drops just that drag" {
  tab = open_tab("/")
  solve(tab, "Velafrons")
  begin_drag(tab, 0, 0, "e e")
  expect tubes(tab, "branch") == 2
  tab.press(each("escape", "ctrl+z"))
  tab.pointer_up()
  expect tubes(tab, "branch") == 0 and tubes(tab, "passage") == 8
}

test "a honk in the middle of a drag keeps the tubes that the herd heard" {
  tab = open_tab("/")
  begin_drag(tab, -1, 1, "ne ne e e se")
  tab.press("h")
  tab.press("escape")
  tab.pointer_up()
  expect tab.is_visible("The herd knows you!") and tubes(tab, "passage") == 5
}

test "the keys do nothing behind the guide" {
  tab = open_tab("/")
  tab.click("How to play")
  tab.press("h")
  tab.click("Back to the valley")
  expect not tab.is_visible(role(:dialog)) and not tab.has_text(css(".verdict"), "puff")
  tab.press("h")
  expect tab.has_text(css(".verdict"), "puff")
}

test "the guide explains hints and lists their key, and closing it leaves the hint on show" {
  tab = open_tab("/")
  tab.press("i")
  tab.click("How to play")
  expect tab.has_text(role(:dialog), "Show me a step draws a change to one cell")
  expect tab.has_text(role(:dialog), "won with help") and tab.has_text(css(".shortcuts"), "Hint")
  tab.press("escape")
  expect not tab.is_visible(role(:dialog)) and tab.is_visible("Show me a step")
}

test "T goes round the seven tools" {
  tab = open_tab("/")
  for tool in ["Straight", "Bend", "Hairpin", "Fork", "Dead end", "Erase", "Carve"] {
    tab.press("t")
    expect tab.texts(css(".tools [aria-pressed=true]")) == [tool]
  }
}

test "the arrows stop at the crest's edge, and Backspace empties any cell but a fossil's" {
  tab = open_dinosaur("Corythosaurus")
  carve_passage_of_five(tab)
  tab.focus(cell_at(1, 2))
  tab.press("down")
  expect tab.is_focused(cell_at(1, 2))
  tab.press("backspace")
  expect tab.name_of(cell_at(1, 2)) == "Row 1, cell 2: empty"

  tab.press("right")
  fossil = tab.name_of(cell_at(1, 3))
  expect tab.is_focused(cell_at(1, 3)) and fossil.contains("fossil")
  tab.press("backspace")
  expect tab.name_of(cell_at(1, 3)) == fossil

  for _ in 0..3 { tab.press("left") }
  expect tab.is_focused(cell_at(1, 1))
}
