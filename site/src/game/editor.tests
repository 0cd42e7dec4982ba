// Undo, Redo and Start over.
import test_tabs { css }
import ../player { carve_passage_of_five, drag, open_dinosaur }
import ../screen { cell_at, cells, tubes }

with test_tabs

test "a whole drag is one step to undo, and so is starting over" {
  tab = open_dinosaur("Velafrons")
  drag(tab, -1, 1, "ne e e e")
  tab.click("Start over")
  tab.click("Start over")
  expect tubes(tab, "passage") == 0
  tab.click("Undo")
  expect tubes(tab, "passage") == 4
  tab.click("Undo")
  expect tab.count(css(".cell .trunk")) == 0 and tab.is_disabled("Undo")
  tab.click("Redo")
  expect tubes(tab, "passage") == 4
  tab.click("Hatchling")
  expect tab.is_disabled("Undo")
}

test "what changes nothing isn't a step to undo, and leaves Redo as it was" {
  set_time_limit(2m)
  tab = open_dinosaur("Corythosaurus")
  (untouched, fossil) = (cells(tab), cell_at(1, 3))
  carve_passage_of_five(tab)
  tab.click("Undo")
  tab.right_click(cell_at(3, 1))
  tab.right_click(fossil)
  tab.click("Start over")
  expect cells(tab) == untouched and tab.is_disabled("Undo") and tab.is_enabled("Redo")
  tab.click(fossil)
  expect tab.is_enabled("Undo") and tab.is_disabled("Redo")
}

test "Undo goes back 200 steps, and no further" {
  set_time_limit(5m)
  tab = open_dinosaur("Velafrons")
  (cell, bend) = (cell_at(3, 1), "Row 3, cell 1: Bend, open right and lower left, loose")
  tab.click(cell)
  expect tab.name_of(cell) == bend
  for _ in 0..200 { tab.click(cell) }
  for _ in 0..200 {
    expect tab.is_enabled("Undo")
    tab.click("Undo")
  }

  expect tab.is_disabled("Undo") and tab.name_of(cell) == bend
}
