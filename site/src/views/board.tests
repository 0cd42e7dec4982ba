import test_tabs { BrowserTab, css, open_tab }
import ../player { carve_passage_of_five, drag, drag_through, open_dinosaur, point_at, solve, tap }
import ../rules/hex { Side }
import ../rules/levels
import ../screen { cell_at, cells, chart, tubes }

with test_tabs

test "turning the hatchling's pieces lets the air through" {
  tab = open_tab("/")
  expect tubes(tab, "loose") == 5
  tap(tab, 0, 0, times: 2)
  expect tubes(tab, "blocked") == 1 and tab.count(css(".duct.blocked + .duct.loose")) == 1
  tap(tab, 1, -1, times: 3)
  tap(tab, 3, -1)
  tap(tab, 6, 0)
  expect tubes(tab, "passage") == 5 and tab.count(css(".duct.passage")) == 2
}

test "the passage is numbered from the throat, and a branch from its fork" {
  tab = open_tab("/")
  solve(tab, "Hypacrosaurus")
  expect tubes(tab, "passage") == 6 and tubes(tab, "branch") == 2
  expect tab.texts(css(".cell text")) == ["1", "2", "2", "4", "1", "3", "5", "6"]
  expect tab.count(css("#cell_1_-1 .arm.branch")) == 1
}

test "a tube is drawn between the sides that it joins" {
  tab = open_dinosaur("Velafrons")
  drag(tab, 0, 0, "e ne")
  expect tab.attribute(css("#cell_2_0 .trunk"), "d") == "M -30.6 0.0 C -3.0 0.0 1.5 -2.6 15.3 -26.5"
}

test "a fast drag carves the cells that it skips, at any size of window" {
  tab = open_dinosaur("Velafrons")
  tab.resize(each(1280, 390), 800)
  point_at(tab, Cell { x: 0, y: 0 })
  tab.pointer_down()
  point_at(tab, Cell { x: 6, y: 0 })
  tab.pointer_up()
  expect tubes(tab, "passage") == 4
}

test "pieces from the tray can be placed and erased" {
  tab = open_dinosaur("Velafrons")
  for (label, x) in [("Bend", 0), ("Straight", 2), ("Straight", 4), ("Bend", 6)] {
    tab.click(label)
    tap(tab, x, 0)
  }

  expect tubes(tab, "passage") == 4
  tab.click("Erase")
  tap(tab, 2, 0)
  expect tubes(tab, "blocked") == 1 and tubes(tab, "loose") == 2
  tab.click("Carve")
  tab.right_click(css("#cell_4_0"))
  expect tubes(tab, "loose") == 1
}

test "a second finger is ignored, and an interrupted drag changes nothing" {
  tab = open_dinosaur("Velafrons")
  tab.finger_down(css(".board"), 0.0, 0.0)
  tab.finger_move(css(".board"), 60.0, 0.0)
  tab.finger_down(css(".board"), 150.0, -52.0, finger: 2)
  tab.finger_up(finger: 2)
  tab.finger_move(css(".board"), 120.0, 0.0)
  expect tubes(tab, "blocked") == 3 and tubes(tab, "loose") == 0
  tab.cancel_touch()
  expect tubes(tab, "blocked") == 0 and tab.is_disabled("Undo")
}

test "a tap or a drag beside the hatchling's finished passage leaves it whole" {
  tab = open_tab("/")
  solve(tab, "Hatchling")
  if each(true, false) { tap(tab, 2, 0) } else { drag(tab, 2, 0, "ne") }
  expect tubes(tab, "passage") == 5
}

test "a branch that's pulled toward the bone doesn't turn the piece that it began at" {
  tab = open_dinosaur("Velafrons")
  drag(tab, 0, 0, "e e e")
  drag(tab, 2, 0, "se")
  expect tubes(tab, "passage") == 4
}

fn slide(tab: BrowserTab, cell: Cell, by: geometry.Point) {
  goal = geometry.center(cell) + by
  point_at(tab, cell)
  tab.pointer_down()
  tab.point_at(css(".board"), goal.x, goal.y)
  tab.pointer_up()
}

test "a press that slips is still a tap, but one that's dragged off any edge is not" {
  set_time_limit(3m)
  tab = open_tab("/")
  solve(tab, "Velafrons")
  hollow = levels.all[1].crest.hollow
  for cell in hollow {
    socket = css("#cell_{cell.x}_{cell.y}")
    before = tab.name_of(socket)
    if before.ends_with("empty") { continue }
    for side in Side.all.filter(side => not hollow.has(cell.neighbor(side))) {
      if [throat, nostril].has(cell.neighbor(side)) { continue }
      slide(tab, cell, geometry.step(side) * 0.6)
      expect tab.name_of(socket) != before
      tab.click("Undo")
      slide(tab, cell, geometry.step(side))
      expect tab.name_of(socket) == before
    }
  }
}

const no_dead_end = "Passage ÷ dead end = the overtone that it muffles"

test "a detour through a fossil lengthens the passage, and is one step to undo" {
  set_time_limit(2m)
  tab = open_dinosaur("Corythosaurus")
  drag(tab, 0, 0, "ne e e e sw")
  for (x, moves, pitch) in [
    (5, "ne se", "You 7 units · 240 Hz"),
    (7, "nw sw", "You 7 units · 240 Hz"),
    (3, "ne e sw", "You 8 units · 210 Hz"),
  ] {
    drag(tab, x, -1, moves)
    expect chart(tab) == [pitch, no_dead_end]
    tab.click("Undo")
    expect chart(tab) == ["You 6 units · 280 Hz", no_dead_end]
  }
}

test "a detour that can't get through its fossil leaves the direct join" {
  tab = open_dinosaur("Corythosaurus")
  drag(tab, 0, 0, "ne e e e sw")
  drag(tab, 1, -1, "se ne")
  expect chart(tab)[0] == "You 6 units · 280 Hz"
}

test "a detour through a gray piece lengthens the passage" {
  tab = open_dinosaur("Velafrons")
  drag(tab, 0, 0, "ne e e se")
  tab.click("Straight")
  tap(tab, 4, -2)
  expect tubes(tab, "passage") == 5 and tubes(tab, "loose") == 1
  tab.click("Carve")
  drag(tab, 3, -1, "ne se")
  expect chart(tab)[0] == "You 6 units · 280 Hz" and tubes(tab, "branch") == 0
}

// Carves a passage in Corythosaurus with a dead end of 3, and erases that one's last piece.
fn leave_erased_tip(tab: BrowserTab) {
  drag(tab, 0, 0, "ne e e se")
  drag(tab, 1, -1, "nw nw ne")
  tab.right_click(css("#cell_0_-4"))
  expect chart(tab)[1] == "Dead ends: 5 ÷ 2 ≈ 2.5"
}

test "a tip that's left by erasing pushes back, and is one step to undo" {
  tab = open_dinosaur("Corythosaurus")
  leave_erased_tip(tab)
  drag(tab, -1, -3, "se")
  expect tab.is_visible("Row 4, cell 1: empty") and chart(tab)[1] == "Dead ends: 5 ÷ 1 = 5"
  tab.click("Undo")
  expect chart(tab)[1] == "Dead ends: 5 ÷ 2 ≈ 2.5"
}

test "a tip from the tray pushes back, but a fossil doesn't" {
  tab = open_dinosaur("Corythosaurus")
  leave_erased_tip(tab)
  tab.click("Straight")
  tap(tab, 0, -4)
  expect chart(tab)[1] == "Dead ends: 5 ÷ 3 ≈ 1.7"
  tab.click("Carve")
  drag(tab, 0, -4, "sw se")
  expect tab.is_visible("Row 5, cell 1: empty") and tab.is_visible("Row 4, cell 1: empty")
  expect chart(tab)[1] == "Dead ends: 5 ÷ 1 = 5"

  drag(tab, 5, -1, "ne")
  drag(tab, 6, -2, "sw")
  expect tab.count(css("#cell_6_-2.fossil .trunk")) == 1 and tubes(tab, "passage") == 5
}

test "a drag carves even with a piece chosen, which stays chosen" {
  set_time_limit(2m)
  tab = open_dinosaur("Corythosaurus")
  tab.click("Hairpin")
  carve_passage_of_five(tab)
  expect chart(tab)[0] == "You 5 units · 336 Hz"
  expect tab.attribute("Hairpin", "aria-pressed") == "true"
  carved = cells(tab)
  tab.click("Start over")
  tab.click("Carve")
  carve_passage_of_five(tab)
  expect cells(tab) == carved
}

test "two ways of the same length are one passage, and a dead end is measured from either" {
  set_time_limit(2m)
  tab = open_dinosaur("Corythosaurus")
  drag_through(tab, [(1, 2), (2, 3), (2, 4), (3, 4), (2, 5), (1, 5)])
  expect chart(tab) == ["You 6 units · 280 Hz", no_dead_end]
  drag_through(tab, [(2, 3), (3, 3), (3, 4)])
  expect chart(tab) == ["You 6 units · 280 Hz", no_dead_end]
  for cell in [cell_at(2, 4), cell_at(3, 3)] { expect tab.name_of(cell).ends_with("passage 3") }
  drag_through(tab, [(3, 3), (4, 2)])
  expect chart(tab) == ["You 6 units · 280 Hz", "Dead ends: 6 ÷ 1 = 6"]
  expect tab.texts(css("[aria-label$='muffled for you'] .name")) == ["×6"]
}
