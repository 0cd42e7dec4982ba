// What a player does, for the page's tests.
import test_tabs { BrowserTab, css, open_tab }
import ./rules/answers
import ./rules/hex { Cell }
import ./rules/play { trail }
import ./screen { cell_at }

// A fresh game, with this dinosaur on show.
pub fn open_dinosaur(name: Str) -> BrowserTab {
  tab = open_tab("/")
  tab.click(name)
  tab
}

pub fn point_at(tab: BrowserTab, cell: Cell) {
  tab.point_at(css(".board"), F64(cell.x) * 30.0, F64(cell.y) * 52.0)
}

pub fn tap(tab: BrowserTab, x: Int, y: Int, times: Int = 1) {
  point_at(tab, Cell { x, y })
  for _ in 0..times {
    tab.pointer_down()
    tab.pointer_up()
  }
}

fn press_through(tab: BrowserTab, way: [Cell]) {
  point_at(tab, way[0])
  tab.pointer_down()
  for cell in way[1..] { point_at(tab, cell) }
}

// This leaves the pointer down.
pub fn begin_drag(tab: BrowserTab, x: Int, y: Int, moves: Str) {
  press_through(tab, trail(Cell { x, y }, moves))
}

pub fn drag(tab: BrowserTab, x: Int, y: Int, moves: Str) {
  begin_drag(tab, x, y, moves)
  tab.pointer_up()
}

// Each stop is a row and a cell in it, as the page counts them.
pub fn drag_through(tab: BrowserTab, stops: [(Int, Int)]) {
  press_through(tab, stops.map(((row, place)) => coordinates(tab, cell_at(row, place))))
  tab.pointer_up()
}

fn coordinates(tab: BrowserTab, target: Str) -> Cell {
  id = tab.attribute(target, "id") else panic("every cell has an id")
  [x, y] = id.split('_').list().filter_map(part => part.to_int()) else panic("can't read {id}")
  Cell { x, y }
}

// In Corythosaurus, this arches over the fossil in row 1.
pub fn carve_passage_of_five(tab: BrowserTab) {
  drag_through(tab, [(1, 2), (2, 3), (2, 4), (2, 5), (1, 5)])
}

pub fn solve(tab: BrowserTab, name: Str, answer: Int = 0) {
  tab.click(css(".levels [role=tab]", showing: name))
  for one in answers.to(name)[answer] { drag(tab, one.from.x, one.from.y, one.moves) }
}

pub fn ask_for_step(tab: BrowserTab) {
  tab.click("Hint")
  tab.click("Show me a step")
}

// Presses Do it until there's no step left, and gives how many there were.
pub fn follow_steps(tab: BrowserTab) -> Int {
  var count = 0
  while tab.is_visible("Do it") {
    tab.click("Do it")
    count += 1
  }

  count
}

pub fn go_to(tab: BrowserTab, typed: Str) {
  tab.type("Stray number", typed)
  tab.click("Go")
}

pub fn turn_fossil(tab: BrowserTab) { tab.click(css(".cell:nth-child(1 of .fossil)")) }

// This brings its pieces to 10.
pub fn begin_stray_1(tab: BrowserTab) { drag(tab, 1, -1, "ne ne e") }

pub fn begin_stray_42(tab: BrowserTab) { drag(tab, 0, 0, "e") }

pub fn carve_stray_42(tab: BrowserTab) {
  drag(tab, 0, 0, "nw ne ne e sw sw se e e")
  drag(tab, 1, -3, "nw w se sw w")
  drag(tab, 1, -1, "e e nw")
}

pub fn win_stray_42(tab: BrowserTab) {
  carve_stray_42(tab)
  tab.click("Honk!")
  expect tab.is_visible("The herd knows you!")
}
