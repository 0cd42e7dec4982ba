import ./crest { Crest, throat }
import ./gesture { Gesture }
import ./sketch { dragged, trail }

const first = Cell { x: 0, y: 0 }
const second = Cell { x: 2, y: 0 }

fn empty() -> Layout { Layout(Crest.from_picture("   . S\n  . . .\n . . . .\nT")) }

fn direct() -> Layout { dragged(empty(), throat, "ne e e e") }

test "taps on one empty cell after another carve what a drag would" {
  var layout = empty()
  for cell in trail(first, "ne ne se sw e e") { Tool.carve.tap(edit layout, cell) }
  expect layout == dragged(empty(), first, "ne ne se sw e e")
}

test "a placed piece turns to meet its neighbors, and a second tap turns it on" {
  var layout = direct()
  Tool.place(:fork).tap(edit layout, second)
  fork = layout.pieces[second]
  expect fork.shape.kind == :fork and layout.joined_sides(second) == [:east, :west]
  each(Tool.place(:fork), Tool.carve).tap(edit layout, second)
  expect layout.pieces[second] == fork.turned()
}

test "erasing a branch leaves no stump" {
  var gesture = Gesture.tapping(:erase, dragged(direct(), second, "ne nw"), Cell { x: 2, y: -2 })
  gesture.move_to(Cell { x: 3, y: -1 })
  expect gesture.outcome() == direct()
}

test "a drag that comes back to where it began isn't a tap" {
  var gesture = Gesture.tapping(:carve, direct(), second)
  for cell in trail(second, "ne sw") { gesture.move_to(cell) }
  expect gesture.outcome() == direct()
}

test "no tool does anything outside the crest" (tool: Tool) {
  var layout = dragged(direct(), first, "ne")
  before = layout
  for cell in [throat, Cell { x: -2, y: 0 }, Cell { x: 1, y: 1 }] { tool.tap(edit layout, cell) }
  expect layout == before
}

test "a tap doesn't turn a fossil away from its own air to reach an empty cell" {
  var layout = dragged(Layout(Crest.from_picture("  B S\n S . . .\nT")), throat, "ne ne e")
  Tool.carve.tap(edit layout, Cell { x: 4, y: 0 })
  expect airway.trace(layout).from_throat.has(Cell { x: 3, y: -1 })
}
