import ./answers
import ./crest { Crest, throat }
import ./levels
import ./play { dragged, dragged_through, solved, trail }
import ./voice

const first = Cell { x: 0, y: 0 }
const second = Cell { x: 2, y: 0 }

fn empty() -> Layout { Layout(Crest.from_picture("   . S\n  . . .\n . . . .\nT")) }

fn direct() -> Layout { dragged(empty(), throat, "ne e e e") }

test "taps on one empty cell after another carve what a drag would" {
  var layout = empty()
  for cell in trail(first, "ne ne se sw e e") { Tool.carve.tap(edit layout, cell) }
  expect layout == dragged(empty(), first, "ne ne se sw e e")
}

test "a placed piece turns to meet its neighbors, and a second tap turns it on" {
  var layout = direct()
  Tool.place(:fork).tap(edit layout, second)
  fork = layout.pieces[second]
  expect fork.shape.kind == :fork and layout.joined_sides(second) == [:east, :west]
  each(Tool.place(:fork), Tool.carve).tap(edit layout, second)
  expect layout.pieces[second] == fork.turned()
}

test "erasing a branch leaves no stump" {
  branched = dragged(direct(), second, "ne nw")
  expect dragged_through(branched, trail(Cell { x: 2, y: -2 }, "se"), tool: :erase) == direct()
}

test "a drag that comes back to where it began isn't a tap" {
  expect dragged(direct(), second, "ne sw") == direct()
}

test "no tool does anything outside the crest" (tool: Tool) {
  var layout = dragged(direct(), first, "ne")
  before = layout
  for cell in [throat, Cell { x: -2, y: 0 }, Cell { x: 1, y: 1 }] { tool.tap(edit layout, cell) }
  expect layout == before
}

test "a tap doesn't turn a fossil away from its own air to reach an empty cell" {
  var layout = dragged(Layout(Crest.from_picture("  B S\n S . . .\nT")), throat, "ne ne e")
  Tool.carve.tap(edit layout, Cell { x: 4, y: 0 })
  expect airway.trace(layout).from_throat.has(Cell { x: 3, y: -1 })
}

// Places a piece of this kind, and turns it until it's open the same way, if it can be.
fn lay(edit layout: Layout, cell: Cell, wanted: piece.Piece) {
  for _ in 0..7 {
    if layout.pieces.get(cell)?.open_sides() == wanted.open_sides() { return }
    Tool.place(wanted.shape.kind).tap(edit layout, cell)
  }
}

// The keyboard has no drag, and the tray has one Fork for four shapes.
test "every known answer can be built by taps alone" {
  level = levels.all[each(0..8)]
  for answer in 0..answers.to(level.name).size {
    wanted = solved(level, answer: answer)
    var layout = Layout(level.crest)

    // A fork takes its shape from the neighbors that face it, so it's laid again once they're all
    // in, and any spare fossil has been turned away.
    for cell, piece in wanted.pieces { lay(edit layout, cell, piece) }
    for cell, piece in wanted.pieces {
      if piece.shape.kind != :fork { continue }
      for side in Side.all.filter(side => not piece.opens(side)) {
        spare = cell.neighbor(side)
        while layout.opens(spare, side.opposite()) { Tool.carve.tap(edit layout, spare) }
      }

      Tool.place(:bend).tap(edit layout, cell)
      lay(edit layout, cell, piece)
    }

    expect voice.of(airway.trace(layout)) == level.call
  }
}
