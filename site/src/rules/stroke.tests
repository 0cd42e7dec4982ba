import ./airway
import ./crest { Crest, throat }
import ./play { dragged }

const second = Cell { x: 2, y: 0 }

fn empty() -> Layout { Layout(Crest.from_picture("   . .\n  . . .\n . . . .\nT")) }

fn direct() -> Layout { dragged(empty(), throat, "ne e e e se") }

// The passage's length, and its branches'.
fn measured(layout: Layout) -> (Int?, List<Int>) {
  traced = airway.trace(layout)
  (traced.length(), traced.dead_ends.values().sorted())
}

test "a drag from throat to nostril carves a passage, even if it starts and stops a cell short" {
  expect measured(direct()) == (4, [])
  expect dragged(empty(), Cell { x: 0, y: 0 }, "e e e") == direct()
}

test "going back takes the steps back" {
  expect dragged(empty(), throat, "ne ne e w sw e e e") == direct()
}

test "a drag out of a tube makes a branch, and pushing its end back shortens it" {
  branched = dragged(direct(), second, "ne ne")
  tip = Cell { x: 4, y: -2 }
  expect measured(branched) == (4, [2])
  expect measured(dragged(branched, tip, "sw")) == (4, [1])
  expect dragged(branched, tip, "sw sw e") == direct()
}

test "a gray tube with an open end is just followed, and so is a loop" {
  var cut = direct()
  cut.remove(Cell { x: 0, y: 0 })
  expect dragged(cut, second, "e e") == cut

  looped = dragged(direct(), second, "ne e se")
  expect measured(looped) == (4, [1, 1])
  expect dragged(looped, Cell { x: 3, y: -1 }, "sw") == looped
}

test "a detour between neighboring pieces lengthens the passage" {
  expect measured(dragged(direct(), second, "ne se")) == (5, [])
  expect measured(dragged(direct(), throat, "ne e nw ne e se sw")) == (8, [])
}

test "a drag can't leave the crest, or give a piece a fourth opening" {
  expect dragged(direct(), second, "se") == direct()
  branched = dragged(direct(), second, "ne")
  expect dragged(branched, second, "nw") == branched
}

test "a drag turns a fossil to fit, and stops where no turn would" {
  layout = Layout(Crest.from_picture("  B S .\n . . . .\nT"))
  expect measured(dragged(layout, throat, "ne ne e e se")) == (5, [])
  expect dragged(layout, throat, "ne ne se") == dragged(layout, throat, "ne ne")
}

test "a drag into the side of a fossil doesn't wrench it out of its passage" {
  // The second is unfinished, so the rule against blocking a passage doesn't protect it.
  moves = each("ne e e e", "ne e e")
  layout = dragged(Layout(Crest.from_picture("  . . .\n . S . .\nT")), throat, moves)
  expect dragged(layout, Cell { x: 3, y: -1 }, "sw") == layout
}

test "a stroke turns a fossil away from other fossils, unless that blocks the passage" {
  (moves, is_turned) = each(("ne ne e e", true), ("ne ne e e se", false))
  layout = dragged(Layout(Crest.from_picture("  B S B\n . . . .\nT")), throat, moves)
  straight = Cell { x: 3, y: -1 }
  var stroke = Stroke(layout, second)
  stroke.move_to(straight)
  expect (stroke.layout().pieces[straight] != layout.pieces[straight]) == is_turned
}

test "a fossil isn't turned away from the fossil that the drag came through" {
  layout = Layout(Crest.from_picture("  B S .\n . . . .\nT"))
  expect dragged(layout, throat, "ne ne e se") == dragged(layout, throat, "ne ne e")
}
