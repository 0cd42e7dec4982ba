// A press on the crest, from when the pointer goes down until it comes up.
import ./hex { Cell }
import ./layout { Layout }
import ./stroke { Stroke }
import ./tools { Tool }

// A press is a tap until it leaves its first cell.
pub type Gesture =
  | tapping(tool: Tool, layout: Layout, cell: Cell)
  | carving(Stroke)
  | erasing(Layout)

pub fn Gesture.move_to(edit self, cell: Cell) {
  if self is :tapping(tool, layout, first) {
    if cell == first { return }
    self = if tool == :erase {
      :erasing(tapped(tool, layout, first))
    } else {
      :carving(Stroke(layout, first))
    }
  }

  match edit self {
    :carving(stroke) => stroke.move_to(cell)
    :erasing(layout) => Tool.erase.tap(edit layout, cell)
    :tapping(_, _, _) => {}
  }
}

// What the crest looks like while the pointer is still down.
pub fn Gesture.preview(self) -> Layout {
  match self {
    :tapping(_, layout, _) | :erasing(layout) => layout
    :carving(stroke) => stroke.layout()
  }
}

pub fn Gesture.outcome(self) -> Layout {
  if self is :tapping(tool, layout, cell) { tapped(tool, layout, cell) } else { @preview() }
}

fn tapped(tool: Tool, take layout: Layout, cell: Cell) -> Layout {
  tool.tap(edit layout, cell)
  layout
}
