// One drag of the pointer through the crest.
import ./carving
import ./hex { Cell, Side }
import ./layout { Layout }

// A cell that the drag has reached, and the layout as it was just then.
type Stop { cell: Cell, layout: Layout }

pub type Stroke { start: Stop, later: List<Stop> = [] }

pub fn Stroke.new(take layout: Layout, cell: Cell) -> Stroke {
  Stroke { start: Stop { cell, layout } }
}

fn Stroke.tip(self) -> read Stop { @later.last() else @start }

pub fn Stroke.layout(self) -> read Layout { @tip().layout }

pub fn Stroke.blocks_passage(self) -> Bool { carving.blocks_passage(@start.layout, @layout()) }

fn Stroke.cells(self) -> List<Cell> { [@start.cell] + @later.map(stop => stop.cell) }

// Carves on to a neighboring cell, if that can be done. Going back a cell takes that step back.
pub fn Stroke.move_to(edit self, cell: Cell) {
  previous = @cells().reversed().get(1)
  if previous == cell {
    _ = @later.pop()
    return
  }

  tip = @tip().cell
  side = tip.side_toward(cell) else return
  entered_by = if previous is some(before) { tip.side_toward(before) } else { none }
  layout = @carved(side, entered_by) else return
  @later.push(Stop { cell, layout })
}

fn Stroke.carved(self, side: Side, entered_by: Side?) -> Layout? {
  Stop { cell, layout } = @tip()
  if not layout.joins(cell, side) {
    return carving.joined(
      @without_shortcut(cell.neighbor(side)),
      cell,
      side,
      entered_by: entered_by,
    )
  }

  // A dead end that's pushed back along its tube shortens it. Any other tube is just followed.
  is_dead_end = layout.pieces.get(cell)?.shape == :dead_end and not layout.is_fossil(cell)
  if is_dead_end { carving.parted(layout, cell, side) } else { layout }
}

// A drag that leaves a tube and rejoins it at the very next piece is meant as a detour. The air
// would ignore it unless the direct join were closed.
fn Stroke.without_shortcut(self, rejoined: Cell) -> Layout {
  layout = @layout()
  left = @cells().last_where(cell => @start.layout.pieces.has(cell)) else return layout
  side = left.side_toward(rejoined) else return layout
  is_detour = @start.layout.joins(left, side)
  if is_detour { carving.parted(layout, left, side) } else { layout }
}
