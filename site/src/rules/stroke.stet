// One drag of the pointer through the crest. It never blocks a passage that worked when it began.
import ./carving { Entry }
import ./crest { throat }
import ./flow
import ./hex { Cell, Side }
import ./layout { Layout }

// A cell that the drag has reached, and the layout as it was just then.
type Stop { cell: Cell, layout: Layout }

// What a step to the next cell is meant to do. A detour closes that cell's join on the `shortcut`
// side.
type Intent = push_back | detour(shortcut: Side) | lead_on

pub type Stroke { start: Stop, later: List<Stop> = [] }

pub fn Stroke.new(take layout: Layout, cell: Cell) -> Stroke {
  Stroke { start: Stop { cell, layout } }
}

fn Stroke.tip(self) -> read Stop { @later.last() else @start }

fn Stroke.previous(self) -> read Stop? {
  if @later.is_empty() { none } else { @later.get(@later.size - 2) else @start }
}

pub fn Stroke.layout(self) -> read Layout { @tip().layout }

fn Stroke.cells(self) -> List<Cell> { [@start.cell] + @later.map(stop => stop.cell) }

// Carves on to a neighboring cell, if that can be done. Going back a cell takes that step back.
pub fn Stroke.move_to(edit self, cell: Cell) {
  if @previous()?.cell == cell {
    _ = @later.pop()
    return
  }

  side = @tip().cell.side_toward(cell) else return
  layout = @carved(side) else return
  if not carving.blocks_passage(@start.layout, layout) { @later.push(Stop { cell, layout }) }
}

fn Stroke.intent(self, side: Side) -> Intent {
  Stop { cell, layout } = @tip()
  if carving.can_push_back(layout, cell, side) { return :push_back }
  if @shortcut_at(cell.neighbor(side)) is some(shortcut) { :detour(shortcut) } else { :lead_on }
}

fn Stroke.carved(self, side: Side) -> Layout? {
  Stop { cell, layout } = @tip()
  match @intent(side) {
    :push_back => carving.pushed_back(layout, cell, side)
    :detour(shortcut) => carving.detoured(layout, cell, side, shortcut, @entry())
    :lead_on => carving.joined(layout, cell, side, entry: @entry())
  }
}

fn Stroke.entry(self) -> Entry? {
  previous = try @previous()
  Entry { side: try @tip().cell.side_toward(previous.cell), before: previous.layout }
}

// A drag that leaves a tube and rejoins it at the very next piece is meant as a detour. The air
// would ignore it unless the direct join were closed, and this gives that join's side. On its way
// round, a detour may cross anything that had no air and wasn't part of that tube.
fn Stroke.shortcut_at(self, rejoined: Cell) -> Side? {
  tubes = flow.measure(@start.layout, Set.of([throat, rejoined]))
  left = try @cells().last_where(cell => tubes.has(cell))
  side = try rejoined.side_toward(left)
  if left != @tip().cell and @start.layout.joins(rejoined, side) { side } else { none }
}
