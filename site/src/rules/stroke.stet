// One drag of the pointer through the crest.
import ./carving { Entry }
import ./crest { throat }
import ./flow
import ./hex { Cell, Side }
import ./layout { Layout }

// A cell that the drag has reached, and the layout as it was just then.
type Stop { cell: Cell, layout: Layout }

pub type Stroke { start: Stop, later: List<Stop> = [] }

pub fn Stroke.new(take layout: Layout, cell: Cell) -> Stroke {
  Stroke { start: Stop { cell, layout } }
}

fn Stroke.tip(self) -> read Stop { @later.last() else @start }

fn Stroke.previous(self) -> read Stop? {
  if @later.is_empty() { none } else { @later.get(@later.size - 2) else @start }
}

pub fn Stroke.layout(self) -> read Layout { @tip().layout }

pub fn Stroke.blocks_passage(self) -> Bool { carving.blocks_passage(@start.layout, @layout()) }

fn Stroke.cells(self) -> List<Cell> { [@start.cell] + @later.map(stop => stop.cell) }

// Carves on to a neighboring cell, if that can be done. Going back a cell takes that step back.
pub fn Stroke.move_to(edit self, cell: Cell) {
  if @previous()?.cell == cell {
    _ = @later.pop()
    return
  }

  side = @tip().cell.side_toward(cell) else return
  layout = @carved(side) else return
  @later.push(Stop { cell, layout })
}

fn Stroke.carved(self, side: Side) -> Layout? {
  Stop { cell, layout } = @tip()

  // A dead end that's pushed back along its tube shortens it. Any other tube is just followed.
  if carving.pushed_back(layout, cell, side) is some(shorter) { return shorter }

  next = cell.neighbor(side)
  back = @shortcut_at(next) else return @led_on(layout, side)
  parted = carving.parted(layout, next, back)
  detoured = try @led_on(parted, side)

  // Two fossils can't be parted, and the second mustn't be turned away from the first instead.
  if parted.joins(next, back) and not detoured.joins(next, back) { none } else { detoured }
}

fn Stroke.led_on(self, layout: Layout, side: Side) -> Layout? {
  carving.joined(layout, @tip().cell, side, entry: @entry())
}

fn Stroke.entry(self) -> Entry? {
  previous = try @previous()
  Entry { side: try @tip().cell.side_toward(previous.cell), before: previous.layout }
}

// A drag that leaves a tube and rejoins it at the very next piece is meant as a detour. The air
// would ignore it unless the direct join were closed, and this gives that join's side. On its way
// round, a detour may cross anything that had no air and wasn't part of that tube.
fn Stroke.shortcut_at(self, rejoined: Cell) -> Side? {
  tubes = flow.measure(@start.layout, Set.of([throat, rejoined]))
  left = try @cells().last_where(cell => tubes.has(cell))
  side = try rejoined.side_toward(left)
  if left != @tip().cell and @start.layout.joins(rejoined, side) { side } else { none }
}
