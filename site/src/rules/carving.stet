// Carving, which picks and turns the pieces that it takes to lead a tube from cell to cell.
import ./airway
import ./crest { nostril, throat }
import ./hex { Cell, Side }
import ./layout { Layout }
import ./piece { Piece }

// Joins a cell to its neighbor, or gives none if either can't open that way. If the cell is a
// fossil, it stays open on the side that the tube was `entered_by`, and may give up any other
// joins that it made `by_chance`.
pub fn joined(
  layout: Layout,
  cell: Cell,
  side: Side,
  entered_by: Side? = none,
  by_chance: [Side] = [],
) -> Layout? {
  near_half = try opened(layout, cell, side, entered_by, by_chance)
  opened(near_half, cell.neighbor(side), side.opposite(), none, [])
}

// Closes both halves of a join, though a fossil stays open. A piece with no opening left is
// removed.
pub fn parted(take layout: Layout, cell: Cell, side: Side) -> Layout {
  close(edit layout, cell, side)
  close(edit layout, cell.neighbor(side), side.opposite())
  layout
}

// Takes out the last piece of a tube, if this is that piece and its one join. It can have any
// shape, except that a gray tube only has a tip where it ends in a Dead end.
pub fn pushed_back(layout: Layout, cell: Cell, side: Side) -> Layout? {
  last = try layout.pieces.get(cell)
  if layout.is_fossil(cell) or layout.joined_sides(cell) != [side] { return none }
  if last.shape != :dead_end and not airway.reaches(layout, cell) { return none }
  var shorter = parted(layout, cell, side)
  shorter.remove(cell)
  shorter
}

pub fn close(edit layout: Layout, cell: Cell, side: Side) {
  current = layout.pieces.get(cell) else return
  match piece.opening(current.open_sides().filter(other => other != side)) {
    some(smaller) => layout.put(cell, smaller)
    none => layout.remove(cell)
  }
}

// Whether a change stops air that used to reach the nostril, as turning a fossil to fit can.
pub fn blocks_passage(before: Layout, after: Layout) -> Bool {
  airway.reaches(before, nostril) and not airway.reaches(after, nostril)
}

fn opened(
  take layout: Layout,
  cell: Cell,
  side: Side,
  entered_by: Side?,
  by_chance: [Side],
) -> Layout? {
  if layout.opens(cell, side) { return layout }
  if not layout.crest.hollow.has(cell) { return none }
  fitted = if layout.is_fossil(cell) {
    try turned_fossil(layout, cell, side, entered_by, by_chance)
  } else {
    try piece.opening(Side.all.filter(other => other == side or is_needed(layout, cell, other)))
  }

  layout.put(cell, fitted)
  layout
}

// A carved piece keeps its joins and drops its loose ends. Beside the throat or the nostril, it
// joins that too, so a drag needn't begin or end exactly there.
fn is_needed(layout: Layout, cell: Cell, side: Side) -> Bool {
  next = cell.neighbor(side)
  layout.joins(cell, side)
    or ((next == throat or next == nostril) and layout.opens(next, side.opposite()))
}

// A fossil may be turned away from another fossil, since two of them can line up by chance.
fn turned_fossil(
  layout: Layout,
  cell: Cell,
  side: Side,
  entered_by: Side?,
  by_chance: [Side],
) -> Piece? {
  fossil = try layout.pieces.get(cell)
  joins = layout.joined_sides(cell)
  needed = joins.filter(other => {
    entered_by == other or not (by_chance.has(other) or layout.is_fossil(cell.neighbor(other)))
  })

  Side.all
    .map(facing => Piece { ..fossil, facing })
    .filter(turned => turned.opens(side) and needed.all(other => turned.opens(other)))
    .max_by(turned => joins.count(other => turned.opens(other)))
}
