// The changes that a player's carving is made of: joining two cells, parting them, and pushing back
// a tip.
import ./airway
import ./crest { nostril }
import ./hex { Cell, Side }
import ./layout { Layout }
import ./piece
import ./shaping

// How a drag came into a cell: by which side, and the layout just before it did.
pub data Entry { side: Side, before: read Layout }

// Joins a cell to its neighbor, or gives none if either can't open that way. The cell has an
// `entry` if a drag is passing through it.
pub fn joined(layout: Layout, cell: Cell, side: Side, entry: Entry? = none) -> Layout? {
  next = cell.neighbor(side)
  half = try shaping.opened(layout, cell, side, join => fossil_keeps(layout, cell, join, entry))
  shaping.opened(half, next, side.opposite(), join => fossil_keeps(layout, next, join, none))
}

// Whether a fossil that's turned to fit has to keep the join that it has on this side.
fn fossil_keeps(layout: Layout, cell: Cell, side: Side, entry: Entry?) -> Bool {
  match entry {
    // The drag came in this way.
    some(it) if side == it.side => true
    // It only happened to make this join, as it was turned to let the drag in.
    some(it) if not it.before.joins(cell, side) => false
    // Two fossils can line up by chance too.
    else => not layout.is_fossil(cell.neighbor(side))
  }
}

// Closes both halves of a join, though a fossil stays open. A piece with no opening left is
// removed.
pub fn parted(take layout: Layout, cell: Cell, side: Side) -> Layout {
  close(edit layout, cell, side)
  close(edit layout, cell.neighbor(side), side.opposite())
  layout
}

// Takes out the last piece of a tube, if this is that piece and its one join. It can have any
// shape, except that a gray tube only has a tip where it ends in a Dead end.
pub fn pushed_back(layout: Layout, cell: Cell, side: Side) -> Layout? {
  last = try layout.pieces.get(cell)
  if layout.is_fossil(cell) or layout.joined_sides(cell) != [side] { return none }
  if last.shape != :dead_end and not airway.reaches(layout, cell) { return none }
  var shorter = parted(layout, cell, side)
  shorter.remove(cell)
  shorter
}

pub fn close(edit layout: Layout, cell: Cell, side: Side) {
  current = layout.pieces.get(cell) else return
  match piece.opening(current.open_sides().filter(other => other != side)) {
    some(smaller) => layout.put(cell, smaller)
    none => layout.remove(cell)
  }
}

// Whether a change stops air that used to reach the nostril, as turning a fossil to fit can.
pub fn blocks_passage(before: Layout, after: Layout) -> Bool {
  airway.reaches(before, nostril) and not airway.reaches(after, nostril)
}
