// The changes that a player's carving is made of: leading on, a detour, and pushing back a tip.
import ./airway
import ./crest { nostril }
import ./hex { Cell, Side }
import ./layout { Layout }
import ./piece
import ./shaping

// How a drag came into a cell: by which side, and the layout just before it did.
pub data Entry { side: Side, before: read Layout }

// Joins a cell to its neighbor, or gives none if either can't open that way. The cell has an
// `entry` if a drag is passing through it.
pub fn joined(layout: Layout, cell: Cell, side: Side, entry: Entry? = none) -> Layout? {
  next = cell.neighbor(side)
  half = try shaping.opened(layout, cell, side, other => fossil_keeps(layout, cell, other, entry))
  shaping.opened(half, next, side.opposite(), other => fossil_keeps(layout, next, other, none))
}

// Whether a fossil that's turned to fit has to keep the join that it has on this side.
fn fossil_keeps(layout: Layout, cell: Cell, side: Side, entry: Entry?) -> Bool {
  match entry {
    // The drag came in this way.
    some(it) if side == it.side => true
    // It only happened to make this join, as it was turned to let the drag in.
    some(it) if not it.before.joins(cell, side) => false
    // Two fossils can line up by chance too.
    else => not layout.is_fossil(cell.neighbor(side))
  }
}

// Joins a cell to its neighbor, in place of the join that the neighbor has on its `shortcut` side.
pub fn detoured(layout: Layout, cell: Cell, side: Side, shortcut: Side, entry: Entry?) -> Layout? {
  next = cell.neighbor(side)
  cut = parted(layout, next, shortcut)
  rejoined = try joined(cut, cell, side, entry: entry)

  // Two fossils can't be parted, and the second mustn't be turned away from the first instead.
  if cut.joins(next, shortcut) and not rejoined.joins(next, shortcut) { none } else { rejoined }
}

// Closes both halves of a join, though a fossil stays open. A piece with no opening left is
// removed.
fn parted(take layout: Layout, cell: Cell, side: Side) -> Layout {
  close(edit layout, cell, side)
  close(edit layout, cell.neighbor(side), side.opposite())
  layout
}

// Whether this is the last piece of a tube, and its one join. It can have any shape, except that a
// gray tube only has a tip where it ends in a Dead end.
pub fn can_push_back(layout: Layout, cell: Cell, side: Side) -> Bool {
  last = layout.pieces.get(cell) else return false
  not layout.is_fossil(cell)
    and layout.joined_sides(cell) == [side]
    and (last.shape == :dead_end or airway.reaches(layout, cell))
}

pub fn pushed_back(layout: Layout, cell: Cell, side: Side) -> Layout {
  var shorter = parted(layout, cell, side)
  shorter.remove(cell)
  shorter
}

pub fn close(edit layout: Layout, cell: Cell, side: Side) {
  current = layout.pieces.get(cell) else return
  match piece.opening(current.open_sides().filter(other => other != side)) {
    some(smaller) => layout.put(cell, smaller)
    none => layout.remove(cell)
  }
}

// Whether a change stops air that used to reach the nostril, as turning a fossil to fit can.
pub fn blocks_passage(before: Layout, after: Layout) -> Bool {
  airway.reaches(before, nostril) and not airway.reaches(after, nostril)
}
