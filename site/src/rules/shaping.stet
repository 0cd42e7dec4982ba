// Gives a cell one more opening, by carving its piece anew or by turning its fossil.
//
// Strays are invented with this, and a save has only a stray's number. So a change to what it gives
// would put players' tubes and wins on other puzzles. To change a player's drag, edit carving.stet.
import ./crest { nostril, throat }
import ./hex { Cell, Side }
import ./layout { Layout }
import ./piece { Piece }

// This is none if the cell can't open that way. A fossil has to stay open on each of its joined
// sides that it `must_keep`.
pub fn opened(take layout: Layout, cell: Cell, side: Side, must_keep: fn(Side) -> Bool) -> Layout? {
  if layout.opens(cell, side) { return layout }
  if not layout.crest.hollow.has(cell) { return none }
  fitted = if layout.is_fossil(cell) {
    kept = layout.joined_sides(cell).filter(other => must_keep(other))
    try turned_fossil(layout, cell, kept + [side])
  } else {
    try piece.opening(Side.all.filter(other => other == side or is_needed(layout, cell, other)))
  }

  layout.put(cell, fitted)
  layout
}

// A carved piece keeps its joins and drops its loose ends. Beside the throat or the nostril, it
// joins that too, so a drag needn't begin or end exactly there.
fn is_needed(layout: Layout, cell: Cell, side: Side) -> Bool {
  next = cell.neighbor(side)
  layout.joins(cell, side)
    or ((next == throat or next == nostril) and layout.opens(next, side.opposite()))
}

// Of the turns that open all these sides, the one that keeps the most joins.
fn turned_fossil(layout: Layout, cell: Cell, sides: [Side]) -> Piece? {
  fossil = try layout.pieces.get(cell)
  joins = layout.joined_sides(cell)
  Side.all
    .map(facing => Piece { ..fossil, facing })
    .filter(turned => sides.all(side => turned.opens(side)))
    .max_by(turned => joins.count(side => turned.opens(side)))
}
