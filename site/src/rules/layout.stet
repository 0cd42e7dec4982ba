// A crest with pieces in it, and the only three ways to change them.
import ./crest { Crest, nostril, throat }
import ./hex { Cell, Side }
import ./piece { Piece }

pub type Layout { pub readonly crest: Crest, pub readonly pieces: Map<Cell, Piece> }
  // No piece is ever outside the crest.
  claim every cell, _ in @pieces { @crest.hollow.has(cell) }
  // No fossil is ever lost or reshaped.
  claim every cell, fossil in @crest.fossils {
    if @crest.hollow.has(cell) { @pieces.get(cell)?.shape == fossil.shape }
  }

pub fn Layout.new(take crest: Crest) -> Layout {
  claim identical(result.crest, old crest)

  var pieces = crest.fossils
  pieces.retain((cell, _) => crest.hollow.has(cell))
  Layout { crest, pieces }
}

pub fn Layout.is_fossil(self, cell: Cell) -> Bool { @crest.fossils.has(cell) }

pub fn Layout.is_empty_at(self, cell: Cell) -> Bool {
  @crest.hollow.has(cell) and not @pieces.has(cell)
}

pub fn Layout.can_hold(self, cell: Cell, piece: Piece) -> Bool {
  @crest.hollow.has(cell) and (@crest.fossils.get(cell)?.shape else piece.shape) == piece.shape
}

// This does nothing if the cell can't hold the piece.
pub fn Layout.put(edit self, cell: Cell, piece: Piece) {
  claim if (old self).can_hold(cell, piece) {
    @pieces.get(cell) == piece
  } else {
    identical(self, old self)
  }

  claim differ_only_at(self, old self, cell)

  if @can_hold(cell, piece) { @pieces[cell] = piece }
}

pub fn Layout.turn(edit self, cell: Cell) {
  claim @pieces.get(cell) == (old @pieces).get(cell).map(piece => piece.turned())
  claim differ_only_at(self, old self, cell)

  if @pieces.get(cell) is some(piece) { @pieces[cell] = piece.turned() }
}

// This does nothing to a fossil.
pub fn Layout.remove(edit self, cell: Cell) {
  claim @is_fossil(cell) or not @pieces.has(cell)
  claim differ_only_at(self, old self, cell)

  if not @is_fossil(cell) { _ = @pieces.swap_remove(cell) }
}

pub spec fn differ_only_at(a: Layout, b: Layout, cell: Cell) -> Bool {
  identical(a.crest, b.crest)
    and every other: Cell { other == cell or a.pieces.get(other) == b.pieces.get(other) }
}

pub fn Layout.opens(self, cell: Cell, side: Side) -> Bool {
  if cell == throat { return side == :north_east }
  if cell == nostril { return side == :north_west }
  @pieces.get(cell) is some(piece) and piece.opens(side)
}

// Unlike `==`, this doesn't tell a straight from one that's been turned half way round.
pub fn Layout.looks_like(self, other: Layout) -> Bool {
  @crest.hollow.keys()
    .all(cell => Side.all.all(side => @opens(cell, side) == other.opens(cell, side)))
}

// Air passes between two cells only where both are open. Bone stops up any other opening.
pub fn Layout.joins(self, cell: Cell, side: Side) -> Bool {
  @opens(cell, side) and @opens(cell.neighbor(side), side.opposite())
}

pub fn Layout.joined_sides(self, cell: Cell) -> List<Side> {
  Side.all.filter(side => @joins(cell, side))
}
