// The pieces of tube. Each fills one cell, and is one unit long whatever its shape.
import ./hex { Side }

// What the player calls a piece.
pub table Kind | label: Str {
  straight     | "Straight"
  bend         | "Bend"
  hairpin      | "Hairpin"
  fork         | "Fork"
  dead_end     | "Dead end"
}

// Every way to open up to three of a cell's sides. Bit n of `openings` stands for the side that's n
// sixths of a turn clockwise from the one that the piece faces.
pub table Shape | kind: Kind | openings: u8 {
  dead_end      | :dead_end  | 0b000001
  straight      | :straight  | 0b001001
  bend          | :bend      | 0b000101
  hairpin       | :hairpin   | 0b000011
  even_fork     | :fork      | 0b010101
  left_fork     | :fork      | 0b001101
  right_fork    | :fork      | 0b011001
  narrow_fork   | :fork      | 0b000111
}

pub data Piece { shape: Shape, facing: Side = :east }

pub const all: List<Piece> =
  Shape.all.flat_map(shape => Side.all.map(facing => Piece { shape, facing }))

pub fn Piece.opens(self, side: Side) -> Bool {
  sixths = (Int(side) + 6 - Int(@facing)) % 6
  (@shape.openings >> sixths) & 1 == 1
}

pub fn Piece.open_sides(self) -> List<Side> { Side.all.filter(side => @opens(side)) }

// The same piece, a sixth of a turn clockwise.
pub fn Piece.turned(self) -> Piece {
  claim every side: Side { result.opens(side.turned(1)) == @opens(side) }

  Piece { ..self, facing: @facing.turned(1) }
}

// The piece that opens just these sides. There's none for no sides, or for more than three.
pub fn opening(sides: [Side]) -> Piece? {
  all.first_where(piece => Side.all.all(side => piece.opens(side) == sides.has(side)))
}
