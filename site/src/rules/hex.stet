// The honeycomb of cells that a crest is divided into.

// A cell's six sides, clockwise from the right, with the step that each one leads to.
pub table Side | dx: Int | dy: Int | label: Str {
  east         | 2       | 0       | "right"
  south_east   | 1       | 1       | "lower right"
  south_west   | -1      | 1       | "lower left"
  west         | -2      | 0       | "left"
  north_west   | -1      | -1      | "upper left"
  north_east   | 1       | -1      | "upper right"
}

// The side that's this many sixths of a turn further clockwise.
pub fn Side.turned(self, sixths: u8) -> Side { Side.all[(Int(self) + sixths) % 6] }

pub fn Side.opposite(self) -> Side {
  claim result.dx == -@dx and result.dy == -@dy

  @turned(3)
}

// x counts half cells, so that the rows interlock as they do in a picture made of text. y points
// down.
pub data Cell { x: Int, y: Int }

// The honeycomb wraps round at the ends of Int, far from any crest, so every cell has six
// neighbors.
pub fn Cell.neighbor(self, side: Side) -> Cell { Cell { x: @x +% side.dx, y: @y +% side.dy } }

// This is none unless the two cells touch.
pub fn Cell.side_toward(self, other: Cell) -> Side? {
  Side.all.first_where(side => @neighbor(side) == other)
}

test "a step and its opposite lead back to the start" (side: Side) {
  start = Cell { x: 3, y: -1 }
  expect start.neighbor(side).neighbor(side.opposite()) == start
  expect start.side_toward(start.neighbor(side)) == side
  expect start.side_toward(start.neighbor(side).neighbor(side)) is none
}
