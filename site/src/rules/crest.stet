// The room that a crest has for tubes.
import ./hex { Cell, Side }
import ./piece { Piece, Shape }

// Every crest sits on the same head. These two cells are in the head, just below its bottom row.
pub const throat = Cell { x: -1, y: 1 }
pub const nostril = Cell { x: 7, y: 1 }

// A fossil is a piece that comes with the crest. It can be turned, but not reshaped or taken out.
pub data Crest { hollow: Set<Cell> = Set(), fossils: Map<Cell, Piece> = Map() }

// Fossils start out facing every which way, though always the same way in the same cell.
pub fn Crest.add_fossil(edit self, cell: Cell, shape: Shape) {
  @fossils[cell] = Piece { shape, facing: Side.all[(cell.x - 2 * cell.y).floor_mod(6)] }
}

table fossil_shape(mark: u8) -> Shape? {
  'S'  => :straight
  'B'  => :bend
  'H'  => :hairpin
  'Y'  => :even_fork
  'L'  => :left_fork
  'R'  => :right_fork
  'D'  => :dead_end
  else => none
}

// Reads a picture in which a dot is an empty cell and a letter is a fossil. Its last line has just
// a T, which shows where the throat is.
pub fn Crest.from_picture(picture: Str) -> Crest {
  var rows = picture.lines()
  throat_column = rows.pop()?.find('T') else panic("a crest's picture has to end with its throat")
  var crest = Crest {}
  for row, line in rows {
    for column, mark in line.bytes {
      if mark == ' ' { continue }
      cell = Cell { x: throat.x + column - throat_column, y: throat.y + row - rows.size }
      crest.hollow.add(cell)
      if fossil_shape(mark) is some(shape) { crest.add_fossil(cell, shape) }
    }
  }

  crest
}

test "a picture is placed by its throat" {
  crest = Crest.from_picture("  B\n . .\nT")
  top = Cell { x: 1, y: -1 }
  expect crest.hollow == Set.of([top, Cell { x: 0, y: 0 }, Cell { x: 2, y: 0 }])
  expect crest.fossils.size == 1 and crest.fossils.get(top)?.shape == :bend
}
