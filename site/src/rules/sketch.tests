// Lets a test draw a layout. Each `o` is a piece, and `-`, `/` and `\` join them. T is the throat.
import ./crest { Crest, throat }
import ./hex { Cell, Side }
import ./layout { Layout }
import ./piece

pub fn sketch(rows: [Str]) -> Layout {
  throat_row = rows.size - 1
  throat_column = rows[throat_row].find('T') else panic("a sketch ends with its throat")
  var pieces = Map<Cell, piece.Piece>()
  for row, line in rows {
    for column, mark in line.bytes {
      if mark != 'o' { continue }
      sides = Side.all.filter(side => has_link(rows, column + side.dx, row + side.dy))
      cell = Cell {
        x: throat.x + (column - throat_column) / 2,
        y: throat.y + (row - throat_row) / 2,
      }

      pieces[cell] =
        piece.all.first_where(one => one.open_sides() == sides) else panic("no piece fits")
    }
  }

  var layout = Layout(Crest { hollow: Set.of(pieces.keys()) })
  for cell, one in pieces { layout.put(cell, one) }
  layout
}

fn has_link(rows: [Str], column: Int, row: Int) -> Bool {
  rows.get(row) is some(line) and line.bytes.get(column) is some('-' | '/' | '\\')
}
