// What a tap on a cell does, with each of the tools.
import ./airway
import ./carving
import ./hex { Cell, Side }
import ./layout { Layout }
import ./piece { Kind }

pub type Tool = carve | place(Kind) | erase

pub const all: List<Tool> = [Tool.carve] + Kind.all.map(kind => Tool.place(kind)) + [Tool.erase]

pub fn Tool.label(self) -> Str {
  match self {
    :carve => "Carve"
    :place(kind) => kind.label
    :erase => "Erase"
  }
}

pub fn Tool.next(self) -> Tool {
  index = all.find(self) else panic("every tool is listed")
  all[(index + 1) % all.size]
}

// A tap turns a piece, unless the tool has something else to do there.
pub fn Tool.tap(self, edit layout: Layout, cell: Cell) {
  present = layout.pieces.get(cell)?.shape.kind
  match self {
    :erase => erase(edit layout, cell)
    :carve if present is none => extend_to(edit layout, cell)
    :place(kind) if present != kind and not layout.is_fossil(cell) => place(edit layout, cell, kind)
    else => layout.turn(cell)
  }
}

// The piece goes in whichever way round meets the most openings.
fn place(edit layout: Layout, cell: Cell, kind: Kind) {
  waiting = Side.all.filter(side => layout.opens(cell.neighbor(side), side.opposite()))
  choices = piece.all.filter(choice => choice.shape.kind == kind)
  best = choices.max_by(choice => waiting.count(side => choice.opens(side))) else return
  layout.put(cell, best)
}

// Leads the air into an empty cell from a neighbor that has some. It would rather go on from the
// end of a tube than fork one.
fn extend_to(edit layout: Layout, cell: Cell) {
  reached = airway.trace(layout).from_throat
  sides = Side.all.filter(side => reached.has(cell.neighbor(side))).sorted_by(side => {
    source = cell.neighbor(side)
    (not layout.opens(source, side.opposite()), layout.joined_sides(source).size, -reached[source])
  })

  // Turning a fossil toward the cell can cut it off from its own air.
  var choices = sides.filter_map(side => carving.joined(layout, cell, side))
  choices.retain(after => airway.reaches(after, cell) and not carving.blocks_passage(layout, after))
  match choices.first() {
    some(extended) => layout = copy extended
    none => place(edit layout, cell, :bend)
  }
}

// A fork that led to the piece closes up, so that it isn't left with a stump.
fn erase(edit layout: Layout, cell: Cell) {
  if layout.is_fossil(cell) or not layout.pieces.has(cell) { return }
  for side in layout.joined_sides(cell) {
    next = cell.neighbor(side)
    if layout.pieces.get(next)?.shape.kind == :fork {
      carving.close(edit layout, next, side.opposite())
    }
  }

  layout.remove(cell)
}
