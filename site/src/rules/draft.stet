// Tubes that branch out from the throat and have no loop, in a form that's quick to change and to
// change back. Cells go by number, and a set of sides has a bit for each.
import ./crest { Crest, nostril, throat }
import ./hex { Cell, Side }
import ./piece { Piece }

pub const throat_spot = 0
pub const nostril_spot = 1

// The way from a cell to a neighbor, and the side of each that it goes through.
pub data Way { to: Int, out: u8, back: u8 }

// `can_open` says, for each set of sides, whether a piece that the cell can hold opens them all.
pub data Spot { cell: Cell, ways: List<Way>, can_open: List<Bool> }

pub fn bit(side: Side) -> u8 { u8(1) << Int(side) }

pub fn openings(piece: Piece) -> u8 { u8(piece.open_sides().sum(side => Int(bit(side)))) }

pub fn spots(crest: Crest) -> List<Spot> {
  cells = [throat, nostril] + crest.hollow.keys()
  cells.map(cell => {
    ways = Side.all.filter_map(side => {
      Way { to: try cells.find(cell.neighbor(side)), out: bit(side), back: bit(side.opposite()) }
    })

    choices = choices_at(crest, cell)
    can_open = List.filled_by(64, sides => choices.any(open => u8(sides) & ~open == 0))
    Spot { cell, ways, can_open }
  })
}

const any_piece = piece.all.map(openings)

fn choices_at(crest: Crest, cell: Cell) -> List<u8> {
  if cell == throat { return [bit(:north_east)] }
  if cell == nostril { return [bit(:north_west)] }
  fossil = crest.fossils.get(cell) else return any_piece
  Side.all.map(facing => openings(Piece { ..fossil, facing }))
}

// Each cell's joined sides, and the cell that its air comes from.
pub type Draft { pub readonly sides: List<u8>, pub readonly sources: List<Int?> }

pub fn Draft.new(size: Int) -> Draft {
  Draft { sides: List.filled(size, u8(0)), sources: List.filled(size, none) }
}

pub fn Draft.has(self, at: Int) -> Bool { @sides[at] != 0 }

pub fn Draft.is_tip(self, at: Int) -> Bool { @sides[at].count_ones() == 1 }

// Leads the tubes on to a new cell. Returns false if it's taken, or no pieces would fit.
pub fn Draft.join(edit self, spots: [Spot], from: Int, way: Way) -> Bool {
  if @has(way.to) or not spots[from].can_open[@sides[from] | way.out] { return false }
  if not spots[way.to].can_open[way.back] { return false }
  @sides[from] |= way.out
  @sides[way.to] = way.back
  @sources[way.to] = from
  true
}

pub fn Draft.take_back(edit self, from: Int, way: Way) {
  @sides[from] &= ~way.out
  @sides[way.to] = 0
  @sources[way.to] = none
}
