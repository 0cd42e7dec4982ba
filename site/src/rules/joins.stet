// The joins between cells, which are what a hint builds on.
import ./airway { at_throat }
import ./flow
import ./hex { Cell, Side }
import ./layout { Layout }

pub data Join { from: Cell, side: Side }

pub fn Join.to(self) -> Cell { @from.neighbor(@side) }

pub fn Join.is_in(self, layout: Layout) -> Bool { layout.joins(@from, @side) }

pub fn at(layout: Layout, from: Cell) -> List<Join> {
  layout.joined_sides(from).map(side => Join { from, side })
}

// Every join that the throat's air reaches, from each of its ends, and the nearest first.
pub fn reached(layout: Layout) -> List<Join> {
  flow.measure(layout, at_throat).keys().flat_map(cell => at(layout, cell))
}
