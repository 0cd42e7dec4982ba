// The joins between cells, which are what a hint builds on.
import ./airway { at_throat }
import ./flow
import ./hex { Cell, Side }
import ./layout { Layout }

pub data Join { from: Cell, side: Side }

pub fn Join.to(self) -> Cell { @from.neighbor(@side) }

pub fn Join.is_in(self, layout: Layout) -> Bool { layout.joins(@from, @side) }

pub fn at(layout: Layout, from: Cell) -> List<Join> {
  claim every join: Join {
    result.has(join) == (join.from == from and join.is_in(layout))
  }

  layout.joined_sides(from).map(side => Join { from, side })
}

// Every join that the throat's air reaches, from each of its ends, and the nearest first.
pub fn reached(layout: Layout) -> List<Join> {
  claim every join: Join {
    result.has(join) == (airway.reaches(layout, join.from) and join.is_in(layout))
  }

  steps = flow.measure(layout, at_throat)
  var found = List<Join>()
  for cell, _ in steps {
    invariant every join: Join {
      found.has(join) == (steps.has(join.from) and not _rest.has(join.from) and join.is_in(layout))
    }

    found.append(at(layout, cell))
  }

  found
}
