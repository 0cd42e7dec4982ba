// How far air has to travel through joined pieces.
import ./hex { Cell, Side }
import ./layout { Layout }

pub type Steps = Map<Cell, Int>

// What it means for `steps` to hold the fewest steps from a source to each cell that air can reach,
// and no other cells.
pub spec fn is_measured(layout: Layout, sources: Set<Cell>, steps: Steps) -> Bool {
  is_grounded(layout, sources, steps) and every cell, _ in steps { has_spread(layout, steps, cell) }
}

// The sources are at 0, and any other cell is joined to one that's a step nearer.
pub spec fn is_grounded(layout: Layout, sources: Set<Cell>, steps: Steps) -> Bool {
  (every source in sources { steps.get(source) == 0 }) and every cell, count in steps {
    count >= 0
      and (sources.has(cell) or any side: Side {
        layout.joins(cell, side) and steps.get(cell.neighbor(side)) == count - 1
      })
  }
}

// Whatever is joined to this cell is at most one step further.
pub spec fn has_spread(layout: Layout, steps: Steps, cell: Cell) -> Bool {
  every side: Side {
    if layout.joins(cell, side) {
      steps.has(cell.neighbor(side)) and steps[cell.neighbor(side)] <= steps[cell] + 1
    }
  }
}

// Air spreads from the sources as a front, one step at a time.
pub fn measure(layout: Layout, sources: Set<Cell>) -> Steps {
  claim is_measured(layout, sources, result)

  var steps = Map<Cell, Int>(), front = copy sources, count = 0
  mark(edit steps, front, count)
  while not front.is_empty() {
    invariant count >= 0 and is_grounded(layout, sources, steps)
    invariant every cell in front { steps.get(cell) == count }
    invariant every _, other in steps { other <= count }
    invariant every cell, _ in steps { front.has(cell) or has_spread(layout, steps, cell) }

    front = next_front(layout, front, steps)
    count += 1
    mark(edit steps, front, count)
  }

  steps
}

fn mark(edit steps: Steps, cells: Set<Cell>, count: Int) {
  claim every cell: Cell {
    steps.get(cell) == if cells.has(cell) { some(count) } else { (old steps).get(cell) }
  }

  for cell in cells { steps[cell] = count }
}

// The cells that are joined to the front, and that air hasn't reached yet.
fn next_front(layout: Layout, front: Set<Cell>, steps: Steps) -> Set<Cell> {
  claim every cell in result {
    not steps.has(cell)
      and any side: Side { layout.joins(cell, side) and front.has(cell.neighbor(side)) }
  }

  claim every cell in front {
    every side: Side { is_covered(layout, steps, result, cell, side) }
  }

  var found = Set<Cell>()
  for cell in front {
    invariant every done in front {
      every side: Side {
        _rest.has(done) or is_covered(layout, steps, found, done, side)
      }
    }

    spec before = found
    for at, side in Side.all {
      invariant every earlier in before { found.has(earlier) }
      invariant every done: Side {
        Int(done) >= at or is_covered(layout, steps, found, cell, done)
      }

      next = cell.neighbor(side)
      proof joins_both_ways(layout, cell, side)
      if layout.joins(cell, side) and not steps.has(next) { found.add(next) }
    }
  }

  found
}

spec fn is_covered(layout: Layout, steps: Steps, found: Set<Cell>, cell: Cell, side: Side) -> Bool {
  not layout.joins(cell, side) or steps.has(cell.neighbor(side)) or found.has(cell.neighbor(side))
}

pub proof fn joins_both_ways(layout: Layout, cell: Cell, side: Side) {
  claim cell.neighbor(side).neighbor(side.opposite()) == cell
  claim layout.joins(cell, side) == layout.joins(cell.neighbor(side), side.opposite())
}
