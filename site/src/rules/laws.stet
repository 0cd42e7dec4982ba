// The brief's rules that compare one layout with another, and their proofs.
import ./airway { Airway, at_nostril, at_throat }
import ./crest { nostril, throat }
import ./flow { Steps, is_measured }
import ./hex { Cell, Side }
import ./layout { Layout }
import ./voice

// Only passages that are connected to the throat affect the sound. Two layouts have the same voice
// if they differ only in cells that the air reaches in neither.
pub proof fn loose_pieces_are_silent(a: Layout, b: Layout, in_a: Airway, in_b: Airway) {
  require airway.is_traced(a, in_a) and airway.is_traced(b, in_b)
  require every cell: Cell {
    if in_a.from_throat.has(cell) or in_b.from_throat.has(cell) {
      a.pieces.get(cell) == b.pieces.get(cell)
    }
  }

  claim if voice.of(in_a) returns first {
    if voice.of(in_b) returns second { first == second }
  }

  same_steps(a, b, at_throat, at_throat, in_a.from_throat, in_b.from_throat)
  if in_a.from_throat.has(nostril) {
    stays_connected(a, in_a.from_throat, at_nostril, in_a.from_nostril)
    stays_connected(b, in_b.from_throat, at_nostril, in_b.from_nostril)
    same_steps(a, b, at_nostril, at_nostril, in_a.from_nostril, in_b.from_nostril)
    stays_connected(a, in_a.from_throat, in_a.passage, in_a.from_passage)
    stays_connected(b, in_b.from_throat, in_b.passage, in_b.from_passage)
    same_steps(a, b, in_a.passage, in_b.passage, in_a.from_passage, in_b.from_passage)
    prove every cell: Cell { in_a.dead_ends.get(cell) == in_b.dead_ends.get(cell) } by {
      same_dead_end(a, b, in_a.from_passage, in_b.from_passage, cell)
    }
  }
}

// The same pieces always give the same voice, whatever order they were laid in and whichever crest
// they're in.
pub proof fn same_pieces_same_voice(a: Layout, b: Layout, in_a: Airway, in_b: Airway) {
  require airway.is_traced(a, in_a) and airway.is_traced(b, in_b)
  require a.pieces == b.pieces

  claim if voice.of(in_a) returns first {
    if voice.of(in_b) returns second { first == second }
  }

  loose_pieces_are_silent(a, b, in_a, in_b)
}

// Air that starts in cells that are connected to the throat reaches no others.
proof fn stays_connected(layout: Layout, connected: Steps, sources: Set<Cell>, steps: Steps) {
  require every cell, _ in connected { flow.has_spread(layout, connected, cell) }
  require is_measured(layout, sources, steps) and every cell in sources { connected.has(cell) }

  claim every cell, _ in steps { connected.has(cell) } by {
    is_connected(layout, connected, sources, steps, cell)
  }
}

proof fn is_connected(
  layout: Layout,
  connected: Steps,
  sources: Set<Cell>,
  steps: Steps,
  cell: Cell,
) {
  require every other, _ in connected { flow.has_spread(layout, connected, other) }
  require is_measured(layout, sources, steps) and every source in sources { connected.has(source) }
  require steps.has(cell)
  decreases steps[cell]

  claim connected.has(cell)

  prove every side: Side {
    if leads_back(layout, steps, cell, side) { connected.has(cell) }
  } by {
    is_connected(layout, connected, sources, steps, cell.neighbor(side))
    flow.joins_both_ways(layout, cell, side)
  }
}

// Air takes the same steps through two layouts that have the same pieces wherever it goes.
proof fn same_steps(
  a: Layout,
  b: Layout,
  from_a: Set<Cell>,
  from_b: Set<Cell>,
  in_a: Steps,
  in_b: Steps,
) {
  require is_measured(a, from_a, in_a) and is_measured(b, from_b, in_b)
  require every cell: Cell { from_a.has(cell) == from_b.has(cell) }
  require agree_on(a, b, in_a) and agree_on(b, a, in_b)

  claim every cell: Cell { in_a.get(cell) == in_b.get(cell) } by {
    if in_a.has(cell) { is_no_further(a, b, from_a, from_b, in_a, in_b, cell) }
    if in_b.has(cell) { is_no_further(b, a, from_b, from_a, in_b, in_a, cell) }
  }
}

proof fn is_no_further(
  a: Layout,
  b: Layout,
  from_a: Set<Cell>,
  from_b: Set<Cell>,
  in_a: Steps,
  in_b: Steps,
  cell: Cell,
) {
  require is_measured(a, from_a, in_a) and is_measured(b, from_b, in_b)
  require every source in from_a { from_b.has(source) }
  require agree_on(a, b, in_a) and in_a.has(cell)
  decreases in_a[cell]

  claim in_b.has(cell) and in_b[cell] <= in_a[cell]

  prove every side: Side {
    if leads_back(a, in_a, cell, side) { in_b.has(cell) and in_b[cell] <= in_a[cell] }
  } by {
    is_no_further(a, b, from_a, from_b, in_a, in_b, cell.neighbor(side))
    flow.joins_both_ways(b, cell, side)
    prove b.joins(cell, side)
  }
}

proof fn same_dead_end(a: Layout, b: Layout, in_a: Steps, in_b: Steps, cell: Cell) {
  require every other: Cell { in_a.get(other) == in_b.get(other) }
  require agree_on(a, b, in_a)
  require if in_a.has(cell) {
    flow.has_spread(a, in_a, cell) and flow.has_spread(b, in_b, cell)
  }

  claim airway.is_dead_end(a, in_a, cell) == airway.is_dead_end(b, in_b, cell)

  if in_a.has(cell) {
    prove every side: Side { a.joins(cell, side) == b.joins(cell, side) }
  }
}

spec fn agree_on(a: Layout, b: Layout, steps: Steps) -> Bool {
  every cell, _ in steps { a.pieces.get(cell) == b.pieces.get(cell) }
}

spec fn leads_back(layout: Layout, steps: Steps, cell: Cell, side: Side) -> Bool {
  layout.joins(cell, side) and steps.get(cell.neighbor(side)) == steps[cell] - 1
}
