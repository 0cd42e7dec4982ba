// Sorts a layout's pieces into the main passage, its branches, and those that get no air.
import ./crest { nostril, throat }
import ./flow { Steps }
import ./hex { Cell, Side }
import ./layout { Layout }

pub const at_throat = Set.of([throat])
pub const at_nostril = Set.of([nostril])

pub data Airway {
  // How many steps each cell is from the throat. A cell that isn't connected to it is left out.
  from_throat: Steps,
  // The rest are empty until the air reaches the nostril.
  from_nostril: Steps = Map(),
  passage: Set<Cell> = Set(),
  from_passage: Steps = Map(),
  // The far end of each branch, and how long the branch is.
  dead_ends: Steps = Map(),
}

// A piece is `blocked` if it's connected to the throat but the nostril isn't.
pub type Role = passage | branch | blocked | loose

// What it means for an airway to be a layout's.
pub spec fn is_traced(layout: Layout, airway: Airway) -> Bool {
  flow.is_measured(layout, at_throat, airway.from_throat)
    and if airway.from_throat.get(nostril) is some(span) {
      flow.is_measured(layout, at_nostril, airway.from_nostril)
        and is_passage(airway.from_throat, airway.from_nostril, span, airway.passage)
        and flow.is_measured(layout, airway.passage, airway.from_passage)
        and are_dead_ends(layout, airway.from_passage, airway.dead_ends)
    }
}

// The passage is the shortest way through. Ways that tie are all part of it, so that nothing
// depends on which was found first.
spec fn is_passage(from_throat: Steps, from_nostril: Steps, span: Int, cells: Set<Cell>) -> Bool {
  every cell: Cell {
    cells.has(cell)
      == (from_throat.get(cell) is some(steps) and from_nostril.get(cell) == span - steps)
  }
}

// A branch ends where it leads no further from the passage. So a loop ends at its middle.
spec fn are_dead_ends(layout: Layout, from_passage: Steps, ends: Steps) -> Bool {
  every cell: Cell {
    ends.get(cell)
      == if is_dead_end(layout, from_passage, cell) { from_passage.get(cell) } else { none }
  }
}

pub fn trace(layout: Layout) -> Airway {
  claim is_traced(layout, result)

  from_throat = flow.measure(layout, at_throat)
  span = from_throat.get(nostril) else return Airway { from_throat }
  from_nostril = flow.measure(layout, at_nostril)
  passage = find_passage(from_throat, from_nostril, span)
  from_passage = flow.measure(layout, passage)
  dead_ends = find_dead_ends(layout, from_passage)
  Airway { from_throat, from_nostril, passage, from_passage, dead_ends }
}

pub fn reaches(layout: Layout, cell: Cell) -> Bool { flow.measure(layout, at_throat).has(cell) }

fn find_passage(from_throat: Steps, from_nostril: Steps, span: Int) -> Set<Cell> {
  claim is_passage(from_throat, from_nostril, span, result)

  var cells = Set<Cell>()
  for cell, steps in from_throat {
    if from_nostril.get(cell) == span - steps { cells.add(cell) }
  }

  cells
}

fn find_dead_ends(layout: Layout, from_passage: Steps) -> Steps {
  claim are_dead_ends(layout, from_passage, result)

  var ends = from_passage
  ends.retain((cell, _) => is_dead_end(layout, from_passage, cell))
  ends
}

pub fn is_dead_end(layout: Layout, from_passage: Steps, cell: Cell) -> Bool {
  depth = from_passage.get(cell) else return false
  depth > 0 and not Side.all.any(side => {
    layout.joins(cell, side)
      and from_passage.get(cell.neighbor(side)) is some(next)
      and next > depth
  })
}

// How many pieces the air passes between the throat and the nostril, if it gets there.
pub fn Airway.length(self) -> Int? { (try @from_throat.get(nostril)) - 1 }

pub fn Airway.role(self, cell: Cell) -> Role {
  match @from_passage.get(cell) {
    some(0) => :passage
    some(_) => :branch
    none => if @from_throat.has(cell) { :blocked } else { :loose }
  }
}

// How far along its branch a piece is, or else how far from the throat.
pub fn Airway.count_at(self, cell: Cell) -> Int? {
  if @role(cell) == :branch { @from_passage.get(cell) } else { @from_throat.get(cell) }
}
