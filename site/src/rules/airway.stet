// Sorts a layout's pieces into the main passage, its branches, and those that get no air.
import ./crest { nostril, throat }
import ./flow
import ./hex { Cell, Side }
import ./layout { Layout }

pub data Airway {
  // How many steps each cell is from the throat. A cell that isn't connected to it is left out.
  from_throat: Map<Cell, Int>,
  // The rest are empty until the air reaches the nostril.
  from_nostril: Map<Cell, Int> = Map(),
  from_passage: Map<Cell, Int> = Map(),
  // The far end of each branch, and how long the branch is.
  dead_ends: Map<Cell, Int> = Map(),
}

// A piece is `blocked` if it's connected to the throat but the nostril isn't.
pub type Role = passage | branch | blocked | loose

pub fn trace(layout: Layout) -> Airway {
  from_throat = flow.measure(layout, Set.of([throat]))
  span = from_throat.get(nostril) else return Airway { from_throat }
  from_nostril = flow.measure(layout, Set.of([nostril]))
  from_passage = flow.measure(layout, passage(from_throat, from_nostril, span))
  dead_ends = dead_ends_of(layout, from_passage)
  Airway { from_throat, from_nostril, from_passage, dead_ends }
}

// The passage is the shortest way through. Ways that tie are all part of it, so that nothing
// depends on which was found first.
fn passage(from_throat: Map<Cell, Int>, from_nostril: Map<Cell, Int>, span: Int) -> Set<Cell> {
  var cells = Set<Cell>()
  for cell, steps in from_throat {
    if from_nostril.get(cell) == span - steps { cells.add(cell) }
  }

  cells
}

// A branch ends where it leads no further from the passage. So a loop ends at its middle.
fn dead_ends_of(layout: Layout, from_passage: Map<Cell, Int>) -> Map<Cell, Int> {
  var ends = from_passage
  ends.retain((cell, depth) => depth > 0 and not leads_deeper(layout, from_passage, cell, depth))
  ends
}

fn leads_deeper(layout: Layout, from_passage: Map<Cell, Int>, cell: Cell, depth: Int) -> Bool {
  Side.all.any(side => {
    layout.joins(cell, side)
      and from_passage.get(cell.neighbor(side)) is some(next)
      and next > depth
  })
}

// How many pieces the air passes between the throat and the nostril, if it gets there.
pub fn Airway.length(self) -> Int? { (try @from_throat.get(nostril)) - 1 }

pub fn Airway.role(self, cell: Cell) -> Role {
  match @from_passage.get(cell) {
    some(0) => :passage
    some(_) => :branch
    none => if @from_throat.has(cell) { :blocked } else { :loose }
  }
}
