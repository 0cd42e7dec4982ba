// Drags along every tube that random play leaves, with all of the tools.
import ./airway
import ./hex { Cell }
import ./layout { Layout }
import ./levels
import ./play { dragged_through, random_play }

fn joined_to(layout: Layout, cell: Cell) -> List<Cell> {
  layout.joined_sides(cell).map(side => cell.neighbor(side))
}

// The cells from a tip back toward the throat, as far as the first that something else joins.
fn way_back(layout: Layout, tip: Cell) -> List<Cell> {
  var way: List<Cell> = [tip]
  while joined_to(layout, way[way.size - 1]).filter(next => not way.has(next)) is [only] {
    way.push(copy only)
  }

  way
}

test "any tip pushes back as far as a fossil, and nothing else loses a join" (seed: u32) {
  set_time_limit(2m)
  for before in random_play(levels.all[seed % 8], seed) {
    for tip, _ in before.pieces {
      if not airway.reaches(before, tip) or joined_to(before, tip).size != 1 { continue }
      way = way_back(before, tip)
      for count in 1..way.size {
        after = dragged_through(before, way[..=count])
        gone = way[..way[..count].find_where(cell => before.is_fossil(cell)) else count]
        for cell, _ in before.pieces {
          if gone.has(cell) {
            expect after.is_empty_at(cell)
          } else {
            expect joined_to(after, cell)
              == joined_to(before, cell).filter(next => not gone.has(next))
          }
        }
      }
    }
  }
}

test "dragging along a passage changes nothing, from wherever it starts" (seed: u32) {
  set_time_limit(2m)
  for layout in random_play(levels.all[seed % 8], seed) {
    passage = airway.trace(layout).passage
    for cell in passage {
      for next in joined_to(layout, cell) {
        if passage.has(next) { expect dragged_through(layout, [cell, next]) == layout }
      }
    }
  }
}
