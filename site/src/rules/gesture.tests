import random
import ./airway
import ./answers
import ./hex { Side }
import ./levels { Level }
import ./sketch { dragged }

// The crest after each step of one of its answers, from untouched to finished.
fn stages(level: Level) -> List<Layout> {
  var layout = Layout(level.crest), found: List<Layout> = [Layout(level.crest)]
  for drag in answers.to(level.name)[0] {
    (before, moves) = (copy layout, drag.moves.split(' ').list())
    for count in 1..=moves.size {
      layout = dragged(before, drag.from, moves[..count].join(" "))
      found.push(layout)
    }
  }

  found
}

fn has_air(layout: Layout, cell: Cell) -> Bool { airway.trace(layout).from_throat.has(cell) }

fn has_voice(layout: Layout) -> Bool { airway.trace(layout).length() is not none }

test "carving into an empty cell brings it air or disturbs nothing, and never blocks a passage" {
  set_time_limit(2m)
  level = levels.all[each(0..8)]
  for before in stages(level) {
    for cell in level.crest.hollow.keys().filter(cell => before.is_empty_at(cell)) {
      after = Gesture.tapping(:carve, before, cell).outcome()
      expect has_air(after, cell)
        or before.pieces.all((other, piece) => after.pieces.get(other) == piece)
      expect has_voice(after) or not has_voice(before)
    }
  }
}

test "no drag blocks a passage that worked" (seed: u32) {
  set_time_limit(2m)
  level = levels.all[seed % 8]
  cells = level.crest.hollow.keys()
  var chance = random.new(seed), layout = stages(level).last() else panic("it has an answer")
  for _ in 0..20 {
    var cell = cells[chance.below(cells.size)], gesture = Gesture.tapping(:carve, layout, cell)
    for _ in 0..=chance.below(6) {
      cell = cell.neighbor(Side.all[chance.below(6)])
      gesture.move_to(cell)
    }

    layout = gesture.outcome()
    expect has_voice(layout)
  }
}
