import random
import ./airway
import ./answers
import ./crest { nostril }
import ./levels { Level }
import ./play { dragged, dragged_through, random_trail, solved }

// The crest after each step of one of its answers, from untouched to finished.
fn stages(level: Level) -> List<Layout> {
  var layout = Layout(level.crest), found: List<Layout> = [Layout(level.crest)]
  for drag in answers.to(level.name)[0] {
    (before, moves) = (copy layout, drag.moves.split(' ').list())
    for count in 1..=moves.size {
      layout = dragged(before, drag.from, moves[..count].join(" "))
      found.push(layout)
    }
  }

  found
}

test "carving into an empty cell brings it air or disturbs nothing, and never blocks a passage" {
  set_time_limit(2m)
  level = levels.all[each(0..8)]
  for before in stages(level) {
    for cell in level.crest.hollow.keys().filter(cell => before.is_empty_at(cell)) {
      after = Gesture.tapping(:carve, before, cell).outcome()
      expect airway.reaches(after, cell)
        or before.pieces.all((other, piece) => after.pieces.get(other) == piece)
      expect airway.reaches(after, nostril) or not airway.reaches(before, nostril)
    }
  }
}

test "no drag blocks a passage that worked" (seed: u32) {
  set_time_limit(2m)
  level = levels.all[seed % 8]
  cells = level.crest.hollow.keys()
  var chance = random.new(seed), layout = solved(level)
  for _ in 0..20 {
    (start, moves) = (cells[chance.below(cells.size)], 1 + chance.below(6))
    layout = dragged_through(layout, random_trail(edit chance, start, moves))
    expect airway.reaches(layout, nostril)
  }
}
