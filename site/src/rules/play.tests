// Plays as a player would, for the rules' tests.
import random
import ./airway
import ./answers
import ./crest { nostril }
import ./gesture { Gesture }
import ./hex { Cell, Side }
import ./layout { Layout }
import ./levels { Level }
import ./tools { Tool }

// The name of a move toward each side.
pub const compass: List<Text> = ["e", "se", "sw", "w", "nw", "ne"]

// The cells along a drag, whose moves are compass points such as "ne e se".
pub fn trail(start: Cell, moves: Str) -> List<Cell> {
  var cells: List<Cell> = [start], cell = start
  for word in moves.split(' ') {
    index = compass.find(word) else panic("{word} isn't a move")
    cell = cell.neighbor(Side.all[index])
    cells.push(cell)
  }

  cells
}

pub fn random_trail(edit chance: random.Rng, start: Cell, moves: Int) -> List<Cell> {
  var cells: List<Cell> = [start]
  for at in 0..moves { cells.push(cells[at].neighbor(Side.all[chance.below(6)])) }
  cells
}

// With just one cell, this is a tap.
pub fn dragged_through(layout: Layout, cells: [Cell], tool: Tool = :carve) -> Layout {
  var gesture = Gesture.tapping(tool, layout, cells[0])
  for cell in cells { gesture.move_to(cell) }
  gesture.outcome()
}

pub fn dragged(layout: Layout, start: Cell, moves: Str) -> Layout {
  dragged_through(layout, trail(start, moves))
}

// A dinosaur's crest, with one of its known answers carved in it.
pub fn solved(level: Level, answer: Int = 0) -> Layout {
  var layout = Layout(level.crest)
  for drag in answers.to(level.name)[answer] { layout = dragged(layout, drag.from, drag.moves) }
  layout
}

// Starts from a known answer, since pieces that are strewn at random seldom reach the nostril. It
// gives the layout after each gesture, and mostly takes back one that blocks the air.
pub fn random_play(level: Level, seed: u32) -> List<Layout> {
  var chance = random.new(seed), layout = solved(level), played = List<Layout>()
  cells = level.crest.hollow.keys()
  for _ in 0..20 {
    start = cells[chance.below(cells.size)]
    (tool, moves) = (tools.all[chance.below(tools.all.size)], chance.below(5))
    changed = dragged_through(layout, random_trail(edit chance, start, moves), tool: tool)
    played.push(changed)
    if airway.reaches(changed, nostril) or chance.below(10) == 0 { layout = changed }
  }

  played
}

// Whether each of these cells is joined to the next.
pub fn is_joined(layout: Layout, run: [Cell]) -> Bool {
  every at in 1..run.size {
    run[at - 1].side_toward(run[at]) is some(side) and layout.joins(run[at - 1], side)
  }
}
