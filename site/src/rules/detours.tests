// Draws tubes among gray pieces and fossils, and drags detours through them.
import random
import ./airway
import ./crest { Crest, nostril, throat }
import ./hex { Cell, Side }
import ./layout { Layout }
import ./piece { Piece }
import ./play { dragged, dragged_through, is_joined, trail }

const room = Crest.from_picture("""
   . . . . . .
  . . . . . . .
   . . . . . .
  . . . . . . .
   . . . . . .
    T
  """)

const route = "ne ne e e se sw"
const passage = trail(Cell { x: 0, y: 0 }, route)

fn one_of<T: Copy>(edit chance: random.Rng, choices: [T]) -> T {
  choices[chance.below(choices.size)]
}

// Some of the passage's pieces have openings to spare, and nothing else gets air. Any piece may be
// a fossil. One time in four the first is left out, so that the whole tube is gray.
fn cluttered_passage(edit chance: random.Rng) -> Layout {
  var layout = dragged(Layout(room), passage[0], route)
  for cell in room.hollow {
    if chance.below(3) == 0 { continue }
    var changed = copy layout
    needed = layout.joined_sides(cell)
    choices = piece.all.filter(choice => needed.all(side => choice.opens(side)))
    changed.put(cell, one_of(edit chance, choices))
    if passage.all(one => changed.joined_sides(one).size == 2) { layout = changed }
  }

  if chance.below(4) == 0 { layout.remove(passage[0]) }
  var crest = copy room
  for cell, one in layout.pieces {
    if chance.below(3) == 0 { crest.fossils[cell] = one }
  }

  var cluttered = Layout(crest)
  for cell, one in layout.pieces { cluttered.put(cell, one) }
  cluttered
}

// A way from one piece of the passage round to the next, if this walk finds one.
fn wander(edit chance: random.Rng) -> List<Cell>? {
  at = 1 + chance.below(passage.size - 2)
  goal = passage[at + 1]
  var way: List<Cell> = [passage[at]]
  for _ in 0..5 {
    cell = way[way.size - 1].neighbor(one_of(edit chance, Side.all))
    if not room.hollow.has(cell) or way.has(cell) or passage.has(cell) { return none }
    way.push(cell)
    if cell.side_toward(goal) is not none and chance.below(2) == 0 {
      way.push(goal)
      return if chance.below(2) == 0 { way } else { way.reversed() }
    }
  }

  none
}

// Whether a cell has a piece that could lead the way on. A fossil at either end has to face it
// already, and any other piece has to keep the joins that it had.
fn has_room_for(layout: Layout, way: [Cell], at: Int) -> Bool {
  cell = way[at]
  along = way[max(at - 1, 0)..min(at + 2, way.size)].filter_map(next => cell.side_toward(next))
  is_end = at == 0 or at == way.size - 1
  if is_end and layout.is_fossil(cell) { return layout.opens(cell, along[0]) }
  needed = along + layout.joined_sides(cell)
  piece.all.any(one => layout.can_hold(cell, one) and needed.all(side => one.opens(side)))
}

type Outcome = through_empty_cells | through_gray_piece | through_fossil | stopped | between_fossils

fn try_detour(before: Layout, way: [Cell]) -> Outcome {
  (left, rejoined) = (way[0], way[way.size - 1])
  after = dragged_through(before, way)
  is_through = is_joined(after, way)
  if List.filled_by(way.size, at => has_room_for(before, way, at)).all(it => it) {
    expect is_through
  }

  if airway.reaches(before, nostril) { expect airway.reaches(after, nostril) }

  // Off a passage, any drag may turn the fossil that it starts at away from another fossil.
  is_turned_away = before.is_fossil(left) and after.pieces[left] != before.pieces[left]
  if is_turned_away and before.is_fossil(rejoined) and not airway.reaches(before, nostril) {
    return :between_fossils
  }

  if before.is_fossil(left) and before.is_fossil(rejoined) {
    expect is_joined(after, [left, rejoined])
    return :between_fossils
  }

  if is_through {
    expect not is_joined(after, [left, rejoined])
    crossed = way[1..way.size - 1]
    if crossed.any(cell => before.is_fossil(cell)) { return :through_fossil }
    return if crossed.any(cell => before.pieces.has(cell)) {
      :through_gray_piece
    } else {
      :through_empty_cells
    }
  }

  if not way[1..way.size - 1].any(cell => is_joined(after, [cell, rejoined])) {
    expect is_joined(after, [left, rejoined])
  }

  :stopped
}

fn try_detours(seed: u32) -> List<Outcome> {
  var chance = random.new(seed), outcomes = List<Outcome>()
  layout = cluttered_passage(edit chance)
  while outcomes.size < 20 {
    if wander(edit chance) is some(way) { outcomes.push(try_detour(layout, way)) }
  }

  outcomes
}

test "a detour closes the direct join just when it gets through, whatever it crosses" (seed: u32) {
  set_time_limit(2m)
  _ = try_detours(seed)
}

test "those detours often end in each way" {
  set_time_limit(2m)
  outcomes = List.filled_by(100, seed => u32(seed)).flat_map(try_detours)
  for outcome in Outcome.all { expect outcomes.count(other => other == outcome) > 100 }
}
