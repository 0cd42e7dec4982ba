import random
import ./airway
import ./levels { Level }
import ./piece
import ./play { compass, dragged, is_joined, trail }
import ./strays

const first = Cell { x: 0, y: 0 }

fn carved(level: Level, drags: [Str]) -> Layout {
  var layout = Layout(level.crest)
  for moves in drags { layout = dragged(layout, first, moves) }
  layout
}

// The layouts that Do it leads through, from this one to a match. Each step has to change one cell,
// and keep what its hint has called good. Once everything fits, no step may spoil that.
pub fn follow(start: Layout, call: Voice) -> List<Layout> {
  var layout = copy start, way: List<Layout> = [start], has_fitted = false
  cells = start.crest.hollow.keys()
  while of(layout, call) is Hint { finding, step: some(step) } {
    after = step.applied_to(layout)
    expect cells.filter(cell => after.pieces.get(cell) != layout.pieces.get(cell)) == [step.cell]
    expect match finding {
      :matches => false
      :one_change => voice.of(airway.trace(after)) == call
      :all_fits => joins.reached(layout).all(join => join.is_in(after))
      :good_route(run) => is_joined(after, [throat] + run)
      :good_passage(run) => is_joined(after, [throat] + run + [nostril])
    }

    expect not has_fitted or finding is :all_fits | :one_change
    has_fitted = finding == :all_fits
    expect way.size <= 2 * cells.size
    way.push(after)
    layout = after
  }

  expect voice.of(airway.trace(layout)) == call
  way
}

test "the hatchling's steps only turn fossils" {
  Level { crest, call, .. } = levels.all[0]
  expect of(Layout(crest), call).finding == :all_fits
  for layout in follow(Layout(crest), call) { expect layout.pieces.size == 5 }
}

test "a passage that's too short is good until it has to turn off" {
  level = levels.all[1]
  expect of(carved(level, ["e e e"]), level.call).finding == :good_route(trail(first, "e e"))
}

test "a dead end that's a piece too long takes one change" {
  level = levels.all[2]
  layout = carved(level, ["e e nw e se", "nw e ne"])
  expect of(layout, level.call).finding == :one_change and follow(layout, level.call).size == 2
}

test "a passage and a dead end that fit are kept all the way to a match" {
  level = levels.all[3]
  passage = "e e nw w ne ne e sw se e sw"
  start = carved(level, [passage, "w nw"])
  expect of(start, level.call).finding == :all_fits
  for layout in follow(start, level.call) {
    expect airway.trace(layout).passage == Set.of([throat, nostril] + trail(first, passage))
    expect is_joined(layout, trail(first, "w nw"))
  }
}

test "a passage of the right length that leaves no room is good only in part" {
  level = levels.all[7]
  layout = carved(level, ["e nw w nw w w nw w nw e e se e e se e se e se"])
  expect airway.trace(layout).length() == 20
  expect of(layout, level.call).finding == :good_route(trail(first, "e nw w nw w w nw"))
  expect follow(layout, level.call).size - 1 <= 56
}

test "a good passage stays, and so does the one of its three dead ends that's right" {
  level = levels.all[3]
  passage = "e e nw w ne ne e sw se e sw"
  var start = carved(level, [passage, "w nw"])
  start = dragged(start, Cell { x: 5, y: -3 }, "nw w w se")
  start = dragged(start, Cell { x: 1, y: -1 }, "w ne nw sw")
  expect of(start, level.call).finding == :good_passage(trail(first, passage))
  for layout in follow(start, level.call) { expect is_joined(layout, trail(first, "w nw")) }
}

test "a whole route that isn't joined to the nostril isn't called a passage" {
  level = levels.all[1]
  passage = "ne e ne e se w se"
  var layout = carved(level, [passage, "e e"])
  layout.put(Cell { x: 6, y: 0 }, piece.Piece { shape: :dead_end, facing: :north_west })
  expect of(layout, level.call).finding is :good_route(run) and run.size == 8
}

// Pieces strewn over some or all of an answer or a bare crest, and then a few drags from the air.
pub fn muddle(level: Level, seed: u32) -> Layout {
  var chance = random.new(seed), layout = Layout(level.crest)
  cells = level.crest.hollow.keys()
  if chance.below(2) == 0 { layout = Solver(layout, level.call).find() else layout }
  for _ in 0..[0, 3, 100][chance.below(3)] {
    cell = cells[chance.below(cells.size)]
    layout.put(cell, piece.all[chance.below(piece.all.size)])
    layout.turn(cell)
  }

  for _ in 0..chance.below(5) {
    reached = airway.trace(layout).from_throat.keys()
    var moves = List<Text>()
    for _ in 0..=chance.below(12) { moves.push(compass[chance.below(6)]) }
    layout = dragged(layout, reached[chance.below(reached.size)], moves.join(" "))
  }

  layout
}

test "steps lead from any muddle in a dinosaur's crest to a match" (seed: u32) {
  set_time_limit(3m)
  level = levels.all[seed % 8]
  _ = follow(muddle(level, seed), level.call)
}

test "steps lead from any muddle in a stray's crest to a match" (number: u32, seed: u32) {
  set_time_limit(3m)
  level = strays.level(number)
  _ = follow(muddle(level, seed), level.call)
}

test "steps lead from each untouched crest to a match" {
  set_time_limit(5m)
  for level in levels.all + List.filled_by(200, at => strays.level(u32(at + 1))) {
    _ = follow(Layout(level.crest), level.call)
  }
}

test "the same pieces get the same hint, in whatever order they were laid" (seed: u32) {
  set_time_limit(2m)
  level = levels.all[seed % 8]
  layout = muddle(level, seed)
  var relaid = Layout(level.crest)
  for cell in layout.pieces.keys().reversed() { relaid.put(cell, layout.pieces[cell]) }
  expect of(relaid, level.call) == of(layout, level.call)
}
