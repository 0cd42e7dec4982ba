// A slow, plain version of README.md's four hints. It lists every answer in a small crest, and
// shares nothing with the search.
import random
import ./airway
import ./crest { Crest, nostril, throat }
import ./hex { Cell, Side }
import ./hints { Finding, follow, muddle }
import ./layout { Layout }
import ./levels { Level }
import ./piece { Piece, Shape }
import ./voice { Voice }

type Edge = (Cell, Side)

fn edges_from(cell: Cell) -> List<Edge> { Side.all.map(side => (cell, side)) }

// Every way to grow a tree further, by taking or leaving each edge that's still undecided.
fn trees(crest: Crest, tree: List<Edge>, undecided: [Edge]) -> List<List<Edge>> {
  (cell, side) = undecided.first() else return [tree]
  next = cell.neighbor(side)
  is_free = (crest.hollow.has(next) or next == nostril) and sides_in(tree, next).is_empty()
  without = trees(crest, tree, undecided[1..])
  if not is_free or sides_in(tree, cell).size == 3 { return without }
  without + trees(
    crest,
    tree + [(cell, side)],
    undecided[1..] + if next == nostril { [] } else { edges_from(next) },
  )
}

fn sides_in(tree: [Edge], cell: Cell) -> List<Side> {
  Side.all.filter(
    side => tree.has((cell, side)) or tree.has((cell.neighbor(side), side.opposite()))
  )
}

fn reached_edges(layout: Layout) -> List<Edge> {
  airway.trace(layout).from_throat
    .keys()
    .flat_map(edges_from)
    .filter(((cell, side)) => layout.joins(cell, side))
}

// A layout in which the air reaches just this tree, if any way of turning the fossils gives one.
fn built(crest: Crest, tree: [Edge]) -> Layout? {
  if sides_in(tree, nostril) != [:north_west] { return none }
  var layouts: List<Layout> = [Layout(crest)]
  for cell in crest.hollow {
    sides = sides_in(tree, cell)
    fitting = piece.all.filter(
      it => crest.fossils.get(cell)?.shape == it.shape and sides.all(side => it.opens(side))
    )
    choices = if crest.fossils.has(cell) { fitting } else { [piece.opening(sides) else continue] }
    layouts = layouts.flat_map(layout => choices.map(choice => with_piece(layout, cell, choice)))
  }

  layouts.first_where(layout => reached_edges(layout).size == 2 * tree.size)
}

fn with_piece(layout: Layout, cell: Cell, choice: Piece?) -> Layout {
  var changed = copy layout
  if choice is some(it) { changed.put(cell, it) } else { changed.remove(cell) }
  changed
}

// One layout for each set of joins that has a voice and no loop.
fn voiced_layouts(crest: Crest) -> List<Layout> {
  trees(crest, [(throat, :north_east)], edges_from(throat.neighbor(:north_east)))
    .filter_map(tree => built(crest, tree))
}

fn voice_of(layout: Layout) -> Voice? { voice.of(airway.trace(layout)) }

// As much of an answer's passage as the layout has joined, from the throat on.
fn shared_run(layout: Layout, answer: Layout) -> List<Cell> {
  traced = airway.trace(answer)
  passage = traced.passage.keys().sorted_by(cell => traced.from_throat[cell])
  var run = List<Cell>()
  for at in 1..passage.size {
    side = passage[at - 1].side_toward(passage[at]) else panic("a passage has no gaps")
    if not layout.joins(passage[at - 1], side) { break }
    run.push(passage[at])
  }

  run
}

// There are several only where runs tie for the longest.
fn true_findings(layout: Layout, call: Voice, answers: [Layout]) -> List<Finding> {
  if voice_of(layout) == call { return [:matches] }
  for cell in layout.crest.hollow {
    if voice_of(with_piece(layout, cell, none)) == call { return [:one_change] }
    if piece.all.any(it => voice_of(with_piece(layout, cell, it)) == call) { return [:one_change] }
  }

  reached = reached_edges(layout)
  if answers.any(answer => reached.all(((cell, side)) => answer.joins(cell, side))) {
    return [:all_fits]
  }

  runs = answers.map(answer => shared_run(layout, answer))
  longest = runs.map(run => run.size).max()
  runs.filter(run => run.size == longest).map(run => {
    if run.last() == nostril {
      Finding.good_passage(run[..run.size - 1])
    } else {
      Finding.good_route(run)
    }
  })
}

// Gives the findings that it has checked.
fn compare(level: Level, voiced: [Layout], seed: u32) -> List<Finding> {
  answers = voiced.filter(layout => voice_of(layout) == level.call)
  follow(muddle(level, seed), level.call).map(layout => {
    finding = hints.of(layout, level.call).finding
    expect true_findings(layout, level.call, answers).has(finding)
    finding
  })
}

test "the three smallest dinosaurs' hints are the plain model's" {
  set_time_limit(5m)
  var seen = List<Finding>()
  for level in levels.all[..3] {
    voiced = voiced_layouts(level.crest)
    for seed in 0..30 { seen.append(compare(level, voiced, u32(seed))) }
  }

  expect seen.has(:matches) and seen.has(:one_change) and seen.has(:all_fits)
  expect seen.any(it => it is :good_route(_)) and seen.any(it => it is :good_passage(_))
}

test "so are the hints in a small crest with any fossils, for any call that it can make" (
  seed: u32,
) {
  set_time_limit(5m)
  var chance = random.new(seed), crest = Crest.from_picture("   . .\n  . . .\n . . . .\nT")
  cells = crest.hollow.keys()
  for _ in 0..=chance.below(4) {
    crest.add_fossil(cells[chance.below(cells.size)], Shape.all[chance.below(8)])
  }

  voiced = voiced_layouts(crest)
  if voiced.is_empty() { return }
  call = voice_of(voiced[chance.below(voiced.size)]) else panic("each has a voice")
  _ = compare(Level { name: "", story: "", crest, call }, voiced, seed)
}

test "an answer is found even if it has to take in a fossil that can't be turned away" {
  set_time_limit(2m)
  crest = Crest.from_picture("   . Y\n  S R L\n . . H .\nT")
  level = Level { name: "", story: "", crest, call: Voice { length: 5 } }
  voiced = voiced_layouts(crest)
  for seed in 0..10 { _ = compare(level, voiced, u32(seed)) }
}
