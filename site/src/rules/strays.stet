// Invents dinosaurs, for when the real ones run out. Each call is the honk of tubes that were
// really carved in that crest, so there's always an answer.
import random
import ./airway
import ./crest { Crest, nostril, throat }
import ./hex { Cell, Side }
import ./layout { Layout }
import ./levels { Level }
import ./shaping
import ./voice

const crest_size = 25
const fossil_count = 6
const shortest_passage = 9
const longest_passage = 17
const longest_branch = 8

const name_starts = ["Tuba", "Cornu", "Bombo", "Tromba", "Klaxo", "Buccino", "Kazoo"]
const name_ends = ["lophus", "saurus", "titan", "frons", "rhinus"]

// Each tube of the answer is the cells of one drag.
type Stray { level: Level, answer: List<List<Cell>> }

// The same number always gives the same dinosaur.
pub fn level(number: u32) -> Level { invent(number).level }

pub fn name_of(number: u32) -> Text { "{name_starts[number % 7]}{name_ends[number % 5]}" }

fn invent(number: u32) -> Stray {
  name = name_of(number)
  story = "Stray no. {number}, and new to science. Its herd’s call can be matched, but nobody has written down how."
  var chance = random.new(number)
  lean = Int(number) % 4

  // Short walks reach the nostril most often, so the calls would be alike without a varied minimum.
  shortest = shortest_passage + chance.below(longest_passage - shortest_passage)
  loop {
    var crest = grow_crest(edit chance, lean)
    answer = plan_tubes(edit chance, crest, shortest) else continue
    add_fossils(edit chance, edit crest, answer)
    call = voice.of(airway.trace(carve(crest, answer))) else continue
    if call.length == answer[0].size and call.muffled.size >= 2 {
      return Stray { level: Level { name, story, crest, call, stray_number: number }, answer }
    }
  }
}

// Of two cells along the edge, the snugger is added each time, which keeps the crest rounded.
fn grow_crest(edit chance: random.Rng, lean: Int) -> Crest {
  var crest = Crest.from_picture(" . . . .\nT")
  while crest.hollow.size < crest_size {
    var edge = crest.hollow.keys()
      .flat_map(neighbors)
      .filter(cell => has_room(cell, lean) and not crest.hollow.has(cell))
    chance.shuffle(edit edge)
    edge.truncate(2)
    snugger = edge.max_by(cell => neighbors(cell).count(other => crest.hollow.has(other)))
    crest.hollow.add(snugger else panic("there's room for more than a crest"))
  }

  crest
}

// A crest grows in four rows above its base, each of which is `lean` half cells further back.
fn has_room(cell: Cell, lean: Int) -> Bool {
  -4 <= cell.y < 0 and -2 <= cell.x - lean * cell.y <= 9
}

// Most walks go astray, so this tries many before it gives up on the crest.
fn plan_passage(edit chance: random.Rng, crest: Crest, shortest: Int) -> List<Cell>? {
  (entrance, exit) = (throat.neighbor(:north_east), nostril.neighbor(:north_west))
  for _ in 0..100 {
    var free = copy crest.hollow
    passage = wander(edit chance, edit free, entrance, longest_passage, goal: exit)
    if passage.last() == exit and passage.size >= shortest { return passage }
  }

  none
}

// Plans a passage and two branches.
fn plan_tubes(edit chance: random.Rng, crest: Crest, shortest: Int) -> List<List<Cell>>? {
  passage = try plan_passage(edit chance, crest, shortest)
  var free = Set.of(crest.hollow.keys().filter(cell => not passage.has(cell)))
  var tubes: List<List<Cell>> = [passage]
  for _ in 0..2 {
    (fork, size) = (passage[chance.below(passage.size)], 3 + chance.below(longest_branch - 1))
    tubes.push(wander(edit chance, edit free, fork, size))
  }

  tubes
}

// Walks at random through free cells, until it has `size` of them, reaches the goal or is stuck.
fn wander(
  edit chance: random.Rng,
  edit free: Set<Cell>,
  start: Cell,
  size: Int,
  goal: Cell? = none,
) -> List<Cell> {
  var cells = List<Cell>(), cell = start
  loop {
    cells.push(cell)
    free.swap_remove(cell)
    choices = neighbors(cell).filter(next => free.has(next))
    if cells.size == size or goal == cell or choices.is_empty() { return cells }
    cell = choices[chance.below(choices.size)]
  }
}

fn add_fossils(edit chance: random.Rng, edit crest: Crest, tubes: [List<Cell>]) {
  pieces = carve(crest, tubes).pieces
  var cells = pieces.keys()
  chance.shuffle(edit cells)
  for cell in cells[..fossil_count] { crest.add_fossil(cell, pieces[cell].shape) }
}

// A save has only a stray's number, so this must always give what it does now. That's why it
// doesn't use carving.stet, which changes with what a player's drag does.
fn carve(crest: Crest, tubes: [List<Cell>]) -> Layout {
  var layout = Layout(crest)
  for tube in tubes {
    var tip = tube[0], entered_by: Side? = none
    for cell in tube {
      side = tip.side_toward(cell) else continue
      layout = led_on(layout, tip, side, entered_by) else continue
      (tip, entered_by) = (cell, side.opposite())
    }
  }

  layout
}

// A fossil keeps the join that the tube came in by, and any other that isn't to a fossil.
fn led_on(layout: Layout, cell: Cell, side: Side, entered_by: Side?) -> Layout? {
  next = cell.neighbor(side)
  half = try shaping.opened(copy layout, cell, side, other => {
    entered_by == other or not layout.is_fossil(cell.neighbor(other))
  })

  shaping.opened(half, next, side.opposite(), other => not layout.is_fossil(next.neighbor(other)))
}

fn neighbors(cell: Cell) -> List<Cell> { Side.all.map(side => cell.neighbor(side)) }
