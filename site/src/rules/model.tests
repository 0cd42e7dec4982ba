// A slow, plain version of README.md's tube model, which shares no code with the real one. Random
// play is compared with it.
import ./airway
import ./layout { Layout }
import ./levels
import ./piece { Shape }
import ./play { random_play }
import ./voice { Voice }

type Spot = (Int, Int)

// Each spot that has a piece, and the spots that it opens toward.
type Openings = Map<Spot, List<Spot>>

const throat: Spot = (-1, 1)
const nostril: Spot = (7, 1)
const clockwise: List<Spot> = [(2, 0), (1, 1), (-1, 1), (-2, 0), (-1, -1), (1, -1)]

// Each opening is this many sixths of a turn from the way that the piece faces.
table turns(shape: Shape) -> List<Int> {
  :dead_end    => [0]
  :straight    => [0, 3]
  :bend        => [0, 2]
  :hairpin     => [0, 1]
  :even_fork   => [0, 2, 4]
  :left_fork   => [0, 2, 3]
  :right_fork  => [0, 3, 4]
  :narrow_fork => [0, 1, 2]
}

fn openings_of(layout: Layout) -> Openings {
  var openings = Openings()
  openings[throat] = [(0, 0)]
  openings[nostril] = [(6, 0)]
  for cell, placed in layout.pieces {
    openings[(cell.x, cell.y)] = turns(placed.shape).map(turn => {
      (dx, dy) = clockwise[(Int(placed.facing) + turn) % 6]
      (cell.x + dx, cell.y + dy)
    })
  }

  openings
}

fn joined_to(openings: Openings, spot: Spot) -> List<Spot> {
  openings[spot].filter(other => openings.get(other) is some(back) and back.has(spot))
}

// Every way to carry on from `walk` without crossing it, including that of stopping here.
fn walks(openings: Openings, walk: List<Spot>) -> List<List<Spot>> {
  var found: List<List<Spot>> = [walk]
  for next in joined_to(openings, walk[walk.size - 1]) {
    if not walk.has(next) { found.append(walks(openings, walk + [next])) }
  }

  found
}

fn plain_voice(layout: Layout) -> Voice? {
  openings = openings_of(layout)
  ways = walks(openings, [throat]).filter(walk => walk.last() == nostril)
  shortest = try ways.map(way => way.size).min()
  passage = ways.filter(way => way.size == shortest).flat_map(way => way)

  // The throat and the nostril aren't pieces.
  length = shortest - 2
  var depths = Map<Spot, Int>()
  for walk in passage.flat_map(spot => walks(openings, [spot])) {
    tip = walk[walk.size - 1]
    depths[tip] = min(depths.get(tip) else walk.size, walk.size - 1)
  }

  var muffled = Set<Int>()
  for spot, depth in depths {
    if depth == 0 or joined_to(openings, spot).any(next => depths[next] > depth) { continue }
    for odd in 1..100 by 2 {
      note = F64(odd * length) / F64(depth)
      for overtone in 2..=8 {
        if (note - F64(overtone)).abs() < 0.3334 { muffled.add(overtone) }
      }
    }
  }

  Voice { length, muffled }
}

test "whatever is played, the voice is the plain model's" (seed: u32) {
  set_time_limit(2m)
  for layout in random_play(levels.all[seed % 8], seed) {
    expect voice.of(airway.trace(layout)) == plain_voice(layout)
  }
}

test "random play reaches many voices, and blocked crests too" {
  set_time_limit(2m)
  var voices = List<Voice?>()
  for seed in 0..80 {
    for layout in random_play(levels.all[seed % 8], u32(seed)) {
      if not voices.has(plain_voice(layout)) { voices.push(plain_voice(layout)) }
    }
  }

  expect voices.size > 80 and voices.has(none)
}
