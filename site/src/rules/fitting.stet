// Picks the pieces for a draft. A fossil may have openings to spare, and those mustn't meet.
import ./draft { Draft, Spot, bit, openings }
import ./hex { Side }
import ./layout { Layout }
import ./piece { Piece }

// A fossil, and the ways round it that open the sides that the draft joins.
type Fossil { at: Int, turns: List<Piece> }

// The layout in which the air reaches just the draft's joins. Fossils stay as they are in `now`
// wherever they can. There's none if no way of turning them keeps them apart.
pub fn fit(now: Layout, spots: [Spot], tubes: Draft) -> Layout? {
  var fossils = List<Fossil>()
  for at, spot in spots {
    if not now.is_fossil(spot.cell) { continue }
    piece = now.pieces[spot.cell]
    turns = List.filled_by(6, sixths => Piece { ..piece, facing: piece.facing.turned(u8(sixths)) })
    fossils.push(Fossil { at, turns: turns.filter(turn => tubes.sides[at] & ~openings(turn) == 0) })
  }

  // Those in the tubes have the least choice, so a clash is found soonest if they go first.
  fossils.sort_by(fossil => not tubes.has(fossil.at))
  var chosen = Map<Int, Piece>()
  if not turn_apart(spots, tubes, fossils, edit chosen) { return none }

  var layout = Layout(now.crest)
  for at, spot in spots {
    sides = Side.all.filter(side => tubes.sides[at] & bit(side) != 0)
    if (chosen.get(at) else piece.opening(sides)) is some(fitted) { layout.put(spot.cell, fitted) }
  }

  layout
}

fn turn_apart(
  spots: [Spot],
  tubes: Draft,
  fossils: [Fossil],
  edit chosen: Map<Int, Piece>,
) -> Bool {
  Fossil { at, turns } = fossils.first() else return true
  for turn in turns {
    spare = openings(turn) & ~tubes.sides[at]
    clashes = spots[at].ways.any(way => {
      spare & way.out != 0
        and (tubes.has(at) or tubes.has(way.to))
        and chosen.get(way.to) is some(other)
        and openings(other) & way.back != 0
    })

    if clashes { continue }
    chosen[at] = turn
    if turn_apart(spots, tubes, fossils[1..], edit chosen) { return true }
    chosen.swap_remove(at)
  }

  false
}
