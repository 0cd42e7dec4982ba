// Changes to one cell, and which of them a hint offers.
import ./airway { Airway }
import ./herd
import ./hex { Cell, Side }
import ./joins { Join }
import ./layout { Layout, differ_only_at }
import ./piece { Piece }
import ./voice { Voice }

// A step with no piece empties its cell.
pub data Step { cell: Cell, piece: Piece? }

pub fn Step.applied_to(self, layout: Layout) -> Layout {
  claim differ_only_at(result, layout, @cell)

  var after = copy layout
  if @piece is some(piece) { after.put(@cell, piece) } else { after.remove(@cell) }
  after
}

pub fn matches(layout: Layout, call: Voice) -> Bool {
  herd.accepts(call, voice.of(airway.trace(layout)))
}

// A step that makes the crest match, if there is one. It breaks as few joins as it can.
pub fn to_match(layout: Layout, call: Voice) -> Step? {
  claim if result is some(step) { matches(step.applied_to(layout), call) }

  reached = joins.reached(layout)
  layout.crest.hollow.keys()
    .flat_map(cell => choices_at(layout, cell))
    .filter(step => matches(step.applied_to(layout), call))
    .min_by(step => {
      after = step.applied_to(layout)
      reached.count(join => not join.is_in(after))
    })
}

// The plainest step for each way that a cell could be joined to its neighbors.
fn choices_at(layout: Layout, cell: Cell) -> List<Step> {
  waiting = Side.all.filter(side => layout.opens(cell.neighbor(side), side.opposite()))
  var choices = Map<List<Side>, Step>()
  if not layout.is_fossil(cell) { choices[[]] = Step { cell, piece: none } }
  for piece in piece.all {
    if not layout.can_hold(cell, piece) { continue }
    _ = choices.get_or_insert(waiting.filter(side => piece.opens(side)), Step { cell, piece })
  }

  choices.values()
}

// Gives one cell the piece that it has in the answer, so no cell is changed twice on the way there.
// It cuts off wrong tubes first, and then works outward from the throat.
pub fn toward(layout: Layout, answer: Layout) -> Step {
  // It never breaks a join that the crest and the answer share.
  claim every join: Join {
    if join.is_in(layout) and join.is_in(answer) { join.is_in(result.applied_to(layout)) }
  }

  plan = airway.trace(answer)
  wrong = wrong_joins(layout, answer)
  steps = layout.crest.hollow.keys()
    .filter(cell => needs_work(layout, answer, plan, cell))
    .sorted_by(
      cell => (
        not wrong.any(join => join.from == cell),
        Int(plan.role(cell)),
        plan.from_throat.get(cell) else 0,
      )
    )
    .map(cell => Step { cell, piece: answer.pieces.get(cell) })

  // A step that would lead the air astray waits until what's in its way has been changed.
  safest = steps.min_by(step => {
    wrong_joins(step.applied_to(layout), answer).count(join => not wrong.has(join))
  })

  safest else panic("a crest that needs no work matches")
}

fn wrong_joins(layout: Layout, answer: Layout) -> List<Join> {
  joins.reached(layout).filter(join => not join.is_in(answer))
}

// Whether a cell lacks an opening that the answer's tubes need, or has one that would let air out
// of them.
fn needs_work(layout: Layout, answer: Layout, plan: Airway, cell: Cell) -> Bool {
  is_used = plan.from_throat.has(cell)
  Side.all.any(side => {
    (next, back) = (cell.neighbor(side), side.opposite())
    if is_used and answer.joins(cell, side) { return not layout.opens(cell, side) }
    (is_used or plan.from_throat.has(next))
      and layout.opens(cell, side)
      and not answer.opens(cell, side)
      and (layout.opens(next, back) or answer.opens(next, back))
  })
}
