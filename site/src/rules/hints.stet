// What a stuck player is told, and the step that they're offered.
import ./crest { nostril, throat }
import ./hex { Cell }
import ./joins { Join }
import ./layout { Layout }
import ./solver { Solver }
import ./steps { Step }
import ./voice { Voice }

// A route is its cells, from the throat on. A passage is one that's joined to the nostril too.
pub type Finding =
  | matches
  | one_change
  | all_fits
  | good_route(List<Cell>)
  | good_passage(List<Cell>)

// The cells that are marked in the crest.
pub fn Finding.run(self) -> List<Cell> {
  if self is :good_route(run) | :good_passage(run) { run } else { [] }
}

pub data Hint { finding: Finding, step: Step? = none }

// The steps head for one answer while wrong tubes are cut off, and for one more once everything
// fits. They change a cell at most once for each, so as to stay within twice the crest's cells.
pub fn of(layout: Layout, call: Voice) -> Hint {
  claim (result.finding == :matches) == steps.matches(layout, call)
  claim (result.step is none) == (result.finding == :matches)
  claim if result is Hint { finding: :one_change, step: some(step) } {
    steps.matches(step.applied_to(layout), call)
  }

  claim if result is Hint { finding: :all_fits, step: some(step) } {
    every join in joins.reached(layout) { join.is_in(step.applied_to(layout)) }
  }

  // Each marked cell keeps the join that leads into it.
  claim if result.step is some(step) {
    every cell in result.finding.run() {
      any join: Join {
        join.to() == cell and join.is_in(layout) and join.is_in(step.applied_to(layout))
      }
    }
  }

  if steps.matches(layout, call) { return Hint { finding: :matches } }
  if steps.to_match(layout, call) is some(step) { return Hint { finding: :one_change, step } }
  solver = Solver(layout, call)
  if solver.find(kept: joins.reached(layout)) is some(answer) {
    return Hint { finding: :all_fits, step: steps.toward(layout, answer) }
  }

  route = longest_route(layout, solver, [], throat)
  run = route.map(join => join.to()).filter(cell => cell != nostril)
  Hint {
    finding: if run.size < route.size { :good_passage(run) } else { :good_route(run) },
    step: steps.toward(layout, answer_keeping_most(layout, solver, route)),
  }
}

// The furthest that a good route goes on through the layout's joins, while it stays good.
fn longest_route(layout: Layout, solver: Solver, route: List<Join>, end: Cell) -> List<Join> {
  proved require every join in route { join.is_in(layout) }

  claim every join in result { join.is_in(layout) }

  joins.at(layout, end)
      .filter(join => solver.find(route: copy route + [join]) is not none)
      .map(join => longest_route(layout, solver, copy route + [join], join.to()))
      .max_by(longer => longer.size)
    else route
}

// An answer that begins with the route, and keeps each of the player's other joins that it can,
// from the route outward.
fn answer_keeping_most(layout: Layout, solver: Solver, route: [Join]) -> Layout {
  claim every join in route { join.is_in(result) }

  var answer = solver.find(route: route) else panic("every crest has an answer")
  var kept = List<Join>(), cells = route.map(join => join.to()), done = 0
  while cells.get(done) is some(cell) {
    done += 1
    for join in joins.at(layout, cell) {
      if join.to() == throat or cells.has(join.to()) { continue }
      if not join.is_in(answer) {
        answer = solver.find(route: route, kept: copy kept + [join]) else continue
      }

      kept.push(join)
      cells.push(join.to())
    }
  }

  answer
}
