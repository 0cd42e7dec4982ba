// Searches for an answer, which is a layout that the herd would accept and in which the air reaches
// no loop. It tries passages and dead ends in a fixed order, and the joins that it's told to keep
// only rule some out. So keeping more of an answer's own joins leads to the same answer.
import ./airway
import ./crest { nostril }
import ./draft { Draft, Spot, Way, bit, nostril_spot, throat_spot }
import ./fitting
import ./herd
import ./joins { Join }
import ./layout { Layout }
import ./voice { Voice, overtones }

// A set of overtones, with a bit for each.
type Overtones = u16

pub type Solver {
  now: Layout,
  spots: List<Spot>,
  call: Voice,
  // What a dead end of each length muffles. It's none if that includes an overtone that should
  // ring.
  muffled_by: List<Overtones?>,
  // The fewest steps from each cell to the nostril, with nothing in the way.
  to_nostril: List<Int>,
}

// `sealed` has the tips of the dead ends that are counted on to muffle something.
type Search {
  route: List<Way>,
  tubes: Draft,
  passage: List<Int> = [],
  sealed: List<Int> = [],
  answer: Layout? = none,
}

pub fn Solver.new(now: Layout, call: Voice) -> Solver {
  spots = draft.spots(now.crest)
  wanted = muffled_in(call)
  muffled_by = List.filled_by(spots.size, branch => {
    muffled = bits(overtone => voice.muffles(call.length, branch, overtone))
    if muffled & ~wanted == 0 { some(muffled) } else { none }
  })

  to_nostril = spots.map(spot => {
    (across, down) = ((spot.cell.x - nostril.x).abs(), (spot.cell.y - nostril.y).abs())
    max(down, (across + down) / 2)
  })

  Solver { now, spots, call, muffled_by, to_nostril }
}

fn muffled_in(call: Voice) -> Overtones { bits(overtone => call.muffled.has(overtone)) }

fn bits(has: fn(Int) -> Bool) -> Overtones {
  u16(overtones.sum(overtone => if has(overtone) { 1 << overtone } else { 0 }))
}

fn has_lowest(muffled: Overtones, ringing: Overtones) -> Bool {
  muffled & ringing & ~(ringing - 1) != 0
}

// The first answer whose passage begins with `route`, and that has the `kept` joins too. Each of
// those has to lead on from the route, or from an earlier one.
pub fn Solver.find(self, route: [Join] = [], kept: [Join] = []) -> Layout? {
  claim if result is some(answer) {
    route.all(join => join.is_in(answer)) and kept.all(join => join.is_in(answer))
  }

  answer = try @search(route, kept)
  has_joins = route.all(join => join.is_in(answer)) and kept.all(join => join.is_in(answer))
  if not has_joins or not herd.accepts(@call, voice.of(airway.trace(answer))) {
    panic("the search found something that isn't an answer")
  }

  answer
}

fn Solver.search(self, route: [Join], kept: [Join]) -> Layout? {
  if route.size > @call.length + 1 { return none }
  var tubes = Draft(@spots.size), ways = List<Way>()
  for join in route + kept {
    from = try @spots.find_where(spot => spot.cell == join.from)
    way = try @spots[from].ways.first_where(way => way.out == bit(join.side))
    if tubes.sides[from] & way.out == 0 and not tubes.join(@spots, from, way) { return none }
    ways.push(way)
  }

  var search = Search { route: ways[..route.size], tubes }
  _ = @lay_passage(edit search, throat_spot)
  search.answer
}

// Tries `go_on` at each cell that the tubes lead to from this one, or could. Like each part of the
// search, it returns true at an answer, and otherwise leaves things as they were.
fn Solver.any_step(
  self,
  edit search: Search,
  from: Int,
  go_on: fn(edit Search, Int) -> Bool,
) -> Bool {
  for way in @spots[from].ways {
    is_new = search.tubes.sources[way.to] != from
    if is_new and not search.tubes.join(@spots, from, way) { continue }
    if go_on(edit search, way.to) { return true }
    if is_new { search.tubes.take_back(from, way) }
  }

  false
}

fn Solver.lay_passage(self, edit search: Search, at: Int) -> Bool {
  steps = search.passage.size
  if steps + @to_nostril[at] > @call.length + 1 { return false }
  if 0 < steps <= search.route.size and search.route[steps - 1].to != at { return false }
  if at == nostril_spot and steps <= @call.length { return false }

  search.passage.push(at)
  is_found = if at == nostril_spot {
    @muffle(edit search, muffled_in(@call))
  } else {
    @any_step(edit search, at, (edit it, next) => @lay_passage(edit it, next))
  }

  _ = search.passage.pop()
  is_found
}

// Adds a dead end for the lowest of these overtones, and so on until they're all muffled.
fn Solver.muffle(self, edit search: Search, ringing: Overtones) -> Bool {
  if ringing == 0 { return @finish(edit search) }
  var trial = copy search
  if not @can_mend(edit trial) { return false }
  longest = @muffled_by.find_last_where(it => it is some(muffled) and has_lowest(muffled, ringing))
    else return false
  for fork in copy search.passage {
    if @dig(edit search, fork, 0, longest, ringing) { return true }
  }

  false
}

// Goes on with a dead end that's `depth` long so far, and tries stopping it wherever it muffles the
// lowest overtone that's still ringing.
fn Solver.dig(
  self,
  edit search: Search,
  at: Int,
  depth: Int,
  longest: Int,
  ringing: Overtones,
) -> Bool {
  if search.sealed.has(at) or (depth == 1 and search.passage.has(at)) { return false }
  if @muffled_by[depth] is some(muffled)
      and has_lowest(muffled, ringing)
      and search.tubes.is_tip(at) {
    search.sealed.push(at)
    if @muffle(edit search, ringing & ~muffled) { return true }
    _ = search.sealed.pop()
  }

  depth < longest
    and @any_step(
      edit search,
      at,
      (edit it, next) => @dig(edit it, next, depth + 1, longest, ringing),
    )
}

// Without this look ahead, every choice of new dead ends would be tried beside one that's hopeless.
fn Solver.can_mend(self, edit search: Search) -> Bool {
  tip = @first_wrong_tip(search, throat_spot, 0) else return true
  @any_step(edit search, tip, (edit it, _) => @can_mend(edit it))
}

// Lengthens each dead end that muffles too much, and then picks the pieces.
fn Solver.finish(self, edit search: Search) -> Bool {
  if @first_wrong_tip(search, throat_spot, 0) is some(tip) {
    return @any_step(edit search, tip, (edit it, _) => @finish(edit it))
  }

  search.answer = fitting.fit(@now, @spots, search.tubes)
  if search.answer is not none { return true }

  // A loose fossil that can't be turned away from those in the tubes may do no harm if it's joined.
  for from, spot in @spots {
    if not @now.is_fossil(spot.cell) or not search.tubes.has(from) or search.sealed.has(from) {
      continue
    }

    for way in spot.ways {
      if not @now.is_fossil(@spots[way.to].cell) or not search.tubes.join(@spots, from, way) {
        continue
      }

      if @finish(edit search) { return true }
      search.tubes.take_back(from, way)
    }
  }

  false
}

fn Solver.first_wrong_tip(self, search: Search, at: Int, depth: Int) -> Int? {
  if depth > 0 and search.tubes.is_tip(at) and @muffled_by[depth] is none { return at }
  for way in @spots[at].ways {
    if search.tubes.sources[way.to] != at { continue }
    further = if search.passage.has(way.to) { 0 } else { depth + 1 }
    if @first_wrong_tip(search, way.to, further) is some(tip) { return tip }
  }

  none
}
