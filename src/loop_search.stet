// Finds every quote that lies on an arbitrage loop, where a loop visits no currency twice.
//
// There can be too many loops to list, so each quote is asked about in turn, and one loop is enough
// to convict it. Even that question is NP-hard. It's answered by branch and bound, with the best
// cover as the bound, which is tight enough that real markets need few branches.
part loop_search_proofs

import ./arbitrage {
  Loop, Tolerance, gains_beyond, is_arbitrage, is_in_loop, is_loop, is_no_worse, miss_nothing,
}
import ./bound { Arc, Arcs, gain_of, is_closed, is_listed, is_tour }
import ./cover { Cover, is_tour_with, takes_all }
import ./cross { Ratio, leg_bid, true_bid }
import ./fixed { scale }
import ./forest { Forest }
import ./logarithm { log_is_at_most }
import ./quote { Leg, Quote, is_within }
import ./step {
  Step, arcs_in, are_numbered, are_numbered_alike, legs_in, never_understate, steps_of,
}

// How many branches a leg gets on its first try. It only affects speed.
const first_effort = 16

// Returns loops, shortest first, that between them have every quote that's on any loop.
pub fn find_loops(quotes: [Quote], tolerance: Tolerance) -> List<Loop> {
  claim every found in result { is_arbitrage(found.legs, quotes, tolerance) }
  claim miss_nothing(result, quotes, tolerance)

  blocks = forest.blocks(quote.legs_of(quotes))
  var loops = List<Loop>()
  for at, legs in blocks {
    // Each block that's done has had all its loops' quotes convicted.
    invariant every done in blocks[..at] { convict_all(loops, done, tolerance) }

    more = loops_in(legs, tolerance)
    proof are_arbitrage(more, legs, quotes, tolerance)
    loops.append(more)
  }

  proof blocks_miss_nothing(loops, blocks, quotes, tolerance)
  loops.sorted_by(found => found.legs.size)
}

fn loops_in(legs: [Leg], tolerance: Tolerance) -> List<Loop> {
  claim every found in result { gains_among(found, legs, tolerance) }
  claim convict_all(result, legs, tolerance)

  Block(legs, tolerance).loops()
}

type Block {
  legs: ProofOnly<List<Leg>>,
  steps: List<Step>,
  best_legs: Map<(Size, Size), Step>,  // the highest bid from one currency to another
  arcs: Arcs,                          // those of `best_legs`
  best_cover: Cover,
  tolerance: Tolerance,
  allowed_gain: i128,  // A loop whose gains add up to no more than this is within the tolerance.
}
  claim legs_in(@steps) == @legs and are_numbered(@steps, @arcs.size) and never_understate(@steps)
  claim every ends, step in @best_legs {
    @steps.has(step) and ends == ends_of(step) and is_listed(@arcs, step.arc)
  }
  // Two currencies lose their best leg only once no leg between them is on a loop.
  claim every step in @steps {
    match @best_legs.get(ends_of(step)) {
      some(best) => is_outbid(step, best)
      none => not is_on_loop(step.leg, @legs, @tolerance)
    }
  }
  claim can_stay_put(@arcs) and @best_cover.is_whole(@arcs)
  claim is_within_tolerance(@allowed_gain, @tolerance)
  claim every method {
    @legs == old @legs and @steps == old @steps and @tolerance == old @tolerance
  }

spec fn gains_among(found: Loop, legs: [Leg], tolerance: Tolerance) -> Bool {
  gains_beyond(found.legs, tolerance) and every leg in found.legs { legs.has(leg) }
}

spec fn Block.can_flag(self, found: Loop) -> Bool { gains_among(found, @legs, @tolerance) }

fn Block.new(legs: [Leg], tolerance: Tolerance) -> Block {
  claim result.legs == legs and result.tolerance == tolerance

  tree = Forest(legs)
  steps = steps_of(legs, tree)
  best_legs = best_of(steps)
  arcs = arcs_of(best_legs, tree.entries.size)
  Block {
    legs: proof_only(legs),
    steps,
    best_legs,
    best_cover: Cover.best(arcs),
    arcs,
    tolerance,
    allowed_gain: logarithm.lower_bound(tolerance.limit()),
  }
}

fn best_of(steps: [Step]) -> Map<(Size, Size), Step> {
  claim every ends, step in result { steps.has(step) and ends == ends_of(step) }
  claim every step in steps {
    result.get(ends_of(step)) is some(best) and is_outbid(step, best)
  }

  var best_legs = Map<(Size, Size), Step>()
  for step in steps {
    ends = (step.arc.from, step.arc.to)
    if best_legs.get(ends) is some(rival) and not outbids(step, rival) { continue }

    best_legs[ends] = step
  }

  best_legs
}

fn outbids(step: Step, rival: Step) -> Bool {
  claim if result { is_outbid(rival, step) } else { is_outbid(step, rival) }

  step.leg.bid().exceeds(rival.leg.bid())
}

fn arcs_of(best_legs: Map<(Size, Size), Step>, size: Size) -> Arcs {
  claim result.size == size and can_stay_put(result)
  claim every _, step in best_legs { step.arc.to >= size or is_listed(result, step.arc) }

  var arcs: Arcs = List.filled_by(size, node => [Arc { from: node, to: node, gain: 0 }])
  for _, step in best_legs { arcs[step.arc.from].push(step.arc) }
  arcs
}

// The loops found so far, and their quotes.
type Findings { loops: List<Loop> = [], convicted: Set<Frozen<Quote>> = Set() }
  claim every quote in @convicted { is_in_loop(quote.value, @loops) }

fn Findings.add(edit self, take found: Loop) {
  claim @loops == old @loops + [old found]
  claim @convicted.has_all(old @convicted)
    and every leg in (old found).legs { @convicted.has(leg.quote) }

  for leg in found.legs { @convicted.add(leg.quote) }
  @loops.push(found)
}

fn Findings.has(self, step: Step) -> Bool { @convicted.has(step.leg.quote) }

fn Block.loops(take self) -> List<Loop> {
  claim every found in result { (old self).can_flag(found) }
  claim convict_all(result, old @legs, old @tolerance)

  if @best_cover.total() <= @allowed_gain {
    proof @clears_all()
    return []
  }

  // Short loops come first, since they point most plainly at the quote that's wrong.
  var findings = Findings {}
  for step in @steps {
    if not findings.has(step) and @loop_through(step, [step.arc.to]) is some(found) {
      findings.add(found)
    }
  }

  for step in @steps {
    if not findings.has(step) and @triangle(step) is some(found) { findings.add(found) }
  }

  // A leg that's hard to settle is put off, since settling the others often settles it too.
  var open = copy @steps, effort = first_effort
  while not open.is_empty() {
    // A step is closed only when its quote is convicted, or it's on no loop.
    invariant every step in @steps { open.has(step) or findings.has(step) or @is_clear(step) }

    for target in Target.all {
      invariant every found in findings.loops { (old self).can_flag(found) }
      invariant every step in @steps { open.has(step) or findings.has(step) or @is_clear(step) }

      open = @settle(open, target, effort, edit findings)
    }

    effort *= 2
  }

  findings.loops
}

// Which of a cover's cycles to branch on. The leg's own is quick to grow into a loop if there is
// one. The richest of the others is quick to bring down a bound that it has inflated.
type Target = own | richest

type Verdict = on_loop(Loop) | on_no_loop | unsettled

// Searches for a loop through each step, and returns the steps that need more effort.
fn Block.settle(
  edit self,
  steps: [Step],
  target: Target,
  effort: Int,
  edit findings: Findings,
) -> List<Step> {
  proved require every step in steps { @steps.has(step) }
  claim every step in result { @steps.has(step) }
  claim every found in findings.loops { (old findings.loops).has(found) or @can_flag(found) }
  claim findings.convicted.has_all(old findings.convicted)
  claim every step in steps { result.has(step) or findings.has(step) or @is_clear(step) }

  var unsettled = List<Step>()
  for at, step in steps {
    invariant @legs == old @legs and @steps == old @steps and @tolerance == old @tolerance
    invariant findings.convicted.has_all(old findings.convicted)
    invariant every done in steps[..at] {
      unsettled.has(done) or findings.has(done) or @is_clear(done)
    }

    ends = (step.arc.from, step.arc.to)
    if findings.has(step) or not @best_legs.has(ends) { continue }
    match @branch_and_bound(step, target, effort) {
      :on_loop(found) => findings.add(found)
      :on_no_loop => {
        proof @clears(step)
        if @best_legs.get(ends) == step { @remove(step.arc) }
      }
      :unsettled => unsettled.push(step)
    }
  }

  unsettled
}

// If the best leg between two currencies is on no loop, none is. Without its arc, every later
// search has a tighter bound.
fn Block.remove(edit self, arc: Arc) {
  proved require arc.from != arc.to
  proved require every step in @steps {
    if ends_of(step) == (arc.from, arc.to) { @is_clear(step) }
  }

  _ = @best_legs.swap_remove((arc.from, arc.to))
  @arcs[arc.from].retain(other => other != arc)
  if @best_cover.cycle(arc.from)[0] == arc { @best_cover = Cover.best(@arcs) }
}

fn Block.triangle(self, first: Step) -> Loop? {
  proved require @steps.has(first)
  claim if result is some(found) { @can_flag(found) }

  for second in @arcs[first.arc.to] {
    if @loop_through(first, [second.from, second.to]) is some(found) { return found }
  }

  none
}

// Tries the loop that takes `first` to the first stop, and the best legs from there on and home.
fn Block.loop_through(self, first: Step, stops: [Size]) -> Loop? {
  proved require @steps.has(first)
  claim if result is some(found) { @can_flag(found) and found.legs.has(first.leg) }
  claim every tour: [Step] {
    if @is_wanted(first, tour) and has_stops(tour, stops) { result is not none }
  }

  prove every tour: [Step] {
    if @is_wanted(first, tour) and has_stops(tour, stops) {
      gain_of(arcs_in(tour)) > @allowed_gain and @follows(first, stops, tour)
    }
  } by {
    @wanted_is_a_tour(first, tour)
  }

  spec var taken: [Step] = [first]
  var legs: List<Leg> = [first.leg], gain = first.arc.gain
  for at, stop in stops {
    invariant legs == legs_in(taken) and gain == gain_of(arcs_in(taken)) and taken.size == at + 1
    invariant legs.has(first.leg) and every leg in legs { @legs.has(leg) }
    invariant every tour: [Step] {
      if @is_wanted(first, tour) and has_stops(tour, stops) { taken == tour[..at + 1] }
    }

    next = if at + 1 < stops.size { stops[at + 1] } else { first.arc.from }
    step = try @best_legs.get((stop, next))
    legs.push(step.leg)
    gain += step.arc.gain
    spec taken = taken + [step]
  }

  if gain <= @allowed_gain { return none }
  Loop.beyond(legs, @tolerance)
}

// Looks for a loop that starts with `first`, and branches at most `effort` times.
fn Block.branch_and_bound(self, first: Step, target: Target, effort: Int) -> Verdict {
  proved require @steps.has(first)
  claim if result is :on_loop(found) { @can_flag(found) and found.legs.has(first.leg) }
  claim if result is :on_no_loop {
    every tour: [Step] { not @is_wanted(first, tour) }
  }

  prove every tour: [Step] {
    if @is_wanted(first, tour) {
      is_tour_with(@arcs, arcs_in(tour), first.arc) and gain_of(arcs_in(tour)) > @allowed_gain
    }
  } by {
    @wanted_is_a_tour(first, tour)
  }

  whole = @best_cover.keeping(@arcs, first.arc, @allowed_gain) else return :on_no_loop
  var waiting: List<Cover> = [whole], effort_left = effort
  while waiting.pop() is some(candidate) {
    invariant @are_waiting(first, waiting)

    own = candidate.cycle(first.arc.from)
    stops = own[1..].map(arc => arc.from)
    if @loop_through(first, stops) is some(found) { return :on_loop(found) }
    if effort_left == 0 { return :unsettled }
    effort_left -= 1
    spec tried = own

    // The loop that's wanted is alone in its cover, so it has none of this cover's cycles whole.
    broken = match target {
      :own => own
      :richest => richest_without(candidate, first.arc) else own
    }

    prove every tour: [Step] {
      if @is_wanted(first, tour) { not takes_all(arcs_in(tour), @arcs.size, broken) }
    } by {
      @wanted_is_a_tour(first, tour)
      if takes_all(arcs_in(tour), @arcs.size, broken) {
        if broken == tried {
          bound.takes_own_cycle(arcs_in(tour), @arcs.size, tried)
          prove has_stops(tour, stops)
        } else {
          bound.takes_no_other_cycle(arcs_in(tour), @arcs.size, broken)
        }
      }
    }

    var branches = candidate.breaking(@arcs, broken, @allowed_gain)
    branches.sort_by(branch => branch.total())
    waiting.append(branches)
  }

  :on_no_loop
}

fn richest_without(candidate: Cover, left_out: Arc) -> List<Arc>? {
  claim if result is some(cycle) {
    is_closed(cycle) and cycle[0].from != cycle[0].to and not cycle.has(left_out)
  }

  others = candidate.cycles().filter(cycle => not cycle.has(left_out))
  others.max_by(cycle => cycle.sum(arc => arc.gain))
}
