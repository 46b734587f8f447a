// Searches for the shims that keep the loads furthest from their limits, by branch and bound. It
// works in short batches, so that its caller can stream what it finds and stop it at any time.
import random { Rng }
import ./ceiling { Constraints, Range }
import ./choice { Choice, Goal }
import ./constraints { for_ceiling, for_walk }
import ./fitting
import ./lattice { Start, Walk }
import ./region { Region, Rungs, Split, is_point }
import ./rounding
import ./stock { Lift, Sharing, Stack, Stock, bulk_um, can_be_made, taken_um }

part proofs/search

// How much work goes into each part of a search. None of these may make a verdict untrue. A step is
// a small fraction of a microsecond of work.
pub data Effort {
  steps_per_batch: Int = 100_000,
  steps_per_preview: Int = 2000,
  steps_per_sharing: Int = 200_000,
  ceilings_per_fitting: Int = 100,
  // Once this many regions are waiting, a search only goes depth first, which adds few more.
  max_open_regions: Int = 2000,
  // Most searches have ended after this many batches, and never need a walk.
  batches_before_walk: Int = 20,
  steps_per_walk: Int = 100_000,
}

const steps_per_region = 500

// How a search that ran to its end came out. It's `inconclusive` if some promising heights were
// passed over, because it took too long to tell whether the stock could make them.
pub type Verdict = best | impossible | inconclusive

// `ladders` has the heights that each pad could have, lowest first. A region has a run of each.
type Problem { goal: Goal, stock: Stock, ladders: List<List<Int>>, constraints: Constraints }
  claim @stock.shims == @goal.shims and are_ladders(@ladders, @goal)
  claim @goal.spares_bodies()

const unshimmed = Rungs { first: 0, last: 0 }

pub type Search {
  problem: Frozen<Problem>,
  pending: List<Region>,
  effort: Effort,
  pub readonly best_n: Int? = none,  // the last choice's margin
  best_passed_over_n: Int = -1,
  batches: Int = 0,
  // A second way through all the heights. The search ends when either way has none left.
  walk: Walk? = none,
  walk_began_for_n: Int? = none,  // the margin that was wanted
  rng: Rng = random.new(1),       // The seed is fixed, so a goal always gets the same choices.
}
  claim (@best_n else 0) >= 0

  // Any heights that would make a better choice are still to be tried, or known to be passed over.
  claim if @problem.is_sound() {
    @problem.has_pending(@pending, max(wanted_after_n(@best_n), @best_passed_over_n + 1))
  }

  // A walk is still to come to all of them.
  claim if @problem.has_sound_walks() and @walk is some(walk) {
    @problem.has_ahead(walk, wanted_after_n(@best_n))
  }

// The proofs of a verdict suppose this, which rests on floats and is only tested: the ceiling never
// rules out a region in which some heights have the margin that's wanted.
spec fn Problem.has_sound_ceiling(self) -> Bool {
  every region: Region {
    every wanted_n: Int {
      if @promising_um(region, wanted_n) returns none { @lacks(region, wanted_n) }
    }
  }
}

// They suppose the same of a walk: it starts with all such heights ahead of it, and never rules out
// a region that holds one.
spec fn Problem.has_sound_walks(self) -> Bool {
  every wanted_n: Int {
    if @start_walk(wanted_n) returns start {
      match start {
        :walk(walk) => @has_ahead(walk, wanted_n)
        :no_heights => @has_pending([], wanted_n)
        :too_many_pads => true
      }
    }
  }
}

spec fn Problem.is_sound(self) -> Bool { @has_sound_ceiling() and @has_sound_walks() }

// No use of the stock has a margin over 1% wider than `last_n`, or with none, meets the limits.
pub spec fn Search.has_nothing_over(self, last_n: Int?) -> Bool {
  if @problem.is_sound() {
    every heights_um: List<Int> {
      every margin_n: Int {
        if @problem.goal.offers(heights_um, margin_n) {
          match last_n {
            some(best_n) => 100 * margin_n <= 101 * best_n
            none => margin_n < 0
          }
        }
      }
    }
  }
}

pub spec fn Search.goal(self) -> Goal { @problem.goal }

pub fn Search.new(take goal: Goal, effort: Effort = Effort {}) -> Search {
  claim if succeeds { identical(result.goal(), goal) and result.best_n is none }

  goal.validate()
  tallest = goal.lifts(List.filled_by(goal.pad_count(), pad => Int(goal.tallest_um(pad))))
  stock = Stock(goal.shims, tallest)
  ladders = tallest.map(lift => stock.heights_um(lift.um, lift.abreast))

  // The shaft is tried as it stands first, so that its owner hears if that would do.
  everything = ladders.map(ladder => Rungs { first: 0, last: ladder.size - 1 })
  constraints = for_ceiling(goal, stock)
  problem = Frozen.of(Problem { goal, stock, ladders, constraints })
  proof all_is_held(problem, everything)
  Search { problem, pending: [everything, everything.map(_ => unshimmed)], effort }
}

// Returns none while there's more to try.
pub fn Search.verdict(self) -> Verdict? {
  claim if result == :best { @best_n is not none and @has_nothing_over(@best_n) }
  claim if result == :impossible { @best_n is none and @has_nothing_over(none) }

  if not @pending.is_empty() { return none }
  if @best_passed_over_n >= @wanted_n() { return :inconclusive }
  if @best_n is none { :impossible } else { :best }
}

// A new choice has to beat the last one's margin by over 1%. Smaller gains would mean nothing on a
// real shaft, and ruling them out would be most of the work.
fn Search.wanted_n(self) -> Int {
  claim result == wanted_after_n(@best_n)

  best_n = @best_n else return 0
  best_n + best_n / 100 + 1
}

// `judge` passes this choice, it bends no body, and it's over 1% better than the last.
pub spec fn Search.may_send(self, choice: Choice) -> Bool {
  100 * choice.margin_n > 101 * (@best_n else -1)
    and @goal().shaft().is_unbent(choice.shims_um)
    and any stacks: List<Stack> {
      stacks.size == @goal().pad_count()
        and (every stack in stacks { stack.size == @goal().shims.size })
        and @goal().judge(stacks) returns some(judged)
        and judged == choice
    }
}

// Since `before`, it has kept to its goal, and has found just this.
pub spec fn Search.has_found(self, found: Choice?, before: Search) -> Bool {
  identical(@problem, before.problem) and match found {
    none => @best_n == before.best_n
    some(choice) => @best_n == choice.margin_n and before.may_send(choice)
  }
}

// Does a batch of work, which ends early if it finds a better choice.
pub fn Search.advance(edit self) -> Choice? {
  claim if succeeds { @has_found(result, old self) } else { @has_found(none, old self) }

  var steps = @effort.steps_per_batch
  while steps > 0 and not @pending.is_empty() {
    steps -= steps_per_region
    if not is_point(@pending[@pending.size - 1]) {
      @divide(edit steps)
    } else if @consider(edit steps) is some(choice) {
      return choice
    }
  }

  // Depth first alone could spend all its time under one poor early decision. So the next batch
  // begins with the oldest region, unless that would keep too many in memory.
  if 0 < @pending.size < @effort.max_open_regions { @pending.push(@pending.remove(0)) }
  if @pending.is_empty() { return none }

  @batches += 1
  if @batches > @effort.batches_before_walk and @try_walking() is some(choice) { return choice }
  if @pending.is_empty() { none } else { @try_fitting() }
}

// Walks on until it has a better choice, or is out of steps. If there turns out to be no better
// choice, it drops all that's pending. A walk is quick where the limits leave little room, but
// unlike a region it can't rule out many heights at once for lack of stock.
fn Search.try_walking(edit self) -> Choice? {
  claim if succeeds { @has_found(result, old self) } else { @has_found(none, old self) }

  wanted_n = @wanted_n()
  if @walk_began_for_n != wanted_n { @begin_walk() }
  var walk = @walk.take() else return none
  var steps = @effort.steps_per_walk
  while walk.next(edit steps) is some(heights_um) {
    invariant if @problem.has_sound_walks() { @problem.has_ahead(walk, wanted_n) }

    margin_n = @problem.goal.margin_n(heights_um) else continue
    if margin_n < wanted_n { continue }
    match @problem.share_out(heights_um, @effort.steps_per_sharing, edit steps) {
      :shared(stacks) => {
        choice = @problem.choice_of(stacks, heights_um)
        @best_n = choice.margin_n
        return choice
      }
      :undecided => return none  // This walk could never give a verdict now, so it's dropped.
      :impossible => {}
    }
  }

  if walk.is_done() { @pending.clear() } else { @walk = walk }
  none
}

fn Search.begin_walk(edit self) {
  claim @has_found(none, old self)

  @walk_began_for_n = @wanted_n()
  match @problem.start_walk(@wanted_n()) {
    :walk(walk) => @walk = walk
    :no_heights => @pending.clear()
    :too_many_pads => {}
  }
}

fn Problem.start_walk(self, wanted_n: Int) -> Start {
  lattice.start(for_walk(@goal, @constraints, wanted_n), @ladders)
}

// Returns the best of some quick fits, if that's better than the last choice. It rules nothing out,
// but a good choice lets the ceiling rule out far more.
fn Search.try_fitting(edit self) -> Choice? {
  claim if succeeds { @has_found(result, old self) } else { @has_found(none, old self) }

  var ceilings = @effort.ceilings_per_fitting, found: Choice? = none
  while ceilings > 0 {
    wanted_n = if found is some(best) { best.margin_n + 1 } else { @wanted_n() }
    unrounded_n = rounding.generous_floor(wanted_n)
    stacks = fitting.fit(@problem.goal, @problem.constraints, unrounded_n, edit @rng, edit ceilings)
      else continue
    if @problem.goal.judge(stacks) is some(choice) and choice.margin_n >= wanted_n {
      found = choice
    }
  }

  if found is some(choice) { @best_n = choice.margin_n }
  found
}

// Tries the heights of the next region. That stays pending if their loads can't be worked out.
fn Search.consider(edit self, edit steps: Int) -> Choice? {
  proved require @pending.size > 0 and is_point(@pending[@pending.size - 1])
  claim if succeeds { @has_found(result, old self) } else { @has_found(none, old self) }

  heights_um = @problem.lowest_um(@pending[@pending.size - 1])
  var found: Choice? = none
  if @problem.goal.margin_n(heights_um) is some(margin_n) and margin_n >= @wanted_n() {
    match @problem.share_out(heights_um, @effort.steps_per_sharing, edit steps) {
      :shared(stacks) => {
        choice = @problem.choice_of(stacks, heights_um)
        @best_n = choice.margin_n
        found = choice
      }
      :undecided => @best_passed_over_n = max(@best_passed_over_n, margin_n)
      :impossible => {}
    }
  }

  _ = @pending.pop()
  found
}

// Drops the next region if it can't hold a better choice, or else splits it.
fn Search.divide(edit self, edit steps: Int) {
  claim @has_found(none, old self)

  wanted_n = @wanted_n()
  region = @pending.pop() else return
  lowest_um = @problem.lowest_um(region)
  total_um = @problem.stock.total_um(1)
  if taken_um(@problem.goal.lifts(lowest_um), 1) > total_um {
    proof too_tall_holds_none(@problem, region, lowest_um, total_um, wanted_n)
    return
  }

  ideal_um = @problem.promising_um(region, wanted_n) else {
    // This is the only place where the proof relies on the ceiling.
    prove if @problem.has_sound_ceiling() { @problem.lacks(region, wanted_n) }
    return
  }

  // The ceiling only knows the stock's total, and not whether its shims make the settled heights.
  settled = region.map(rungs => if rungs.first == rungs.last { rungs } else { unshimmed })
  settled_um = @problem.lowest_um(settled)
  if @problem.share_out(settled_um, @effort.steps_per_preview, edit steps) is :impossible {
    proof unmade_holds_none(@problem, region, settled_um, wanted_n)
    return
  }

  split = @problem.best_split(region, ideal_um)
  parts = split.parts(region)
  proof parts_hold_all(@problem, region, split, parts)
  @pending.append(parts)
}

// Returns a guess at the region's best heights, or none if it has none with the wanted margin.
fn Problem.promising_um(self, region: Region, wanted_n: Int) -> List<F64>? {
  // Between limits that are an odd number apart, the ceiling sees a last half newton on each side.
  // A whole load can't have both.
  if @goal.limits.any(limits => (limits.max_load_n - limits.min_load_n) / 2 < wanted_n) {
    return none
  }

  unrounded_n = rounding.generous_floor(wanted_n)
  ceiling = @constraints.ceiling(@ranges(region), unrounded_n)
  if ceiling.margin < unrounded_n { none } else { ceiling.guess }
}

// Splits at the rung that's nearest to a pad's ideal height. It takes the pad where rounding to
// there moves a load the most, since that lowers the ceiling soonest.
fn Problem.best_split(self, region: Region, ideal_um: [F64]) -> Split {
  claim result.is_within(region)

  var best: Split? = none, most_n = 0.0
  for pad, rungs in region {
    if rungs.first == rungs.last { continue }
    ladder = @ladders[pad]
    ideal = ideal_um[pad]
    under =
      rungs.first + ladder[rungs.first + 1..rungs.last].partition_point(um => F64(um) <= ideal)
    rung = if 2.0 * ideal <= F64(ladder[under] + ladder[under + 1]) { under } else { under + 1 }
    rise_um = F64(ladder[rung]) - ideal
    shift_n = rise_um.abs() * @shift_n_per_um(pad)
    if best is not none and most_n >= shift_n { continue }
    best = Split { axis: pad, rung, is_ideal_lower: rise_um >= 0.0 }
    most_n = shift_n
  }

  best else panic("a region with one point isn't split")
}

// A bearing's shims are measured by its own load, and a foot's by the load that they move most.
fn Problem.shift_n_per_um(self, pad: Size) -> F64 {
  gains = @goal.loadings[0].stiffness.gains
  if pad < gains.size { return gains[pad][pad] }
  var most = 0.0
  for row in gains { most = max(most, row[pad].abs()) }
  most
}

// Lets the sharing out take up to `budget` steps, and takes those that it used off `steps`.
fn Problem.share_out(self, heights_um: [Int], budget: Int, edit steps: Int) -> Sharing {
  claim if result is :impossible { not can_be_made(@goal.shims, @goal.lifts(heights_um)) }

  var left = budget
  sharing = @stock.share_out(@goal.lifts(heights_um), edit left)
  steps -= budget - left
  sharing
}

// The stacks were shared out for these heights, which meet the goal.
fn Problem.choice_of(self, stacks: [Stack], heights_um: [Int]) -> Choice {
  choice = @goal.judge(stacks) else panic("the stacks don't meet the goal")
  if choice.heights_um() != heights_um { panic("the stacks don't make their heights") }
  choice
}

fn Problem.lowest_um(self, region: Region) -> List<Int> {
  claim @is_lowest(region, result)

  List.filled_by(region.size, i => @ladders[i][region[i].first])
}

fn Problem.ranges(self, region: Region) -> List<Range> {
  List.filled_by(region.size, i => {
    Range { low: F64(@ladders[i][region[i].first]), high: F64(@ladders[i][region[i].last]) }
  })
}
