// Searches for the shims that keep the loads furthest from their limits. It works in short batches,
// so that its caller can stream what it finds and stop it at any time. In a batch, three methods
// take turns, and each only looks for a better choice than any of them has found:
// - Branch and bound divides the heights into regions, and drops those that can't hold one
//   (problem.stet).
// - If that's slow to end, a walk goes through all the heights in another way (lattice.stet).
// - Fitting makes some quick guesses (fitting.stet).
//
// The search ends when either the regions or the walk have no heights left.
import random { Rng }
import ./choice { Choice, Goal }
import ./fitting
import ./lattice { Walk }
import ./problem { Problem, Trial }
import ./region { Region, is_point }
import ./stock { Stack }

// How much work goes into each part of a search. None of these may make a verdict untrue. A step is
// a small fraction of a microsecond of work.
pub data Effort {
  steps_per_batch: Int = 100_000,
  steps_per_preview: Int = 2000,
  steps_per_sharing: Int = 200_000,
  ceilings_per_fitting: Int = 100,
  // Once this many regions are waiting, a search only goes depth first, which adds few more.
  max_open_regions: Int = 2000,
  // Most searches have ended after this many batches, and never need a walk.
  batches_before_walk: Int = 20,
  steps_per_walk: Int = 100_000,
}

const steps_per_region = 500

// How a search that ran to its end came out. It's `inconclusive` if some promising heights were
// passed over, because it took too long to tell whether the stock could make them.
pub type Verdict = best | impossible | inconclusive

// Where the walk has got to. Each new choice raises the margin that's wanted, and so starts
// another.
type WalkState =
  | not_begun(batches_to_wait: Int)
  | running(Walk, for_margin_n: Int)
  | given_up(for_margin_n: Int)

pub type Search {
  problem: Frozen<Problem>,
  pending: List<Region>,
  effort: Effort,
  pub readonly best_n: Int? = none,  // the last choice's margin
  best_passed_over_n: Int = -1,
  walk: WalkState,
  rng: Rng = random.new(1),  // The seed is fixed, so a goal always gets the same choices.
}
  claim (@best_n else 0) >= 0

  // Any heights that would make a better choice are still to be tried, or known to be passed over.
  claim if @problem.is_sound() {
    @problem.has_pending(@pending, max(wanted_after_n(@best_n), @best_passed_over_n + 1))
  }

  // A walk is still to come to all of them.
  claim if @problem.has_sound_walks() and @walk is :running(walk, _) {
    @problem.has_ahead(walk, wanted_after_n(@best_n))
  }

// No use of the stock has a margin over 1% wider than `last_n`, or with none, meets the limits.
pub spec fn Search.has_nothing_over(self, last_n: Int?) -> Bool {
  if @problem.is_sound() {
    every heights_um: List<Int> {
      every margin_n: Int {
        if @problem.goal.offers(heights_um, margin_n) {
          match last_n {
            some(best_n) => 100 * margin_n <= 101 * best_n
            none => margin_n < 0
          }
        }
      }
    }
  }
}

pub spec fn Search.goal(self) -> Goal { @problem.goal }

pub fn Search.new(take goal: Goal, effort: Effort = Effort {}) -> Search {
  claim if succeeds { identical(result.goal(), goal) and result.best_n is none }

  problem = Frozen.of(Problem(goal))
  pending = problem.first_regions()
  Search { problem, pending, effort, walk: :not_begun(effort.batches_before_walk) }
}

// Returns none while there's more to try.
pub fn Search.verdict(self) -> Verdict? {
  claim if result == :best { @best_n is not none and @has_nothing_over(@best_n) }
  claim if result == :impossible { @best_n is none and @has_nothing_over(none) }

  if not @pending.is_empty() { return none }
  if @best_passed_over_n >= @wanted_n() { return :inconclusive }
  if @best_n is none { :impossible } else { :best }
}

spec fn wanted_after_n(best_n: Int?) -> Int {
  if best_n is some(margin_n) { margin_n + margin_n / 100 + 1 } else { 0 }
}

// A new choice has to beat the last one's margin by over 1%. Smaller gains would mean nothing on a
// real shaft, and ruling them out would be most of the work.
fn Search.wanted_n(self) -> Int {
  claim result == wanted_after_n(@best_n)

  best_n = @best_n else return 0
  best_n + best_n / 100 + 1
}

// `judge` passes this choice, it bends no body, and it's over 1% better than the last.
pub spec fn Search.may_send(self, choice: Choice) -> Bool {
  100 * choice.margin_n > 101 * (@best_n else -1)
    and @goal().shaft().is_unbent(choice.shims_um)
    and any stacks: List<Stack> {
      stacks.size == @goal().pad_count()
        and (every stack in stacks { stack.size == @goal().shims.size })
        and @goal().judge(stacks) returns some(judged)
        and judged == choice
    }
}

// Since `before`, it has kept to its goal, and has found just this.
pub spec fn Search.has_found(self, found: Choice?, before: Search) -> Bool {
  identical(@problem, before.problem) and match found {
    none => @best_n == before.best_n
    some(choice) => @best_n == choice.margin_n and before.may_send(choice)
  }
}

// Does a batch of work, which ends early if it finds a better choice.
pub fn Search.advance(edit self) -> Choice? {
  claim if succeeds { @has_found(result, old self) } else { @has_found(none, old self) }

  var steps = @effort.steps_per_batch
  while steps > 0 and not @pending.is_empty() {
    steps -= steps_per_region
    if not is_point(@pending[@pending.size - 1]) {
      @divide(edit steps)
    } else if @try_point(edit steps) is some(choice) {
      return choice
    }
  }

  // Depth first alone could spend all its time under one poor early decision. So the next batch
  // begins with the oldest region, unless that would keep too many in memory.
  if 0 < @pending.size < @effort.max_open_regions { @pending.push(@pending.remove(0)) }
  if @pending.is_empty() { return none }

  if @try_walking() is some(choice) { return choice }
  if @pending.is_empty() { none } else { @try_fitting() }
}

// Walks on until it has a better choice, or is out of steps. If there turns out to be no better
// choice, it drops all that's pending. A walk is quick where the limits leave little room, but
// unlike a region it can't rule out many heights at once for lack of stock.
fn Search.try_walking(edit self) -> Choice? {
  claim if succeeds { @has_found(result, old self) } else { @has_found(none, old self) }

  wanted_n = @wanted_n()
  match @walk {
    :not_begun(batches) if batches > 0 => {
      @walk = :not_begun(batches - 1)
      return none
    }
    :not_begun(_) => @begin_walk()
    :running(_, for_n) | :given_up(for_n) => if for_n != wanted_n { @begin_walk() }
  }

  // The walk is taken out for its turn, and is given up unless it's put back.
  :running(taken, _) = replace(edit @walk, :given_up(wanted_n)) else return none
  var walk = taken, steps = @effort.steps_per_walk
  while walk.next(edit steps) is some(heights_um) {
    invariant @has_found(none, old self)
    invariant if @problem.has_sound_walks() { @problem.has_ahead(walk, wanted_n) }

    match @consider(heights_um, edit steps) {
      :better(choice) => return choice
      :undecided(_) => return none  // This walk could never give a verdict now.
      :no_better => {}
    }
  }

  if walk.is_done() { @pending.clear() } else { @walk = :running(walk, wanted_n) }
  none
}

fn Search.begin_walk(edit self) {
  claim @has_found(none, old self)

  wanted_n = @wanted_n()
  match @problem.start_walk(wanted_n) {
    :walk(walk) => @walk = :running(walk, wanted_n)
    :no_heights => @pending.clear()
    :too_many_pads => @walk = :given_up(wanted_n)
  }
}

// A fit rules nothing out, but a good choice lets the ceiling rule out far more.
fn Search.try_fitting(edit self) -> Choice? {
  claim if succeeds { @has_found(result, old self) } else { @has_found(none, old self) }

  ceilings = @effort.ceilings_per_fitting
  found = fitting.best_choice(@problem.goal, @problem.constraints, @wanted_n(), ceilings, edit @rng)
  if found is some(choice) { @best_n = choice.margin_n }
  found
}

// Tries the heights of the next region. That stays pending if their loads can't be worked out.
fn Search.try_point(edit self, edit steps: Int) -> Choice? {
  proved require @pending.size > 0 and is_point(@pending[@pending.size - 1])
  claim if succeeds { @has_found(result, old self) } else { @has_found(none, old self) }

  trial = @consider(@problem.lowest_um(@pending[@pending.size - 1]), edit steps)
  if trial is :undecided(margin_n) { @best_passed_over_n = max(@best_passed_over_n, margin_n) }
  _ = @pending.pop()
  if trial is :better(choice) { choice } else { none }
}

// Tries some heights, and records their choice if it's better than the last.
fn Search.consider(edit self, heights_um: [Int], edit steps: Int) -> Trial {
  claim if succeeds and result is :no_better { @problem.falls_short(heights_um, @wanted_n()) }

  trial = @problem.try_heights(heights_um, @wanted_n(), @effort.steps_per_sharing, edit steps)
  if trial is :better(choice) { @best_n = choice.margin_n }
  trial
}

// Drops the next region if it can't hold a better choice, or else splits it.
fn Search.divide(edit self, edit steps: Int) {
  claim @has_found(none, old self)

  wanted_n = @wanted_n()
  region = @pending.pop() else return
  @pending.append(@problem.divide(region, wanted_n, @effort.steps_per_preview, edit steps))
}
