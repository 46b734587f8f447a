// Searches for the shims that keep the loads furthest from their limits, by branch and bound. It
// works in short batches, so that its caller can stream what it finds and stop it at any time.
import ./ceiling { Constraints, Range, Slack }
import ./choice { Choice, Goal }
import ./stock { Sharing, StackHeight, Stock }

// How much work goes into each part of a search. None of these may make a verdict untrue. A step is
// a small fraction of a microsecond of work.
pub data Effort {
  steps_per_batch: Int = 100_000,
  steps_per_preview: Int = 2000,
  steps_per_sharing: Int = 200_000,
  // Once this many regions are waiting, a search only goes depth first, which adds few more.
  max_open_regions: Int = 2000,
}

const steps_per_region = 500

// Lifting or tilting the whole shaft changes no load, so many heights often tie. This leads the
// search to the lowest of them, which take the least from the stock.
const lowering_bonus_n_per_um = 1e-4

// A load is rounded to whole newtons before it's judged, which can add this much to a margin. The
// last digit covers the error in a Slack's offset.
const rounding_n = 0.501

// How a search that ran to its end came out. It's `inconclusive` if some promising heights were
// passed over, because it took too long to tell whether the stock could make them.
pub type Verdict = best | impossible | inconclusive

// `ladders` has the heights that each bearing could have, lowest first.
type Problem { goal: Goal, stock: Stock, ladders: List<List<Int>>, constraints: Constraints }

// A region has a run of each bearing's ladder, from `first` to `last` inclusive.
data Rungs { first: Size, last: Size }
type Region = List<Rungs>

const unshimmed = Rungs { first: 0, last: 0 }

pub type Search {
  problem: Frozen<Problem>,
  pending: List<Region>,
  effort: Effort,
  best_n: Int? = none,
  best_passed_over_n: Int = -1,
}

pub fn Search.new(take goal: Goal, effort: Effort = Effort {}) -> Search {
  goal.validate()
  tallest_um: StackHeight =
    goal.limits.map(limits => limits.max_shims_um).max() else panic("a shaft has bearings")
  stock = Stock(goal.shims, tallest_um)
  ladders = goal.limits.map(limits => stock.heights_um(limits.max_shims_um))

  // The shaft is tried as it stands first, so that its owner hears if that would do.
  everything = ladders.map(ladder => Rungs { first: 0, last: ladder.size - 1 })
  constraints = constraints_of(goal, stock)
  problem = Frozen.of(Problem { goal, stock, ladders, constraints })
  Search { problem, pending: [everything, everything.map(_ => unshimmed)], effort }
}

// Shims change a bearing's load by the same amount in every condition. So only the conditions that
// load it least and most can matter.
fn constraints_of(goal: Goal, stock: Stock) -> Constraints {
  var margins = List<Slack>()
  for i, gains in goal.loadings[0].stiffness.influence {
    loads_n = goal.loadings.map(loading => loading.unshimmed_loads_n[i]).sorted_by(n => n)
    limits = goal.limits[i]
    margins.push(Slack { offset: loads_n[0] - F64(limits.min_load_n), slopes: gains })
    margins.push(Slack {
      offset: F64(limits.max_load_n) - loads_n[loads_n.size - 1],
      slopes: gains.map(gain => -gain),
    })
  }

  unused = Slack { offset: F64(stock.total_um()), slopes: List.filled(goal.limits.size, -1.0) }
  Constraints { margins, others: [unused], lowering_bonus: lowering_bonus_n_per_um }
}

// Returns none while there's more to try.
pub fn Search.verdict(self) -> Verdict? {
  if not @pending.is_empty() { return none }
  if @best_passed_over_n >= @wanted_n() { return :inconclusive }
  if @best_n is none { :impossible } else { :best }
}

// A new choice has to beat the last one's margin by over 1%. Smaller gains would mean nothing on a
// real shaft, and ruling them out would be most of the work.
fn Search.wanted_n(self) -> Int {
  best_n = @best_n else return 0
  best_n + best_n / 100 + 1
}

// Does a batch of work, which ends early if it finds a better choice.
pub fn Search.advance(edit self) -> Choice? {
  var steps = @effort.steps_per_batch
  while steps > 0 {
    region = @pending.pop() else break
    steps -= steps_per_region
    if region.any(rungs => rungs.first < rungs.last) {
      @divide(region, edit steps)
    } else if @consider(@problem.lowest_um(region), edit steps) is some(choice) {
      return choice
    }
  }

  // Depth first alone could spend all its time under one poor early decision. So the next batch
  // begins with the oldest region, unless that would keep too many in memory.
  if 0 < @pending.size < @effort.max_open_regions { @pending.push(@pending.remove(0)) }
  none
}

fn Search.consider(edit self, heights_um: [Int], edit steps: Int) -> Choice? {
  margin_n = @problem.goal.margin_n(heights_um)
  if margin_n < @wanted_n() { return none }

  match @problem.share_out(heights_um, @effort.steps_per_sharing, edit steps) {
    :shared(stacks) => {
      choice = @problem.goal.judge(stacks) else panic("the stacks don't make their heights")
      @best_n = choice.margin_n
      return choice
    }
    :undecided => @best_passed_over_n = max(@best_passed_over_n, margin_n)
    :impossible => {}
  }

  none
}

// Drops a region that can't hold a better choice, or else splits it.
fn Search.divide(edit self, region: Region, edit steps: Int) {
  if @problem.lowest_um(region).sum() > @problem.stock.total_um() { return }
  wanted_n = F64(@wanted_n()) - rounding_n
  ceiling = @problem.constraints.ceiling(@problem.ranges(region), wanted_n)
  if ceiling.margin < wanted_n { return }

  // The ceiling only knows the stock's total, and not whether its shims make the settled heights.
  settled = region.map(rungs => if rungs.first == rungs.last { rungs } else { unshimmed })
  preview = @problem.share_out(@problem.lowest_um(settled), @effort.steps_per_preview, edit steps)
  if preview is :impossible { return }

  // The last part is tried first, so the search settles one bearing after another near its ideal.
  Split { bearing, rung, is_ideal_lower, .. } = @problem.best_split(region, ceiling.heights)
  below = (region[bearing].first, rung - 1)
  above = (rung + 1, region[bearing].last)
  sides = if is_ideal_lower { [above, below] } else { [below, above] }
  for (first, last) in [sides[0], sides[1], (rung, rung)] {
    if first > last { continue }
    var part = copy region
    part[bearing] = Rungs { first, last }
    @pending.push(part)
  }
}

// The rung that's nearest to a bearing's ideal height. `shift_n` is how far the load on that
// bearing moves when it's rounded to there.
data Split { bearing: Size, rung: Int, is_ideal_lower: Bool, shift_n: F64 }

// Splits where rounding costs the most, since that lowers the ceiling soonest.
fn Problem.best_split(self, region: Region, ideal_um: [F64]) -> Split {
  var best: Split? = none
  for bearing, rungs in region {
    if rungs.first == rungs.last { continue }
    ladder = @ladders[bearing]
    ideal = ideal_um[bearing]
    under =
      rungs.first + ladder[rungs.first + 1..rungs.last].partition_point(um => F64(um) <= ideal)
    rung = if 2.0 * ideal <= F64(ladder[under] + ladder[under + 1]) { under } else { under + 1 }
    rise_um = F64(ladder[rung]) - ideal
    shift_n = rise_um.abs() * @goal.loadings[0].stiffness.influence[bearing][bearing]
    if best is some(earlier) and earlier.shift_n >= shift_n { continue }
    best = Split { bearing, rung, is_ideal_lower: rise_um >= 0.0, shift_n }
  }

  best else panic("a region with one point isn't split")
}

// Lets the sharing out take up to `budget` steps, and takes those that it used off `steps`.
fn Problem.share_out(self, heights_um: [Int], budget: Int, edit steps: Int) -> Sharing {
  var left = budget
  sharing = @stock.share_out(heights_um, edit left)
  steps -= budget - left
  sharing
}

fn Problem.lowest_um(self, region: Region) -> List<Int> {
  List.filled_by(region.size, i => @ladders[i][region[i].first])
}

fn Problem.ranges(self, region: Region) -> List<Range> {
  List.filled_by(region.size, i => {
    Range { low: F64(@ladders[i][region[i].first]), high: F64(@ladders[i][region[i].last]) }
  })
}
