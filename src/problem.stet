// A goal that's been made ready for a search. It tells the search which parts of a region could
// hold a better choice, and whether some heights make one. Nothing here changes as the search goes
// on.
import ./ceiling { Constraints, Range }
import ./choice { Choice, Goal }
import ./constraints { for_ceiling, for_walk }
import ./lattice { Start, Walk }
import ./region { Region, Rungs, Split }
import ./rounding
import ./stock { Lift, Sharing, Stack, Stock, bulk_um, can_be_made, taken_um }

part proofs/problem

pub type Problem {
  pub readonly goal: Goal,
  pub readonly constraints: Constraints,
  // The heights that each pad could have, lowest first. A region has a run of each.
  pub readonly ladders: List<List<Int>>,
  stock: Stock,
}
  claim @stock.shims == @goal.shims and are_ladders(@ladders, @goal)
  claim @goal.spares_bodies()

const unshimmed = Rungs { first: 0, last: 0 }

// The proofs of a verdict suppose this, which rests on floats and is only tested: the ceiling never
// rules out a region in which some heights have the margin that's wanted.
pub spec fn Problem.has_sound_ceiling(self) -> Bool {
  every region: Region {
    every wanted_n: Int {
      if @promising_um(region, wanted_n) returns none { @lacks(region, wanted_n) }
    }
  }
}

// They suppose the same of a walk: it starts with all such heights ahead of it, and never rules out
// a region that holds one.
pub spec fn Problem.has_sound_walks(self) -> Bool {
  every wanted_n: Int {
    if @start_walk(wanted_n) returns start {
      match start {
        :walk(walk) => @has_ahead(walk, wanted_n)
        :no_heights => @has_pending([], wanted_n)
        :too_many_pads => true
      }
    }
  }
}

pub spec fn Problem.is_sound(self) -> Bool { @has_sound_ceiling() and @has_sound_walks() }

pub fn Problem.new(take goal: Goal) -> Problem {
  claim if succeeds { identical(result.goal, goal) }

  goal.validate()
  tallest = goal.lifts(List.filled_by(goal.pad_count(), pad => Int(goal.tallest_um(pad))))
  stock = Stock(goal.shims, tallest)
  ladders = tallest.map(lift => stock.heights_um(lift.um, lift.abreast))
  constraints = for_ceiling(goal, stock)
  Problem { goal, constraints, ladders, stock }
}

// The last is tried first. That's the shaft as it stands, so that its owner hears if that would do.
pub fn Problem.first_regions(self) -> List<Region> {
  claim @has_pending(result, 0)

  everything = @ladders.map(ladder => Rungs { first: 0, last: ladder.size - 1 })
  [everything, everything.map(_ => unshimmed)]
}

pub fn Problem.start_walk(self, wanted_n: Int) -> Start {
  lattice.start(for_walk(@goal, @constraints, wanted_n), @ladders)
}

// Splits a region, or returns no parts if it can't hold a choice with the wanted margin. `budget`
// is for a quick look at whether the stock can make the heights that are settled.
pub fn Problem.divide(
  self,
  region: Region,
  wanted_n: Int,
  budget: Int,
  edit steps: Int,
) -> List<Region> {
  claim if @has_sound_ceiling() { @is_covered(region, result, wanted_n) }

  lowest_um = @lowest_um(region)
  total_um = @stock.total_um(1)
  if taken_um(@goal.lifts(lowest_um), 1) > total_um {
    proof too_tall_holds_none(self, region, lowest_um, total_um, wanted_n)
    return []
  }

  ideal_um = @promising_um(region, wanted_n) else {
    // This is the only place where the proof relies on the ceiling.
    prove if @has_sound_ceiling() { @lacks(region, wanted_n) }
    return []
  }

  // The ceiling only knows the stock's total, and not whether its shims make the settled heights.
  settled = region.map(rungs => if rungs.first == rungs.last { rungs } else { unshimmed })
  settled_um = @lowest_um(settled)
  if @share_out(settled_um, budget, edit steps) is :impossible {
    proof unmade_holds_none(self, region, settled_um, wanted_n)
    return []
  }

  split = @best_split(region, ideal_um)
  parts = split.parts(region)
  proof parts_hold_all(self, region, split, parts)
  parts
}

// Returns a guess at the region's best heights, or none if it has none with the wanted margin.
fn Problem.promising_um(self, region: Region, wanted_n: Int) -> List<F64>? {
  // Between limits that are an odd number apart, the ceiling sees a last half newton on each side.
  // A whole load can't have both.
  if @goal.limits.any(limits => (limits.max_load_n - limits.min_load_n) / 2 < wanted_n) {
    return none
  }

  unrounded_n = rounding.generous_floor(wanted_n)
  ceiling = @constraints.ceiling(@ranges(region), unrounded_n)
  if ceiling.margin < unrounded_n { none } else { ceiling.guess }
}

// Splits at the rung that's nearest to a pad's ideal height. It takes the pad where rounding to
// there moves a load the most, since that lowers the ceiling soonest.
fn Problem.best_split(self, region: Region, ideal_um: [F64]) -> Split {
  claim result.is_within(region)

  var best: Split? = none, most_n = 0.0
  for pad, rungs in region {
    if rungs.first == rungs.last { continue }
    ladder = @ladders[pad]
    ideal = ideal_um[pad]
    under =
      rungs.first + ladder[rungs.first + 1..rungs.last].partition_point(um => F64(um) <= ideal)
    rung = if 2.0 * ideal <= F64(ladder[under] + ladder[under + 1]) { under } else { under + 1 }
    rise_um = F64(ladder[rung]) - ideal
    shift_n = rise_um.abs() * @shift_n_per_um(pad)
    if best is not none and most_n >= shift_n { continue }
    best = Split { axis: pad, rung, is_ideal_lower: rise_um >= 0.0 }
    most_n = shift_n
  }

  best else panic("a region with one point isn't split")
}

// A bearing's shims are measured by its own load, and a foot's by the load that they move most.
fn Problem.shift_n_per_um(self, pad: Size) -> F64 {
  gains = @goal.loadings[0].stiffness.gains
  if pad < gains.size { return gains[pad][pad] }
  var most = 0.0
  for row in gains { most = max(most, row[pad].abs()) }
  most
}

// Heights are `undecided` if they have the wanted margin, but it took too long to tell whether the
// stock can make them.
pub type Trial = better(Choice) | no_better | undecided(margin_n: Int)

// Checks the heights' margin, and then shares out the stock to make them, in up to `budget` steps.
pub fn Problem.try_heights(
  self,
  heights_um: [Int],
  wanted_n: Int,
  budget: Int,
  edit steps: Int,
) -> Trial {
  margin_n = @goal.margin_n(heights_um) else return :no_better
  if margin_n < wanted_n { return :no_better }
  match @share_out(heights_um, budget, edit steps) {
    :shared(stacks) => :better(@choice_of(stacks, heights_um))
    :impossible => :no_better
    :undecided => :undecided(margin_n)
  }
}

// Lets the sharing out take up to `budget` steps, and takes those that it used off `steps`.
fn Problem.share_out(self, heights_um: [Int], budget: Int, edit steps: Int) -> Sharing {
  claim if result is :impossible { not can_be_made(@goal.shims, @goal.lifts(heights_um)) }

  var left = budget
  sharing = @stock.share_out(@goal.lifts(heights_um), edit left)
  steps -= budget - left
  sharing
}

// The stacks were shared out for these heights, which meet the goal.
fn Problem.choice_of(self, stacks: [Stack], heights_um: [Int]) -> Choice {
  choice = @goal.judge(stacks) else panic("the stacks don't meet the goal")
  if choice.heights_um() != heights_um { panic("the stacks don't make their heights") }
  choice
}

pub fn Problem.lowest_um(self, region: Region) -> List<Int> {
  claim @is_lowest(region, result)

  List.filled_by(region.size, i => @ladders[i][region[i].first])
}

fn Problem.ranges(self, region: Region) -> List<Range> {
  List.filled_by(region.size, i => {
    Range { low: F64(@ladders[i][region[i].first]), high: F64(@ladders[i][region[i].last]) }
  })
}
