// What a choice of shims has to meet. Only `judge` makes a Choice, so however a search comes by its
// stacks, a client is never sent one that breaks these rules.
import json { Json }
import ./loading { Loading }
import ./pads
import ./refusal { invalid }
import ./report { LoadReport }
import ./shaft { Body, Shaft }
import ./stock { Abreast, Lift, Pile, Shim, Stack, StackHeight, can_be_made, thickness_um }

part proofs/choice

// A limit can't be negative, so a bearing that meets its limits never pulls down.
pub type LoadLimit = Int where 0 <= it <= 1_000_000_000

pub data Limits {
  min_load_n: LoadLimit = 0,
  max_load_n: LoadLimit,
  max_shims_um: StackHeight = 0,  // With 0, the bearing stays where it is.
  abreast: Abreast = 1,
}

pub Limits is Json { abreast as "stacks" }

pub type Allowance = Int where 0 <= it <= 1_000_000_000

// Each allowance holds either way, and none sets no limit.
pub data BodyLimits {
  max_shims_um: StackHeight = 0,  // under either foot
  abreast: Abreast = 1,           // at each foot
  max_tilt_um_per_m: Allowance? = none,
  max_shear_n: Allowance? = none,
  max_moment_nm: Allowance? = none,
}

pub BodyLimits is Json { abreast as "stacks" }

pub data Goal {
  loadings: List<Loading> where it.size > 0,  // the shaft in each condition
  limits: List<Limits>,                       // for each bearing
  body_limits: List<BodyLimits> = [],
  shims: List<Shim>,
}

pub type Choice {
  pub readonly margin_n: Int,  // how near any load, in any condition, comes to one of its limits
  pub readonly shims_um: List<Int>,
  pub readonly shim_counts: List<Stack>,
  pub readonly feet_um: List<[Int; 2]>,
  pub readonly foot_shim_counts: List<[Stack; 2]>,
  pub readonly pick_list: List<Int>,  // how many of each kind of shim the whole job takes
  pub readonly conditions: List<LoadReport>,
}

pub Choice is Json

pub fn Choice.heights_um(self) -> List<Int> { pads.join(@shims_um, @feet_um) }

fn Choice.stacks(self) -> List<Stack> { pads.join(@shim_counts, @foot_shim_counts) }

pub fn Goal.shaft(self) -> read Shaft { @loadings[0].stiffness.shaft }

pub fn Goal.pad_count(self) -> Size { @limits.size + 2 * @body_limits.size }

pub fn Goal.tallest_um(self, pad: Size) -> StackHeight {
  foot = pad - @limits.size
  if foot < 0 { @limits[pad].max_shims_um } else { @body_limits[foot / 2].max_shims_um }
}

pub fn Goal.abreast(self, pad: Size) -> Abreast {
  foot = pad - @limits.size
  if foot < 0 { @limits[pad].abreast } else { @body_limits[foot / 2].abreast }
}

// Returns what each pad asks of the stock, to have these heights.
pub fn Goal.lifts(self, heights_um: [Int]) -> List<Lift> {
  require heights_um.size == @pad_count()

  List.filled_by(heights_um.size, pad => Lift { um: heights_um[pad], abreast: @abreast(pad) })
}

// Returns all that's on each pad, given one of its stacks.
fn Goal.piles(self, stacks: [Stack]) -> List<Pile> {
  require stacks.size == @pad_count()

  List.filled_by(stacks.size, pad => Pile { stack: stacks[pad], abreast: @abreast(pad) })
}

// Its limits leave no room for shims under a body's own bearings.
pub spec fn Goal.spares_bodies(self) -> Bool {
  @shaft().is_unbent(@limits.map(limits => Int(limits.max_shims_um)))
}

pub fn Goal.validate(self) {
  claim if succeeds { @spares_bodies() }

  @shaft().validate_count(@limits.size, "limits")
  @shaft().validate_body_count(@body_limits.size, "body_limits")
  @shaft().validate_unbent(@limits.map(limits => Int(limits.max_shims_um)), "max_shims_um")
  for i, limits in @limits {
    if limits.min_load_n > limits.max_load_n {
      fail invalid("limits[{i}] has a min_load_n that's over its max_load_n")
    }
  }

  // Stacks that stand side by side all take the same number from each item. So plates that are
  // split between two items could make up a set that a search would never try.
  if @raises_stacks_abreast() and repeated_thickness_um(@shims) is some(um) {
    fail invalid("shims repeats the thickness {um} µm, so list it once, with all of its plates")
  }
}

fn Goal.raises_stacks_abreast(self) -> Bool {
  @limits.any(limits => limits.abreast > 1 and limits.max_shims_um > 0)
    or @body_limits.any(limits => limits.abreast > 1 and limits.max_shims_um > 0)
}

fn repeated_thickness_um(shims: [Shim]) -> Int? {
  var seen_um = Set<Int>()
  for shim in shims {
    if not seen_um.add(shim.thickness_um) { return shim.thickness_um }
  }

  none
}

// Some use of the stock makes these heights, they fit on their pads, they keep the bodies within
// their limits, and they leave this margin.
pub spec fn Goal.offers(self, heights_um: [Int], margin_n: Int) -> Bool {
  heights_um.size == @pad_count()
    and can_be_made(@shims, @lifts(heights_um))
    and (every pad, um in heights_um { um <= @tallest_um(pad) })
    and @margin_n(heights_um) returns some(actual_n)
    and actual_n == margin_n
}

// Returns the choice that these stacks make, or none if it breaks a limit or overdraws the stock.
// There's one for each pad, which stands for all that are side by side there.
pub fn Goal.judge(self, stacks: [Stack]) -> Choice? {
  require stacks.size == @pad_count(), every stack in stacks { stack.size == @shims.size }

  spec made_um = stacks.map(stack => stack_height_um(@shims, stack))

  // Each bearing's height is that of its whole shims, and isn't over its limit.
  claim if succeeds and result is some(choice) {
    choice.stacks() == stacks
      and choice.shims_um.size == choice.shim_counts.size == @limits.size
      and every i, stack in choice.shim_counts {
        choice.shims_um[i] == thickness_um(@shims, stack)
          and choice.shims_um[i] <= @limits[i].max_shims_um
      }
  }

  // So is each foot's.
  claim if succeeds and result is some(choice) {
    choice.feet_um.size == choice.foot_shim_counts.size == @body_limits.size
      and every b, pair in choice.foot_shim_counts {
        every foot in 0..2 {
          choice.feet_um[b][foot] == thickness_um(@shims, pair[foot])
            and choice.feet_um[b][foot] <= @body_limits[b].max_shims_um
        }
      }
  }

  // A body is only moved by its feet.
  claim if succeeds and result is some(choice) and @spares_bodies() {
    @shaft().is_unbent(choice.shims_um)
  }

  // The pick list has just the plates of every stack under every bearing and foot.
  claim if succeeds and result is some(choice) {
    choice.pick_list.size == @shims.size and every kind, picked in choice.pick_list {
      picked
        == plates_under_bearings(@limits, choice.shim_counts, kind)
          + plates_under_feet(@body_limits, choice.foot_shim_counts, kind)
    }
  }

  // Together, the bearings and the feet use no more of any shim than there is.
  claim if succeeds and result is some(choice) {
    every kind, shim in @shims { choice.pick_list[kind] <= shim.count }
  }

  // The loads and flanges are those that `solve` gives at these heights, in every condition.
  claim if succeeds and result is some(choice) {
    choice.heights_um() == made_um
      and choice.conditions.size == @loadings.size
      and every c, loading in @loadings { choice.conditions[c] == loading.report(made_um) }
  }

  // Every load is within its limits, with at least the stated margin.
  claim if succeeds and result is some(choice) {
    choice.margin_n >= 0 and has_margin(@limits, choice.conditions, choice.margin_n)
  }

  // No body is tilted too far, and no flange is overloaded in any condition.
  claim if succeeds and result is some(choice) {
    suits_bodies(@shaft().bodies, @body_limits, choice.feet_um, choice.conditions)
  }

  // The margin isn't understated either.
  claim if succeeds and result is some(choice) and choice.margin_n < Int.max_value() {
    not has_margin(@limits, choice.conditions, choice.margin_n + 1)
  }

  // No bearing is left hanging from the shaft.
  claim if succeeds and result is some(choice) {
    every report in choice.conditions {
      every bearing in report.bearings { not bearing.pulls_down }
    }
  }

  // So what's proved of all that a goal offers is true of every choice that could be made.
  claim if succeeds and result is some(choice) { @offers(made_um, choice.margin_n) }

  // Stacks are only refused for one of those reasons.
  claim if succeeds and result is none {
    (any pad, stack in stacks { thickness_um(@shims, stack) > @tallest_um(pad) })
      or not stock.are_in_stock(@shims, @piles(stacks))
      or not @is_met(made_um, @reports(made_um))
  }

  heights_um = stacks.map(stack => stack_height_um(@shims, stack))
  for pad, um in heights_um {
    if um > @tallest_um(pad) { return none }
  }

  piles = @piles(stacks)
  pick_list =
    List.filled_by(@shims.size, kind => piles.sum(pile => pile.abreast * pile.stack[kind]))
  for kind, shim in @shims {
    if pick_list[kind] > shim.count { return none }
  }

  conditions = @reports(heights_um)
  margin_n = least_margin_n(@limits, conditions)
  if margin_n < 0 or not @keeps_body_limits(heights_um, conditions) { return none }
  choice = Choice {
    margin_n,
    shims_um: heights_um[..@limits.size],
    shim_counts: stacks[..@limits.size],
    feet_um: pads.feet(heights_um, @limits.size),
    foot_shim_counts: pads.feet(stacks, @limits.size),
    pick_list,
    conditions,
  }

  prove identical(choice.heights_um(), heights_um)
  prove identical(choice.stacks(), stacks)
  proof piles_add_up(self, piles, choice.shim_counts, choice.foot_shim_counts, choice.pick_list)
  prove stock.makes(@shims, piles, @lifts(heights_um))
  choice
}

// Returns the margin that these heights would have, which is negative if a load breaks a limit.
// They have none if a body breaks one.
pub fn Goal.margin_n(self, heights_um: [Int]) -> Int? {
  reports = @reports(heights_um)
  if @keeps_body_limits(heights_um, reports) { least_margin_n(@limits, reports) } else { none }
}

// These count one kind of plate as a fitter would, from the request and a choice's own lists.
spec fn plates_under_bearings(limits: [Limits], counts: [Stack], kind: Int) -> Int {
  if counts.size != limits.size { return 0 }
  range_list(0, limits.size).sum(i => limits[i].abreast * (counts[i].get(kind) else 0))
}

spec fn plates_under_feet(body_limits: [BodyLimits], counts: [[Stack; 2]], kind: Int) -> Int {
  if counts.size != body_limits.size { return 0 }
  range_list(0, body_limits.size).sum(b => {
    body_limits[b].abreast * ((counts[b][0].get(kind) else 0) + (counts[b][1].get(kind) else 0))
  })
}

spec fn Goal.is_met(self, heights_um: [Int], reports: [LoadReport]) -> Bool {
  has_margin(@limits, reports, 0)
    and suits_bodies(@shaft().bodies, @body_limits, pads.feet(heights_um, @limits.size), reports)
}

fn Goal.reports(self, heights_um: [Int]) -> List<LoadReport> {
  @loadings.map(loading => loading.report(heights_um))
}

fn stack_height_um(shims: [Shim], stack: Stack) -> Int {
  claim result == thickness_um(shims, stack)

  var total_um = 0
  for kind, shim in shims { total_um += stack[kind] * shim.thickness_um }
  total_um
}

spec fn has_margin(limits: [Limits], reports: [LoadReport], margin_n: Int) -> Bool {
  every report in reports {
    report.bearings.size == limits.size and every i, bearing in report.bearings {
      limits[i].min_load_n + margin_n <= bearing.load_n <= limits[i].max_load_n - margin_n
    }
  }
}

fn least_margin_n(limits: [Limits], reports: [LoadReport]) -> Int {
  require every report in reports { report.bearings.size == limits.size }
  claim has_margin(limits, reports, result)
  claim result == Int.max_value() or not has_margin(limits, reports, result + 1)

  var least_n = Int.max_value()
  for report in reports {
    for i, bearing in report.bearings {
      least_n = min(least_n, bearing.load_n - limits[i].min_load_n)
      least_n = min(least_n, limits[i].max_load_n - bearing.load_n)
    }
  }

  least_n
}

spec fn suits_bodies(
  bodies: [Body],
  body_limits: [BodyLimits],
  feet_um: [[Int; 2]],
  reports: [LoadReport],
) -> Bool {
  bodies.size == feet_um.size == body_limits.size
    and (every report in reports { report.flanges.size == bodies.size })
    and every b, limits in body_limits {
      (if limits.max_tilt_um_per_m is some(most) {
        apart_mm = bodies[b].feet_mm[1] - bodies[b].feet_mm[0]
        -most * apart_mm <= 1000 * (feet_um[b][1] - feet_um[b][0]) <= most * apart_mm
      })
        and every report in reports {
          (if limits.max_shear_n is some(most) { -most <= report.flanges[b].shear_n <= most })
            and (if limits.max_moment_nm is some(most) {
              -most <= report.flanges[b].moment_nm <= most
            })
        }
    }
}

fn Goal.keeps_body_limits(self, heights_um: [Int], reports: [LoadReport]) -> Bool {
  require heights_um.size == @pad_count(), @shaft().bodies.size == @body_limits.size
  require every report in reports { report.flanges.size == @body_limits.size }
  claim result
    == suits_bodies(@shaft().bodies, @body_limits, pads.feet(heights_um, @limits.size), reports)

  feet_um = pads.feet(heights_um, @limits.size)
  for b, limits in @body_limits {
    if not is_within(feet_um[b][1] - feet_um[b][0], limits.max_step_um(@shaft().bodies[b])) {
      return false
    }

    for report in reports {
      if not is_within(report.flanges[b].shear_n, limits.max_shear_n) { return false }
      if not is_within(report.flanges[b].moment_nm, limits.max_moment_nm) { return false }
    }
  }

  true
}

// Returns the most that a body's two stacks may differ by. They're whole, so rounding down is
// exact.
pub fn BodyLimits.max_step_um(self, body: Body) -> Int? {
  tilt_um_per_m = try @max_tilt_um_per_m
  (tilt_um_per_m * body.feet_apart_mm()).floor_div(1000)
}

fn is_within(value: Int, limit: Int?) -> Bool {
  most = limit else return true
  value.abs() <= most
}
