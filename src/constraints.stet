// Turns a goal into linear constraints on the pads' heights, for the ceiling and for a walk.
import ./ceiling { Constraints, Slack }
import ./choice { Goal }
import ./pads
import ./rounding { Room }
import ./stock { Stock }

// Lifting or tilting the whole shaft changes no load, so many heights often tie. This leads the
// search to the lowest of them, which take the least from the stock.
const lowering_bonus_n_per_um = 1e-4

// The margins are those of the unrounded loads, so compare them with `rounding.generous_floor`.
pub fn for_ceiling(goal: Goal, stock: Stock) -> Constraints {
  margins = slacks_of(load_windows(goal, 0), :unrounded)
  var others = stock_slacks(goal, stock)

  // A body's limits have to be met, but they're no part of the margin.
  for body in 0..goal.body_limits.size {
    others.append(slacks_of(tilt_windows(goal, body), :unrounded))
    others.append(slacks_of(flange_windows(goal, body), :generous))
  }

  Constraints { margins, others, lowering_bonus: lowering_bonus_n_per_um }
}

// Narrows the ceiling's constraints to just the heights that have the wanted margin, once loads and
// flanges are rounded. So each flange is in there twice. Its generous slacks rule out nothing more,
// but a walk fits its coordinates to them all, so leaving them out changes some choices.
pub fn for_walk(goal: Goal, wider: Constraints, wanted_n: Int) -> Constraints {
  var windows = load_windows(goal, wanted_n)
  for body in 0..goal.body_limits.size { windows.append(flange_windows(goal, body)) }
  Constraints { ..wider, others: wider.others + slacks_of(windows, :exact) }
}

// The pads can't take more than the stock has, whether it's counted in single shims or in whole
// sets of a kind. Without the sets, a search would chase heights that need the shims that are left
// over.
fn stock_slacks(goal: Goal, stock: Stock) -> List<Slack> {
  // Even the slope of a pad that can't move could break a tie, so it counts as having one stack.
  abreast = List.filled_by(goal.pad_count(), pad => {
    if goal.tallest_um(pad) == 0 { 1 } else { Int(goal.abreast(pad)) }
  })

  largest_set = abreast.max() else panic("a shaft has bearings")
  List.filled_by(largest_set, at => {
    set = at + 1
    Slack { offset: F64(stock.total_um(set)), slopes: abreast.map(count => -F64(count / set)) }
  })
}

// A quantity that has to stay from `low` to `high`. Shims change it by the same amount in every
// condition, so only the least and the most of its unshimmed values can matter.
data Window { low: Int, high: Int, unshimmed: List<F64>, gains: List<F64> }

fn load_windows(goal: Goal, margin_n: Int) -> List<Window> {
  List.filled_by(goal.limits.size, i => Window {
    low: goal.limits[i].min_load_n + margin_n,
    high: goal.limits[i].max_load_n - margin_n,
    unshimmed: goal.loadings.map(loading => loading.unshimmed_loads_n[i]),
    gains: goal.loadings[0].stiffness.gains[i],
  })
}

// This is empty if the body may be tilted freely.
fn tilt_windows(goal: Goal, body: Size) -> List<Window> {
  most_um = goal.body_limits[body].max_step_um(goal.shaft().bodies[body]) else return []
  var feet = List.filled(goal.body_limits.size, [0.0, 0.0])
  feet[body] = [-1.0, 1.0]
  step = pads.join(List.filled(goal.limits.size, 0.0), feet)
  [Window { low: -most_um, high: most_um, unshimmed: [0.0], gains: step }]
}

fn flange_windows(goal: Goal, body: Size) -> List<Window> {
  limits = goal.body_limits[body]
  gains = goal.loadings[0].stiffness.flange_gains[body]
  flanges = goal.loadings.map(loading => loading.unshimmed_flanges[body])
  var windows = List<Window>()
  if limits.max_shear_n is some(most_n) {
    shears_n = flanges.map(each => each.shear_n)
    windows.push(Window { low: -most_n, high: most_n, unshimmed: shears_n, gains: gains.shear_n })
  }

  if limits.max_moment_nm is some(most_nm) {
    moments_nm = flanges.map(each => each.moment_nm)
    windows.push(Window {
      low: -most_nm,
      high: most_nm,
      unshimmed: moments_nm,
      gains: gains.moment_nm,
    })
  }

  windows
}

fn slacks_of(windows: [Window], room: Room) -> List<Slack> {
  windows.flat_map(window => window.slacks(room))
}

// Returns how far the quantity is over its low end, and how far it's under its high end.
fn Window.slacks(self, room: Room) -> List<Slack> {
  values = @unshimmed.sorted_by(value => value)
  (least, most) = (values[0], values[values.size - 1])
  [
    Slack { offset: room.over(least, @low, @gains), slopes: @gains },
    Slack { offset: room.over(-most, -@high, @gains), slopes: @gains.map(gain => -gain) },
  ]
}
