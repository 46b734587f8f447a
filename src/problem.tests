// These try the two things that the proofs of a verdict suppose of floats.
import random { Rng }
import ./goals { GoalSize, add_stacks, random_goal }
import ./loading { Condition, Loading }
import ./pads
import ./samples { loadings_of }
import ./search { Effort, Search }
import ./shaft { Load }
import ./vectors { dot }

// Expects the ceiling to keep regions of all widths that hold these rungs.
fn expect_kept(problem: Problem, at: [Int], edit rng: Rng) {
  heights_um = List.filled_by(at.size, i => problem.ladders[i][at[i]])
  lifts = problem.goal.lifts(heights_um)
  for set in 1..=8 {
    // It's proved that no use of the stock takes more than this.
    if taken_um(lifts, set) > problem.stock.total_um(set) { return }
  }

  margin_n = problem.goal.margin_n(heights_um) else return
  for reach in [0, 1, 3, 100] {
    region = List.filled_by(at.size, i => Rungs {
      first: max(at[i] - rng.between(0, reach), 0),
      last: min(at[i] + rng.between(0, reach), problem.ladders[i].size - 1),
    })

    expect problem.promising_um(region, margin_n) is not none
  }
}

// This is what the proofs of a verdict suppose, in `has_sound_ceiling`. It's tried on goals that
// are too large for brute force, at random heights and at the good ones that a search finds.
test "the ceiling never rules out heights that have the wanted margin" (seed: u64) {
  set_time_limit(120s)
  var rng = random.new(seed)
  bearings = [2, 3, 5, 8, 13, 32][rng.below(6)]
  var goal = random_goal(edit rng, GoalSize {
    bearings,
    movable: rng.between(1, bearings),
    kinds: rng.between(1, 12),
    most_of_a_kind: [2, 10, 100][rng.below(3)],
    rungs: 40,
    thickening: [0.1, 1.0, 1.0, 4.0][rng.below(4)],
  })

  if each(false, true) { add_stacks(edit rng, edit goal, 8) }
  var search = Search(goal, Effort { steps_per_batch: 10_000, steps_per_sharing: 2000 })
  problem = Problem(goal)
  for _ in 0..5 {
    expect_kept(problem, problem.ladders.map(ladder => rng.below(min(ladder.size, 9))), edit rng)
    choice = search.advance() else continue
    at = List.filled_by(bearings, i => {
      problem.ladders[i].find(choice.shims_um[i]) else panic("a height isn't on its ladder")
    })

    expect_kept(problem, at, edit rng)
  }
}

test "the ceiling never rules out heights that are right at their bodies' limits" (seed: u64) {
  set_time_limit(120s)
  var rng = random.new(seed)
  bearings = [2, 3, 5, 8, 13, 32][rng.below(6)]
  var goal = random_goal(edit rng, GoalSize {
    bearings,
    movable: rng.between(0, bearings),
    kinds: rng.between(1, 12),
    most_of_a_kind: 100,
    rungs: 40,
    bodies: rng.between(1, min(bearings, 8)),
    thickening: [0.1, 1.0, 1.0, 4.0][rng.below(4)],
  })

  if each(false, true) { add_stacks(edit rng, edit goal, 8) }
  ladders = Problem(goal).ladders
  at = ladders.map(ladder => rng.below(min(ladder.size, 9)))
  heights_um = List.filled_by(at.size, pad => ladders[pad][at[pad]])
  reports = goal.loadings.map(loading => loading.report(heights_um))
  for b, feet_um in pads.feet(heights_um, bearings) {
    apart_mm = goal.shaft().bodies[b].feet_apart_mm()
    edit limits = goal.body_limits[b]
    limits.max_tilt_um_per_m = (1000 * (feet_um[1] - feet_um[0]).abs()).ceil_div(apart_mm)
    limits.max_shear_n = reports.map(report => report.flanges[b].shear_n.abs()).max()
    limits.max_moment_nm = reports.map(report => report.flanges[b].moment_nm.abs()).max()
  }

  expect goal.margin_n(heights_um) is not none
  expect_kept(Problem(goal), at, edit rng)
}

// Brings each load at these heights onto a half, to its last few digits. A weight that's right on a
// rigid bearing only adds to that one's load.
fn on_halves(loading: Loading, heights_um: [Int]) -> Condition {
  var condition = copy loading.condition
  for i, bearing in loading.stiffness.shaft.bearings {
    gained_n = dot(loading.stiffness.gains[i], heights_um.map(um => F64(um)))
    load_n = loading.unshimmed_loads_n[i] + gained_n
    down_n = max(load_n.ceil(), 0.0) + 0.5 - load_n
    condition.loads.push(Load { at_mm: bearing.at_mm, down_n })
  }

  condition
}

// This is what the proofs suppose in `has_sound_walks`. Only the planted heights are sure to meet
// these limits, and rounding decides which way their loads go.
test "a walk never rules out heights that have no room at all" (seed: u64) {
  set_time_limit(120s)
  var rng = random.new(seed)
  bearings = [2, 3, 4, 4, 5, 8, 13, 32][rng.below(8)]
  var goal = random_goal(edit rng, GoalSize {
    bearings,
    movable: rng.between(1, 8),
    kinds: rng.between(1, 3),
    most_of_a_kind: 0,
    rungs: [10, 100, 500][rng.below(3)],
    bodies: rng.between(0, 2),
    thickening: [0.1, 1.0, 1.0, 2.0][rng.below(4)],
  })

  for edit shim in goal.shims { shim.count = 1000 }
  heights_um = Problem(goal).ladders.map(ladder => ladder[rng.below(min(ladder.size, 60))])
  var shaft = copy goal.shaft()
  for edit bearing in shaft.bearings { bearing.stiffness_n_per_um = none }
  rigid = loadings_of(shaft, [goal.loadings[0].condition])[0]
  goal.loadings = loadings_of(shaft, [on_halves(rigid, heights_um)])

  report = goal.loadings[0].report(heights_um)
  for i, edit limits in goal.limits {
    limits.min_load_n = report.bearings[i].load_n
    limits.max_load_n = report.bearings[i].load_n
  }

  for b, edit limits in goal.body_limits {
    limits.max_tilt_um_per_m = none
    limits.max_shear_n = report.flanges[b].shear_n.abs()
    limits.max_moment_nm = report.flanges[b].moment_nm.abs()
  }

  :walk(started) = Problem(goal).start_walk(0) else panic("there's no walk")
  var walk = copy started, steps = 1_000_000
  while walk.next(edit steps) is some(found_um) {
    if found_um == heights_um { return }
  }

  expect not walk.is_done()
}
