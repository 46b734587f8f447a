// Checks that searches get somewhere, which no proof says. Work is counted in batches, each of
// which takes a few milliseconds.
import random { Rng }
import ./choice { Goal, Limits }
import ./loading { Condition }
import ./search { Search, Verdict }
import ./shaft { Bearing, Load, Segment, Shaft }
import ./stiffness { Stiffness }
import ./stock { Shim }

const inch_sizes_um: List<Int> = [25, 51, 76, 127, 254, 381, 508, 762]

fn kit(sizes_um: [Int], count: Int) -> List<Shim> {
  sizes_um.map(thickness_um => Shim { thickness_um, count })
}

// A plain shaft with a propeller at its aft end, in a condition for each of `hulls_um`.
fn goal_of(
  diameter_mm: Int,
  positions_mm: [Int],
  propeller_n: Int,
  hulls_um: [List<Int>],
  limits: List<Limits>,
  shims: List<Shim>,
) -> Goal {
  length_mm = positions_mm[positions_mm.size - 1] + diameter_mm
  shaft = Shaft {
    segments: [Segment { length_mm, diameter_mm: F64(diameter_mm) }],
    bearings: positions_mm.map(at_mm => Bearing { name: "at {at_mm}", at_mm }),
    weights: [Load { at_mm: 0, down_n: F64(propeller_n) }],
  }

  conditions = List.filled_by(hulls_um.size, c => Condition {
    name: "{c}",
    hull_um: hulls_um[c].map(um => um),
  })

  Goal { loadings: loading.in_conditions(Frozen.of(Stiffness(shaft)), conditions), limits, shims }
}

data Progress { margin_n: Int?, verdict: Verdict? }

fn after_batches(goal: Goal, batches: Int) -> Progress {
  var search = Search(goal)
  for _ in 0..batches {
    if search.verdict() is none { _ = search.advance() }
  }

  Progress { margin_n: search.best_n, verdict: search.verdict() }
}

test "a search on a boat's light shaft soon ends" {
  limits = List.filled(3, Limits { max_load_n: 600, max_shims_um: 10_000 })
  goal = goal_of(
    40,
    [120, 1500, 3000],
    160,
    [[0, 0, 0], [0, 100, 400]],
    limits,
    kit(inch_sizes_um, 1000),
  )
  expect after_batches(goal, 100).verdict == :best
}

const catalogs_um: List<List<Int>> = [
  inch_sizes_um,
  [25, 51, 76, 102, 127, 254, 381, 508, 635, 1270, 1905, 2540],
  [50, 100, 250, 500, 1000],
  [25, 50, 100, 200, 400, 700, 1000, 2000, 3000],
]

// A goal such as a yard would have, for anything from a launch to a tanker. Unlike `random_goal`'s,
// its limits are wide, and each bearing has thousands of heights to choose from.
fn yard_goal(edit rng: Rng, bearings: Size, count: Int) -> Goal {
  diameter_mm = [30, 40, 60, 100, 150, 250, 400, 600][rng.below(8)]
  usual_span_mm = 300 * diameter_mm.isqrt()
  var positions_mm: List<Int> = [3 * diameter_mm]
  for i in 1..bearings {
    positions_mm.push(positions_mm[i - 1] + usual_span_mm * rng.between(70, 120) / 100)
  }

  hulls_um = [0, rng.between(-600, 600), rng.between(-600, 600)].map(bend_um => {
    positions_mm.map(at_mm => bend_um * at_mm.pow(2) / positions_mm[bearings - 1].pow(2))
  })

  span_weight_n = diameter_mm.pow(2) * usual_span_mm / 16_500
  tallest_um = [3000, 5000, 20_000][rng.below(3)]
  limits = List.filled_by(bearings, i => Limits {
    min_load_n: span_weight_n * rng.below(3) / 10,
    max_load_n: span_weight_n * if i == 0 { 4 } else { rng.between(2, 3) },
    max_shims_um: if i == 0 and rng.chance(0.5) { 0 } else { tallest_um },
  })

  shims = kit(catalogs_um[rng.below(catalogs_um.size)], count)
  goal_of(diameter_mm, positions_mm, span_weight_n / 2, hulls_um, limits, shims)
}

test "with plenty of shims and up to eight bearings, a search soon ends" {
  set_time_limit(120s)
  var rng = random.new(u64(each(0..60)))
  bearings = rng.between(3, 8)
  expect after_batches(yard_goal(edit rng, bearings, 1000), 200).verdict == :best
}

// The load on the middle bearing is held to a narrow window.
fn window_goal(width_n: Int) -> Goal {
  free = Limits { max_load_n: 200_000, max_shims_um: 2000 }
  window = Limits { ..free, min_load_n: 20_000, max_load_n: 20_000 + width_n }
  limits = [Limits { max_load_n: 200_000 }, free, window, free, free]
  positions_mm = [900, 5400, 9800, 14_100, 17_000]
  goal_of(320, positions_mm, 40_000, [[0, 0, 0, 0, 0]], limits, kit(inch_sizes_um, 50))
}

test "a search ends once a load is as near the middle of its window as a whole number can be" {
  expect after_batches(window_goal(101), 200) == Progress { margin_n: 50, verdict: :best }
}

test "that holds for a window of any width" {
  set_time_limit(120s)
  width_n = each(0..=250)
  progress = after_batches(window_goal(width_n), 200)
  expect progress.verdict == :best
  expect progress.margin_n is some(margin_n) and 100 * (width_n / 2) <= 101 * margin_n
}

test "eight bearings and ten shims of each inch size soon get a choice" {
  positions_mm = [1000, 6500, 12_000, 17_000, 23_500, 29_000, 35_000, 36_200]
  hulls_um =
    [0, -500, 400].map(bend_um => positions_mm.map(at_mm => bend_um * at_mm.pow(2) / 36_200.pow(2)))
  limits = List.filled_by(8, i => Limits {
    min_load_n: 6000,
    max_load_n: if i == 0 { 240_000 } else { 120_000 },
    max_shims_um: if i == 0 { 0 } else { 5000 },
  })

  goal = goal_of(400, positions_mm, 42_000, hulls_um, limits, kit(inch_sizes_um, 10))
  expect after_batches(Goal { ..goal, shims: goal.shims[4..] }, 100).margin_n is not none
  expect after_batches(goal, 100).margin_n is not none
}

// Thin shims can always be left in the box, so having them mustn't cost a client much.
test "a search soon does about as well as one with only the thicker of its shims" {
  set_time_limit(120s)
  var rng = random.new(u64(each(0..60)))
  bearings = rng.between(6, 12)
  count = [2, 4, 10, 20][rng.below(4)]
  goal = yard_goal(edit rng, bearings, count)
  thick_n = after_batches(Goal { ..goal, shims: goal.shims[3..] }, 20).margin_n else return
  expect after_batches(goal, 40).margin_n is some(margin_n) and 100 * margin_n >= 95 * thick_n
}
