import random { Rng }
import ./choice { BodyLimits, Limits }
import ./goals { GoalSize, add_stacks, random_goal }
import ./loading { Condition, Loading }
import ./pads
import ./samples { bar, kit, loadings_of, on_hulls, short_spans_goal }
import ./shaft { Load }
import ./stock { Shim }
import ./vectors { dot }

fn run(take search: Search) -> (List<Choice>, Verdict) {
  var choices = List<Choice>()
  loop {
    if search.verdict() is some(verdict) { return (choices, verdict) }
    if search.advance() is some(choice) { choices.push(choice) }
  }
}

test "a window between two whole shims can't be met" {
  (choices, verdict) = run(Search(short_spans_goal(6500, 7000, kit([100], 9))))
  expect choices.is_empty() and verdict == :impossible

  (thinner, _) = run(Search(short_spans_goal(6500, 7000, kit([50], 9))))
  expect thinner.map(choice => choice.shims_um) == [[0, 50, 0]]
}

test "a limit that's only met after rounding is still found" {
  // With 100 µm of shims, the load is 7,259.6 N.
  (choices, _) = run(Search(short_spans_goal(7260, 7260, kit([10], 10))))
  expect choices.map(choice => (choice.shims_um[1], choice.margin_n)) == [(100, 0)]
}

test "the shaft as it stands comes first, if that will do" {
  (choices, verdict) = run(Search(short_spans_goal(6000, 7300, kit([50], 9))))
  expect choices.map(choice => choice.shims_um[1]) == [0, 50] and verdict == :best
}

test "heights that were passed over make a search inconclusive" {
  goal = short_spans_goal(6500, 7000, kit([50], 9))
  expect run(Search(goal, Effort { steps_per_sharing: 1 })).1 == :inconclusive
}

test "a choice isn't called the best if better heights were passed over" {
  goal = short_spans_goal(6000, 7300, kit([50], 9))
  (choices, verdict) = run(Search(goal, Effort { steps_per_sharing: 1 }))
  expect choices.map(choice => choice.shims_um[1]) == [0] and verdict == :inconclusive
}

test "heights aren't dropped because their preview ran out of steps" {
  var goal = short_spans_goal(7260, 7260, kit([100], 99))
  for edit limits in goal.limits { limits.max_shims_um = 100 }
  (choices, verdict) = run(Search(goal, Effort { steps_per_preview: each(0, 1) }))
  expect choices.map(choice => choice.shims_um) == [[0, 100, 0]] and verdict == :best
}

test "of the heights that only lift or tilt the whole shaft, a search picks low ones" {
  var goal = short_spans_goal(7260, 7260, kit([100], 99))
  for edit limits in goal.limits { limits.max_shims_um = 1000 }
  expect run(Search(goal)).0.map(choice => choice.shims_um) == [[0, 100, 0]]
}

test "a long shaft with a scarce stock gets a choice soon" {
  positions = List.filled_by(14, i => 1000 + 3000 * i)
  hull_um = List.filled_by(14, i => -(i * i * 370 % 900))
  var search = Search(Goal {
    loadings: on_hulls(bar(41_000, positions), [hull_um]),
    limits: List.filled(14, Limits { min_load_n: 4000, max_load_n: 10_000, max_shims_um: 3000 }),
    shims: [(50, 1), (100, 2), (250, 4), (500, 5), (1000, 8)].map(((thickness_um, count)) => Shim {
      thickness_um,
      count,
    }),
  })

  var batches = 0
  while batches < 100 and search.advance() is none { batches += 1 }
  expect batches < 100
}

type Dial = Int where 0 <= it <= 9
type Few = Int where 0 <= it <= 2
data Seat { span: Dial, hull: Dial, warmth: Few, room: Dial, below: Dial, above: Dial, aim: Few }

// Tries each shim under each bearing, and under none. Returns the best margin, which may be
// negative.
fn best_by_brute_force(goal: Goal, plates_um: [Int], heights_um: [Int]) -> Int {
  plate_um = plates_um.first() else {
    margins = goal.loadings.flat_map(loading => {
      bearings = loading.report(heights_um).bearings
      List.filled_by(bearings.size, i => {
        min(
          bearings[i].load_n - goal.limits[i].min_load_n,
          goal.limits[i].max_load_n - bearings[i].load_n,
        )
      })
    })

    return margins.min() else panic("no bearings")
  }

  var best_n = best_by_brute_force(goal, plates_um[1..], heights_um)
  for bearing, limits in goal.limits {
    var raised = copy heights_um
    raised[bearing] += plate_um
    if raised[bearing] > limits.max_shims_um { continue }
    best_n = max(best_n, best_by_brute_force(goal, plates_um[1..], raised))
  }

  best_n
}

// The limits are set around the loads at some heights, so that many goals are only just possible.
fn generated_goal(seats: [Seat], kinds: [(Dial, Few)]) -> Goal {
  positions = List.filled_by(seats.size, i => seats[..=i].sum(seat => 2500 + 200 * seat.span))
  cold_um = seats.map(seat => 10 * seat.hull)
  warm_um = seats.map(seat => 10 * (seat.hull + seat.warmth))
  loadings = on_hulls(bar(positions[seats.size - 1] + 1000, positions), [cold_um, warm_um])
  aimed = loadings[0].report(seats.map(seat => 40 * seat.aim)).bearings
  limits = List.filled_by(seats.size, i => Limits {
    min_load_n: max(aimed[i].load_n - 100 * (seats[i].below + 1), 0),
    max_load_n: max(aimed[i].load_n + 100 * (seats[i].above + 1), 0),
    max_shims_um: 20 * (9 - seats[i].room),
  })

  shims = kinds.map(((size, few)) => Shim { thickness_um: 20 + 7 * size, count: 2 - few })
  Goal { loadings, limits, shims }
}

test "a search agrees with trying everything" (seats: [Seat; 4], kinds: [(Dial, Few); 3]) {
  set_time_limit(120s)
  goal = generated_goal(seats, kinds)
  plates_um = goal.shims.flat_map(shim => List.filled(shim.count, Int(shim.thickness_um)))
  best_n = best_by_brute_force(goal, plates_um, [0, 0, 0, 0])

  (choices, verdict) = run(Search(goal))
  expect verdict == if best_n < 0 { :impossible } else { :best }
  expect choices.is_empty() == (best_n < 0)
  for i in 1..choices.size {
    expect 100 * choices[i].margin_n > 101 * choices[i - 1].margin_n
  }

  if choices.last() is some(last) {
    expect 100 * last.margin_n <= 100 * best_n <= 101 * last.margin_n
  }
}

// Expects the ceiling to keep regions of all widths that hold these rungs.
fn expect_kept(problem: Problem, at: [Int], edit rng: Rng) {
  heights_um = List.filled_by(at.size, i => problem.ladders[i][at[i]])
  lifts = problem.goal.lifts(heights_um)
  for set in 1..=8 {
    // It's proved that no use of the stock takes more than this.
    if taken_um(lifts, set) > problem.stock.total_um(set) { return }
  }

  margin_n = problem.goal.margin_n(heights_um) else return
  for reach in [0, 1, 3, 100] {
    region = List.filled_by(at.size, i => Rungs {
      first: max(at[i] - rng.between(0, reach), 0),
      last: min(at[i] + rng.between(0, reach), problem.ladders[i].size - 1),
    })

    expect problem.promising_um(region, margin_n) is not none
  }
}

// This is what the proofs of a verdict suppose, in `has_sound_ceiling`. It's tried on goals that
// are too large for brute force, at random heights and at the good ones that a search finds.
test "the ceiling never rules out heights that have the wanted margin" (seed: u64) {
  set_time_limit(120s)
  var rng = random.new(seed)
  bearings = [2, 3, 5, 8, 13, 32][rng.below(6)]
  var goal = random_goal(edit rng, GoalSize {
    bearings,
    movable: rng.between(1, bearings),
    kinds: rng.between(1, 12),
    most_of_a_kind: [2, 10, 100][rng.below(3)],
    rungs: 40,
    thickening: [0.1, 1.0, 1.0, 4.0][rng.below(4)],
  })

  if each(false, true) { add_stacks(edit rng, edit goal, 8) }
  var search = Search(goal, Effort { steps_per_batch: 10_000, steps_per_sharing: 2000 })
  problem = copy search.problem
  for _ in 0..5 {
    expect_kept(problem, problem.ladders.map(ladder => rng.below(min(ladder.size, 9))), edit rng)
    choice = search.advance() else continue
    at = List.filled_by(bearings, i => {
      problem.ladders[i].find(choice.shims_um[i]) else panic("a height isn't on its ladder")
    })

    expect_kept(problem, at, edit rng)
  }
}

test "the ceiling never rules out heights that are right at their bodies' limits" (seed: u64) {
  set_time_limit(120s)
  var rng = random.new(seed)
  bearings = [2, 3, 5, 8, 13, 32][rng.below(6)]
  var goal = random_goal(edit rng, GoalSize {
    bearings,
    movable: rng.between(0, bearings),
    kinds: rng.between(1, 12),
    most_of_a_kind: 100,
    rungs: 40,
    bodies: rng.between(1, min(bearings, 8)),
    thickening: [0.1, 1.0, 1.0, 4.0][rng.below(4)],
  })

  if each(false, true) { add_stacks(edit rng, edit goal, 8) }
  ladders = Search(goal).problem.ladders
  at = ladders.map(ladder => rng.below(min(ladder.size, 9)))
  heights_um = List.filled_by(at.size, pad => ladders[pad][at[pad]])
  reports = goal.loadings.map(loading => loading.report(heights_um))
  for b, feet_um in pads.feet(heights_um, bearings) {
    apart_mm = goal.shaft().bodies[b].feet_apart_mm()
    edit limits = goal.body_limits[b]
    limits.max_tilt_um_per_m = (1000 * (feet_um[1] - feet_um[0]).abs()).ceil_div(apart_mm)
    limits.max_shear_n = reports.map(report => report.flanges[b].shear_n.abs()).max()
    limits.max_moment_nm = reports.map(report => report.flanges[b].moment_nm.abs()).max()
  }

  expect goal.margin_n(heights_um) is not none
  expect_kept(Search(goal).problem, at, edit rng)
}

// Brings each load at these heights onto a half, to its last few digits. A weight that's right on a
// rigid bearing only adds to that one's load.
fn on_halves(loading: Loading, heights_um: [Int]) -> Condition {
  var condition = copy loading.condition
  for i, bearing in loading.stiffness.shaft.bearings {
    gained_n = dot(loading.stiffness.gains[i], heights_um.map(um => F64(um)))
    load_n = loading.unshimmed_loads_n[i] + gained_n
    down_n = max(load_n.ceil(), 0.0) + 0.5 - load_n
    condition.loads.push(Load { at_mm: bearing.at_mm, down_n })
  }

  condition
}

// This is what the proofs suppose in `has_sound_walks`. Only the planted heights are sure to meet
// these limits, and rounding decides which way their loads go.
test "a walk never rules out heights that have no room at all" (seed: u64) {
  set_time_limit(120s)
  var rng = random.new(seed)
  bearings = [2, 3, 4, 4, 5, 8, 13, 32][rng.below(8)]
  var goal = random_goal(edit rng, GoalSize {
    bearings,
    movable: rng.between(1, 8),
    kinds: rng.between(1, 3),
    most_of_a_kind: 0,
    rungs: [10, 100, 500][rng.below(3)],
    bodies: rng.between(0, 2),
    thickening: [0.1, 1.0, 1.0, 2.0][rng.below(4)],
  })

  for edit shim in goal.shims { shim.count = 1000 }
  heights_um = Search(goal).problem.ladders.map(ladder => ladder[rng.below(min(ladder.size, 60))])
  var shaft = copy goal.shaft()
  for edit bearing in shaft.bearings { bearing.stiffness_n_per_um = none }
  rigid = loadings_of(shaft, [goal.loadings[0].condition])[0]
  goal.loadings = loadings_of(shaft, [on_halves(rigid, heights_um)])

  report = goal.loadings[0].report(heights_um)
  for i, edit limits in goal.limits {
    limits.min_load_n = report.bearings[i].load_n
    limits.max_load_n = report.bearings[i].load_n
  }

  for b, edit limits in goal.body_limits {
    limits.max_tilt_um_per_m = none
    limits.max_shear_n = report.flanges[b].shear_n.abs()
    limits.max_moment_nm = report.flanges[b].moment_nm.abs()
  }

  :walk(started) = Search(goal).problem.start_walk(0) else panic("there's no walk")
  var walk = copy started, steps = 1_000_000
  while walk.next(edit steps) is some(found_um) {
    if found_um == heights_um { return }
  }

  expect not walk.is_done()
}

test "the stacks of a pad that can't be raised change no choice" (seed: u64) {
  set_time_limit(120s)
  var rng = random.new(seed)
  size = GoalSize { bearings: 8, movable: 4, kinds: 4, most_of_a_kind: 3, rungs: 20, bodies: 1 }
  var goal = random_goal(edit rng, size)
  goal.body_limits = [BodyLimits {}]
  for edit limits in goal.limits {
    limits.max_load_n += 100_000
    limits.min_load_n /= 2
  }

  single = run(Search(goal))

  goal.body_limits[0].abreast = 8
  for edit limits in goal.limits {
    if limits.max_shims_um == 0 { limits.abreast = 8 }
  }

  expect run(Search(goal)) == single
}
