import random
import ./choice { BodyLimits, Limits }
import ./goals { GoalSize, random_goal }
import ./samples { bar, kit, on_hulls, short_spans_goal }
import ./stock { Shim }

fn run(take search: Search) -> (List<Choice>, Verdict) {
  var choices = List<Choice>()
  loop {
    if search.verdict() is some(verdict) { return (choices, verdict) }
    if search.advance() is some(choice) { choices.push(choice) }
  }
}

test "a window between two whole shims can't be met" {
  (choices, verdict) = run(Search(short_spans_goal(6500, 7000, kit([100], 9))))
  expect choices.is_empty() and verdict == :impossible

  (thinner, _) = run(Search(short_spans_goal(6500, 7000, kit([50], 9))))
  expect thinner.map(choice => choice.shims_um) == [[0, 50, 0]]
}

test "a limit that's only met after rounding is still found" {
  // With 100 µm of shims, the load is 7,259.6 N.
  (choices, _) = run(Search(short_spans_goal(7260, 7260, kit([10], 10))))
  expect choices.map(choice => (choice.shims_um[1], choice.margin_n)) == [(100, 0)]
}

test "the shaft as it stands comes first, if that will do" {
  (choices, verdict) = run(Search(short_spans_goal(6000, 7300, kit([50], 9))))
  expect choices.map(choice => choice.shims_um[1]) == [0, 50] and verdict == :best
}

test "heights that were passed over make a search inconclusive" {
  goal = short_spans_goal(6500, 7000, kit([50], 9))
  expect run(Search(goal, Effort { steps_per_sharing: 1 })).1 == :inconclusive
}

test "a choice isn't called the best if better heights were passed over" {
  goal = short_spans_goal(6000, 7300, kit([50], 9))
  (choices, verdict) = run(Search(goal, Effort { steps_per_sharing: 1 }))
  expect choices.map(choice => choice.shims_um[1]) == [0] and verdict == :inconclusive
}

test "heights aren't dropped because their preview ran out of steps" {
  var goal = short_spans_goal(7260, 7260, kit([100], 99))
  for edit limits in goal.limits { limits.max_shims_um = 100 }
  (choices, verdict) = run(Search(goal, Effort { steps_per_preview: each(0, 1) }))
  expect choices.map(choice => choice.shims_um) == [[0, 100, 0]] and verdict == :best
}

test "of the heights that only lift or tilt the whole shaft, a search picks low ones" {
  var goal = short_spans_goal(7260, 7260, kit([100], 99))
  for edit limits in goal.limits { limits.max_shims_um = 1000 }
  expect run(Search(goal)).0.map(choice => choice.shims_um) == [[0, 100, 0]]
}

test "a long shaft with a scarce stock gets a choice soon" {
  positions = List.filled_by(14, i => 1000 + 3000 * i)
  hull_um = List.filled_by(14, i => -(i * i * 370 % 900))
  var search = Search(Goal {
    loadings: on_hulls(bar(41_000, positions), [hull_um]),
    limits: List.filled(14, Limits { min_load_n: 4000, max_load_n: 10_000, max_shims_um: 3000 }),
    shims: [(50, 1), (100, 2), (250, 4), (500, 5), (1000, 8)].map(((thickness_um, count)) => Shim {
      thickness_um,
      count,
    }),
  })

  var batches = 0
  while batches < 100 and search.advance() is none { batches += 1 }
  expect batches < 100
}

type Dial = Int where 0 <= it <= 9
type Few = Int where 0 <= it <= 2
data Seat { span: Dial, hull: Dial, warmth: Few, room: Dial, below: Dial, above: Dial, aim: Few }

// Tries each shim under each bearing, and under none. Returns the best margin, which may be
// negative.
fn best_by_brute_force(goal: Goal, plates_um: [Int], heights_um: [Int]) -> Int {
  plate_um = plates_um.first() else {
    margins = goal.loadings.flat_map(loading => {
      bearings = loading.report(heights_um).bearings
      List.filled_by(bearings.size, i => {
        min(
          bearings[i].load_n - goal.limits[i].min_load_n,
          goal.limits[i].max_load_n - bearings[i].load_n,
        )
      })
    })

    return margins.min() else panic("no bearings")
  }

  var best_n = best_by_brute_force(goal, plates_um[1..], heights_um)
  for bearing, limits in goal.limits {
    var raised = copy heights_um
    raised[bearing] += plate_um
    if raised[bearing] > limits.max_shims_um { continue }
    best_n = max(best_n, best_by_brute_force(goal, plates_um[1..], raised))
  }

  best_n
}

// The limits are set around the loads at some heights, so that many goals are only just possible.
fn generated_goal(seats: [Seat], kinds: [(Dial, Few)]) -> Goal {
  positions = List.filled_by(seats.size, i => seats[..=i].sum(seat => 2500 + 200 * seat.span))
  cold_um = seats.map(seat => 10 * seat.hull)
  warm_um = seats.map(seat => 10 * (seat.hull + seat.warmth))
  loadings = on_hulls(bar(positions[seats.size - 1] + 1000, positions), [cold_um, warm_um])
  aimed = loadings[0].report(seats.map(seat => 40 * seat.aim)).bearings
  limits = List.filled_by(seats.size, i => Limits {
    min_load_n: max(aimed[i].load_n - 100 * (seats[i].below + 1), 0),
    max_load_n: max(aimed[i].load_n + 100 * (seats[i].above + 1), 0),
    max_shims_um: 20 * (9 - seats[i].room),
  })

  shims = kinds.map(((size, few)) => Shim { thickness_um: 20 + 7 * size, count: 2 - few })
  Goal { loadings, limits, shims }
}

test "a search agrees with trying everything" (seats: [Seat; 4], kinds: [(Dial, Few); 3]) {
  set_time_limit(120s)
  goal = generated_goal(seats, kinds)
  plates_um = goal.shims.flat_map(shim => List.filled(shim.count, Int(shim.thickness_um)))
  best_n = best_by_brute_force(goal, plates_um, [0, 0, 0, 0])

  (choices, verdict) = run(Search(goal))
  expect verdict == if best_n < 0 { :impossible } else { :best }
  expect choices.is_empty() == (best_n < 0)
  for i in 1..choices.size {
    expect 100 * choices[i].margin_n > 101 * choices[i - 1].margin_n
  }

  if choices.last() is some(last) {
    expect 100 * last.margin_n <= 100 * best_n <= 101 * last.margin_n
  }
}

test "the stacks of a pad that can't be raised change no choice" (seed: u64) {
  set_time_limit(120s)
  var rng = random.new(seed)
  size = GoalSize { bearings: 8, movable: 4, kinds: 4, most_of_a_kind: 3, rungs: 20, bodies: 1 }
  var goal = random_goal(edit rng, size)
  goal.body_limits = [BodyLimits {}]
  for edit limits in goal.limits {
    limits.max_load_n += 100_000
    limits.min_load_n /= 2
  }

  single = run(Search(goal))

  goal.body_limits[0].abreast = 8
  for edit limits in goal.limits {
    if limits.max_shims_um == 0 { limits.abreast = 8 }
  }

  expect run(Search(goal)) == single
}
