// Checks what searches conclude against every use of the shims, on shafts like a real ship's.
import random { Rng }
import ./choice { Choice, Goal }
import ./goals { Scale, random_goal }
import ./search { Effort, Search, Verdict }

// Puts each shim in turn under each bearing, and under none.
fn all_heights_um(goal: Goal) -> Set<List<Int>> {
  var made = Set.of([List.filled(goal.limits.size, 0)])
  for shim in goal.shims {
    var newest = made.keys()
    for _ in 0..shim.count {
      for heights_um in replace(edit newest, []) {
        for bearing, limits in goal.limits {
          if heights_um[bearing] + shim.thickness_um > limits.max_shims_um { continue }
          var raised = copy heights_um
          raised[bearing] += shim.thickness_um
          if made.add(raised) { newest.push(raised) }
        }
      }
    }
  }

  made
}

// Returns the widest margin that any use of the shims has, which is negative if none will do.
fn widest_margin_n(goal: Goal) -> Int {
  var widest_n = Int.min_value()
  for heights_um in all_heights_um(goal) {
    var margin_n = Int.max_value()
    for loading in goal.loadings {
      for i, bearing in loading.report(heights_um).bearings {
        margin_n = min(margin_n, bearing.load_n - goal.limits[i].min_load_n)
        margin_n = min(margin_n, goal.limits[i].max_load_n - bearing.load_n)
      }

      if margin_n <= widest_n { break }
    }

    widest_n = max(widest_n, margin_n)
  }

  widest_n
}

// Runs a search to its end, and expects all that it says to be true.
fn checked_verdict(goal: Goal, effort: Effort, widest_n: Int) -> Verdict {
  var search = Search(goal, effort), last: Choice? = none
  while search.verdict() is none {
    choice = search.advance() else continue
    expect 0 <= choice.margin_n <= widest_n
    if last is some(earlier) { expect 100 * choice.margin_n > 101 * earlier.margin_n }
    last = choice
  }

  verdict = search.verdict() else panic("the loop ends with a verdict")
  match verdict {
    :best => expect last is some(choice) and 100 * widest_n <= 101 * choice.margin_n
    :impossible => expect widest_n < 0
    :inconclusive => {}
  }

  verdict
}

const scales = [
  Scale { bearings: 2, movable: 2, kinds: 2, most_of_a_kind: 3, rungs: 9 },
  Scale { bearings: 3, movable: 3, kinds: 4, most_of_a_kind: 6, rungs: 16 },
  Scale { bearings: 5, movable: 2, kinds: 12, most_of_a_kind: 1000, rungs: 60 },
  Scale { bearings: 5, movable: 4, kinds: 4, most_of_a_kind: 3, rungs: 10 },
  Scale { bearings: 6, movable: 6, kinds: 3, most_of_a_kind: 4, rungs: 5 },
  Scale { bearings: 9, movable: 5, kinds: 4, most_of_a_kind: 2, rungs: 6 },
  Scale { bearings: 32, movable: 3, kinds: 3, most_of_a_kind: 4, rungs: 7 },
]

fn starved(edit rng: Rng) -> Effort {
  Effort {
    steps_per_batch: 1 + rng.below(3000),
    steps_per_preview: rng.below(20),
    steps_per_sharing: rng.below(60),
    max_open_regions: rng.below(6),
    ceilings_per_fitting: 0,  // A lucky fit could hide heights that were lost.
  }
}

// Returns the verdicts on one goal, with the usual effort and with far too little.
fn checked_verdicts(seed: u64) -> (Verdict, Verdict) {
  var rng = random.new(seed)
  goal = random_goal(edit rng, scales[rng.below(scales.size)])
  widest_n = widest_margin_n(goal)
  usual = checked_verdict(goal, Effort {}, widest_n)
  expect usual != :inconclusive
  hasty = checked_verdict(goal, Effort { steps_per_preview: rng.below(20) }, widest_n)
  expect hasty == usual
  expect checked_verdict(goal, Effort { steps_per_batch: 1, ceilings_per_fitting: 5 }, widest_n)
    == usual
  (usual, checked_verdict(goal, starved(edit rng), widest_n))
}

test "a verdict is true, however little effort the search may make" (seed: u64) {
  set_time_limit(120s)
  _ = checked_verdicts(seed)
}

test "that holds for 300 fixed goals, among which each verdict is common" {
  set_time_limit(120s)
  verdicts = List.filled_by(300, seed => checked_verdicts(u64(seed)))
  for verdict in Verdict.all {
    expect verdicts.count(((_, starved)) => starved == verdict) >= 30
  }
}
