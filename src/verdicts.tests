// Checks what searches conclude against every use of the shims, on shafts like a real ship's.
import random { Rng }
import ./choice { Choice, Goal }
import ./goals { GoalSize, add_stacks, pooled, random_goal }
import ./search { Effort, Search, Verdict }
import ./stock { Shim }

// Returns how many stacks there are under each bearing and each foot.
fn abreast_of(goal: Goal) -> List<Int> {
  goal.limits.map(limits => Int(limits.abreast))
    + goal.body_limits.flat_map(limits => List.filled(2, Int(limits.abreast)))
}

// Puts one more shim in all the stacks under each bearing and each foot, for as long as there are
// enough.
fn all_heights_um(goal: Goal) -> Set<List<Int>> {
  tallest_um = goal.limits.map(limits => limits.max_shims_um)
    + goal.body_limits.flat_map(limits => List.filled(2, limits.max_shims_um))
  var made = Set.of([List.filled(tallest_um.size, 0)])
  abreast = abreast_of(goal)
  for shim in goal.shims {
    // This lists heights by how many of this kind they take, so each is first made with the fewest.
    var taking = List.filled(shim.count + 1, List<List<Int>>())
    taking[0] = made.keys()
    made = Set()
    for taken in 0..=shim.count {
      for heights_um in replace(edit taking[taken], []) {
        if not made.add(heights_um) { continue }
        for pad, most_um in tallest_um {
          if heights_um[pad] + shim.thickness_um > most_um { continue }
          if taken + abreast[pad] > shim.count { continue }
          var raised = copy heights_um
          raised[pad] += shim.thickness_um
          taking[taken + abreast[pad]].push(raised)
        }
      }
    }
  }

  made
}

fn is_over(value: Int, limit: Int?) -> Bool { limit is some(most) and value.abs() > most }

fn breaks_a_body_limit(goal: Goal, heights_um: [Int]) -> Bool {
  for b, limits in goal.body_limits {
    [aft_um, forward_um, ..] = heights_um[goal.limits.size + 2 * b..] else panic("no feet")
    feet_mm = goal.shaft().bodies[b].feet_mm
    tilt_um_per_m = (1000 * (forward_um - aft_um).abs()).ceil_div(feet_mm[1] - feet_mm[0])
    if is_over(tilt_um_per_m, limits.max_tilt_um_per_m) { return true }
    for loading in goal.loadings {
      flange = loading.report(heights_um).flanges[b]
      if is_over(flange.shear_n, limits.max_shear_n) { return true }
      if is_over(flange.moment_nm, limits.max_moment_nm) { return true }
    }
  }

  false
}

// Returns the widest margin that any use of the shims has, which is negative if none will do.
fn widest_margin_n(goal: Goal) -> Int {
  var widest_n = Int.min_value()
  for heights_um in all_heights_um(goal) {
    var margin_n = Int.max_value()
    for loading in goal.loadings {
      for i, bearing in loading.report(heights_um).bearings {
        margin_n = min(margin_n, bearing.load_n - goal.limits[i].min_load_n)
        margin_n = min(margin_n, goal.limits[i].max_load_n - bearing.load_n)
      }

      if margin_n <= widest_n { break }
    }

    if margin_n > widest_n and not breaks_a_body_limit(goal, heights_um) { widest_n = margin_n }
  }

  widest_n
}

// Takes each stack's plates from the stock, and expects the pick list to say what went.
fn expect_picked(goal: Goal, choice: Choice) {
  one_of_each = choice.shim_counts + choice.foot_shim_counts.flat_map(pair => copy pair[..])
  var left = goal.shims.map(shim => Int(shim.count))
  for pad, abreast in abreast_of(goal) {
    for _ in 0..abreast {
      for kind, count in one_of_each[pad] { left[kind] -= count }
    }
  }

  expect left.all(count => count >= 0)
  expect choice.pick_list == List.filled_by(left.size, kind => goal.shims[kind].count - left[kind])
}

// Runs a search to its end, and expects all that it says to be true.
fn checked_verdict(goal: Goal, effort: Effort, widest_n: Int) -> Verdict {
  var search = Search(goal, effort), last: Choice? = none
  while search.verdict() is none {
    choice = search.advance() else continue
    expect 0 <= choice.margin_n <= widest_n
    expect not breaks_a_body_limit(goal, choice.heights_um())
    expect_picked(goal, choice)
    if last is some(earlier) { expect 100 * choice.margin_n > 101 * earlier.margin_n }
    last = choice
  }

  verdict = search.verdict() else panic("the loop ends with a verdict")
  match verdict {
    :best => expect last is some(choice) and 100 * widest_n <= 101 * choice.margin_n
    :impossible => expect widest_n < 0
    :inconclusive => {}
  }

  verdict
}

const sizes = [
  GoalSize { bearings: 2, movable: 2, kinds: 2, most_of_a_kind: 3, rungs: 9 },
  GoalSize { bearings: 3, movable: 3, kinds: 4, most_of_a_kind: 6, rungs: 16 },
  GoalSize { bearings: 5, movable: 2, kinds: 12, most_of_a_kind: 1000, rungs: 60 },
  GoalSize { bearings: 5, movable: 4, kinds: 4, most_of_a_kind: 3, rungs: 10 },
  GoalSize { bearings: 6, movable: 6, kinds: 3, most_of_a_kind: 4, rungs: 5 },
  GoalSize { bearings: 9, movable: 5, kinds: 4, most_of_a_kind: 2, rungs: 6 },
  GoalSize { bearings: 32, movable: 3, kinds: 3, most_of_a_kind: 4, rungs: 7 },
]

const sizes_with_bodies = [
  GoalSize { bearings: 2, movable: 1, kinds: 2, most_of_a_kind: 5, rungs: 6, bodies: 1 },
  GoalSize { bearings: 4, movable: 0, kinds: 12, most_of_a_kind: 1000, rungs: 40, bodies: 1 },
  GoalSize { bearings: 5, movable: 1, kinds: 4, most_of_a_kind: 6, rungs: 12, bodies: 1 },
  GoalSize { bearings: 6, movable: 3, kinds: 4, most_of_a_kind: 5, rungs: 5, bodies: 1 },
  GoalSize { bearings: 7, movable: 1, kinds: 3, most_of_a_kind: 9, rungs: 4, bodies: 2 },
  GoalSize { bearings: 9, movable: 0, kinds: 3, most_of_a_kind: 6, rungs: 3, bodies: 3 },
]

fn starved(edit rng: Rng) -> Effort {
  Effort {
    steps_per_batch: 1 + rng.below(3000),
    steps_per_preview: rng.below(20),
    steps_per_sharing: rng.below(60),
    max_open_regions: rng.below(6),
    ceilings_per_fitting: 0,  // A lucky fit could hide heights that were lost.
  }
}

// The walk does nearly all the work, in turns of any length.
fn walking(edit rng: Rng) -> Effort {
  Effort {
    steps_per_batch: 1,
    ceilings_per_fitting: 0,
    batches_before_walk: 0,
    steps_per_walk: [2000, 100_000][rng.below(2)],
  }
}

// Returns the verdicts on one goal, with the usual effort and with far too little.
fn checked_verdicts(seed: u64, among: [GoalSize], has_stacks: Bool = false) -> (Verdict, Verdict) {
  var rng = random.new(seed)
  var goal = random_goal(edit rng, among[rng.below(among.size)])
  if has_stacks { add_stacks(edit rng, edit goal, [2, 4, 8][rng.below(3)]) }
  widest_n = widest_margin_n(goal)
  usual = checked_verdict(goal, Effort {}, widest_n)
  expect usual != :inconclusive
  hasty = checked_verdict(goal, Effort { steps_per_preview: rng.below(20) }, widest_n)
  expect hasty == usual
  expect checked_verdict(goal, Effort { steps_per_batch: 1, ceilings_per_fitting: 5 }, widest_n)
    == usual
  starved_verdict = checked_verdict(goal, starved(edit rng), widest_n)
  walk = walking(edit rng)
  expect checked_verdict(goal, walk, widest_n) == usual
  _ = checked_verdict(goal, Effort { ..walk, steps_per_sharing: rng.below(60) }, widest_n)
  (usual, starved_verdict)
}

test "a verdict is true, however little effort the search may make" (seed: u64) {
  set_time_limit(120s)
  _ = checked_verdicts(seed, sizes)
}

test "verdicts are true of 300 fixed goals, among which each verdict is common" {
  set_time_limit(120s)
  verdicts = List.filled_by(300, seed => checked_verdicts(u64(seed), sizes))
  for verdict in Verdict.all {
    expect verdicts.count(((_, starved)) => starved == verdict) >= 30
  }
}

test "a verdict is true of feet and bearings together, within the bodies' limits" (seed: u64) {
  set_time_limit(120s)
  _ = checked_verdicts(seed, sizes_with_bodies)
}

test "verdicts are true of 300 fixed goals with bodies, among which each verdict is common" {
  set_time_limit(120s)
  verdicts = List.filled_by(300, seed => checked_verdicts(u64(seed), sizes_with_bodies))
  for verdict in Verdict.all {
    expect verdicts.count(((_, starved)) => starved == verdict) >= 30
  }
}

test "a verdict is true of the plates that all the stacks take" (seed: u64) {
  set_time_limit(120s)
  _ = checked_verdicts(seed, sizes[..] + sizes_with_bodies, has_stacks: true)
}

test "verdicts are true of 300 fixed goals with stacks, among which each verdict is common" {
  set_time_limit(120s)
  verdicts = List.filled_by(300, seed => {
    checked_verdicts(u64(seed), sizes[..] + sizes_with_bodies, has_stacks: true)
  })

  for verdict in Verdict.all {
    expect verdicts.count(((_, starved)) => starved == verdict) >= 30
  }
}

// Lists each thickness in one to three items, as a store that has it in several boxes might.
fn in_boxes(edit rng: Rng, shims: [Shim]) -> List<Shim> {
  var boxes = List<Shim>()
  for shim in shims {
    var left = shim.count
    for _ in 0..[0, 0, 1, 2][rng.below(4)] {
      count = rng.between(0, left)
      boxes.push(Shim { ..shim, count })
      left -= count
    }

    boxes.push(Shim { ..shim, count: left })
  }

  rng.shuffle(edit boxes)
  boxes
}

test "a search is refused, or is true of all the plates, however they're boxed" {
  set_time_limit(120s)
  var rng = random.new(u64(each(0..300)))
  among = sizes[..] + sizes_with_bodies
  var goal = random_goal(edit rng, among[rng.below(among.size)])
  has_stacks = each(false, true)
  if has_stacks { add_stacks(edit rng, edit goal, [2, 4, 8][rng.below(3)]) }
  goal.shims = pooled(goal.shims)

  boxed = Goal { ..goal, shims: in_boxes(edit rng, goal.shims) }
  _ = Search(boxed) catch refusal {
    expect refusal.code == :invalid and has_stacks and boxed.shims.size > goal.shims.size
    return
  }

  expect checked_verdict(boxed, Effort {}, widest_margin_n(goal)) != :inconclusive
}
