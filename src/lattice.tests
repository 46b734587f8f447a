import random { Rng }

fn walk_all(slacks: [Slack], ladders: [List<Int>]) -> List<List<Int>> {
  flat = Slack { offset: 0.0, slopes: ladders.map(_ => 0.0) }
  constraints = Constraints { margins: [flat], others: slacks, lowering_bonus: 1e-4 }
  var found = List<List<Int>>(), steps = 20_000 * steps_per_region
  match start(constraints, ladders) {
    :no_heights => {}
    :too_many_pads => panic("there are few pads")
    :walk(started) => {
      var walk = copy started
      while walk.next(edit steps) is some(heights_um) { found.push(heights_um) }
      expect walk.is_done()
    }
  }

  found
}

fn meets(slacks: [Slack], heights_um: [Int]) -> Bool {
  slacks.all(slack => slack.at(heights_um.map(um => F64(um))) >= 0.0)
}

// These keep a weighted sum of the heights from `low` to `high`.
fn strip(slopes: [F64], low: F64, high: F64) -> List<Slack> {
  [Slack { offset: -low, slopes }, Slack { offset: high, slopes: slopes.map(slope => -slope) }]
}

const every_um: List<Int> = List.filled_by(20_001, um => um)

test "a walk soon finds that a thin strip passes between trillions of heights" {
  expect walk_all(strip([29.0, -70.0, 41.0], 0.1, 0.9), [every_um; 3]).is_empty()

  even_um = every_um.filter(um => um % 2 == 0)
  expect walk_all(strip([29.0, -70.0, 41.0], 0.1, 1.9), [even_um; 3]).is_empty()
}

test "a walk comes to the lowest heights first, if the margins tie" {
  expect walk_all(strip([29.0, -70.0], 1.0, 1.0), [every_um; 2]).first() == [29, 12]
}

test "a constraint that no height changes is decided exactly, however many pads there are" {
  constraints = Constraints { margins: [Slack { offset: 0.0, slopes: List.filled(48, 0.0) }] }
  for (offset, is_met) in [(1e-17, true), (-1e-17, false)] {
    others = [Slack { offset, slopes: List.filled(48, 0.0) }]
    started = start(Constraints { ..constraints, others }, [every_um; 48])
    expect if is_met { started is :too_many_pads } else { started is :no_heights }
  }
}

// It has the sums of two thicknesses, so there are gaps among its lower heights.
fn random_ladder(edit rng: Rng, tallest_um: Int) -> List<Int> {
  (a, b) = (rng.between(1, 12), rng.between(1, 12))
  every_um[..=tallest_um].filter(um => List
    .filled_by(a, n => um - n * b)
    .any(rest => { rest >= 0 and rest % a == 0 }))
}

// The slopes are whole numbers times a power of two, so the sums are exact, and can be right on a
// strip's edge.
fn random_strip(edit rng: Rng, at_um: [Int], steepest: Int, widest: Int) -> List<Slack> {
  scale = 2.0.powi(rng.between(-60, 10))
  slopes = at_um.map(_ => scale * F64(rng.between(-steepest, steepest)))
  sum = dot(slopes, at_um.map(um => F64(um)))
  strip(slopes, sum - scale * F64(rng.below(2) * widest), sum + scale * F64(rng.below(2) * widest))
}

fn all_heights_um(ladders: [List<Int>]) -> List<List<Int>> {
  ladder = ladders.last() else return [[]]
  all_heights_um(ladders[..ladders.size - 1]).flat_map(others => ladder.map(um => others + [um]))
}

test "a walk comes once to all heights that meet its constraints, and to none that aren't made" (
  seed: u64,
) {
  var rng = random.new(seed)
  ladders =
    List.filled_by(rng.between(1, 4), _ => random_ladder(edit rng, [0, 7, 30][rng.below(3)]))
  near_um = ladders.map(ladder => rng.between(0, ladder[ladder.size - 1]))
  slacks = List.filled_by(rng.between(1, 3), _ => random_strip(edit rng, near_um, 50, 3)).join([])

  found = walk_all(slacks, ladders)
  made = all_heights_um(ladders)
  expect Set.of(made).has_all(Set.of(found))
  expect found.filter(heights_um => meets(slacks, heights_um)).sorted()
    == made.filter(heights_um => meets(slacks, heights_um)).sorted()
}

test "a walk comes to heights that were planted on the edge of a tiny shape" (seed: u64) {
  set_time_limit(120s)
  var rng = random.new(seed)
  ladders = List.filled_by(rng.between(2, max_raised_pads), _ => random_ladder(edit rng, 20_000))
  planted_um = ladders.map(ladder => ladder[rng.below(ladder.size)])
  strips = List.filled_by(ladders.size - 1, _ => random_strip(edit rng, planted_um, 100_000, 1000))
  expect walk_all(strips.join([]), ladders).has(planted_um)
}
