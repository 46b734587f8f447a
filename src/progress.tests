// Checks that searches get somewhere, which no proof says. Work is counted in batches, each of
// which takes a few milliseconds.
import random { Rng }
import ./choice { BodyLimits, Choice, Goal, Limits, LoadLimit }
import ./loading { Condition }
import ./report { FlangeLoad, LoadReport }
import ./samples { bar, kit, loadings_of, on_hulls, on_level_hull }
import ./search { Search, Verdict }
import ./shaft { Bearing, Body, Load, Segment, Shaft }

const inch_sizes_um: List<Int> = [25, 51, 76, 127, 254, 381, 508, 762]

fn with_propeller(length_mm: Int, positions_mm: [Int], diameter_mm: Int, down_n: Int) -> Shaft {
  bar(length_mm, positions_mm, diameter_mm, [Load { at_mm: 0, down_n: F64(down_n) }])
}

data Progress { margin_n: Int?, verdict: Verdict? }

fn after_batches(goal: Goal, batches: Int) -> Progress {
  var search = Search(goal)
  for _ in 0..batches {
    if search.verdict() is none { _ = search.advance() }
  }

  Progress { margin_n: search.best_n, verdict: search.verdict() }
}

test "a search on a boat's light shaft soon ends" {
  shaft = with_propeller(3040, [120, 1500, 3000], 40, 160)
  goal = Goal {
    loadings: on_hulls(shaft, [[0, 0, 0], [0, 100, 400]]),
    limits: List.filled(3, Limits { max_load_n: 600, max_shims_um: 10_000 }),
    shims: kit(inch_sizes_um, 1000),
  }

  expect after_batches(goal, 100).verdict == :best
}

const catalogs_um: List<List<Int>> = [
  inch_sizes_um,
  [25, 51, 76, 102, 127, 254, 381, 508, 635, 1270, 1905, 2540],
  [50, 100, 250, 500, 1000],
  [25, 50, 100, 200, 400, 700, 1000, 2000, 3000],
]

// A goal such as a yard would have, for anything from a launch to a tanker. Unlike `random_goal`'s,
// its limits are wide, and each bearing has thousands of heights to choose from.
fn yard_goal(edit rng: Rng, bearings: Size, count: Int) -> Goal {
  diameter_mm = [30, 40, 60, 100, 150, 250, 400, 600][rng.below(8)]
  usual_span_mm = 300 * diameter_mm.isqrt()
  var positions_mm: List<Int> = [3 * diameter_mm]
  for i in 1..bearings {
    positions_mm.push(positions_mm[i - 1] + usual_span_mm * rng.between(70, 120) / 100)
  }

  hulls_um = [0, rng.between(-600, 600), rng.between(-600, 600)].map(bend_um => {
    positions_mm.map(at_mm => bend_um * at_mm.pow(2) / positions_mm[bearings - 1].pow(2))
  })

  span_weight_n = diameter_mm.pow(2) * usual_span_mm / 16_500
  tallest_um = [3000, 5000, 20_000][rng.below(3)]
  limits = List.filled_by(bearings, i => Limits {
    min_load_n: span_weight_n * rng.below(3) / 10,
    max_load_n: span_weight_n * if i == 0 { 4 } else { rng.between(2, 3) },
    max_shims_um: if i == 0 and rng.chance(0.5) { 0 } else { tallest_um },
  })

  shims = kit(catalogs_um[rng.below(catalogs_um.size)], count)
  length_mm = positions_mm[bearings - 1] + diameter_mm
  shaft = with_propeller(length_mm, positions_mm, diameter_mm, span_weight_n / 2)
  Goal { loadings: on_hulls(shaft, hulls_um), limits, shims }
}

test "with plenty of shims and up to eight bearings, a search soon ends" {
  set_time_limit(120s)
  var rng = random.new(u64(each(0..60)))
  bearings = rng.between(3, 8)
  expect after_batches(yard_goal(edit rng, bearings, 1000), 200).verdict == :best
}

// The load on the middle bearing is held to a narrow window.
fn window_goal(width_n: Int) -> Goal {
  free = Limits { max_load_n: 200_000, max_shims_um: 2000 }
  window = Limits { ..free, min_load_n: 20_000, max_load_n: 20_000 + width_n }
  limits = [Limits { max_load_n: 200_000 }, free, window, free, free]
  shaft = with_propeller(17_320, [900, 5400, 9800, 14_100, 17_000], 320, 40_000)
  Goal { loadings: on_level_hull(shaft), limits, shims: kit(inch_sizes_um, 50) }
}

test "a search ends once a load is as near the middle of its window as a whole number can be" {
  expect after_batches(window_goal(101), 200) == Progress { margin_n: 50, verdict: :best }
}

test "a search ends with a load near the middle of its window, whatever the width" {
  set_time_limit(120s)
  width_n = each(0..=250)
  progress = after_batches(window_goal(width_n), 200)
  expect progress.verdict == :best
  expect progress.margin_n is some(margin_n) and 100 * (width_n / 2) <= 101 * margin_n
}

test "eight bearings and ten shims of each inch size soon get a choice" {
  positions_mm = [1000, 6500, 12_000, 17_000, 23_500, 29_000, 35_000, 36_200]
  hulls_um =
    [0, -500, 400].map(bend_um => positions_mm.map(at_mm => bend_um * at_mm.pow(2) / 36_200.pow(2)))
  limits = List.filled_by(8, i => Limits {
    min_load_n: 6000,
    max_load_n: if i == 0 { 240_000 } else { 120_000 },
    max_shims_um: if i == 0 { 0 } else { 5000 },
  })

  shaft = with_propeller(36_600, positions_mm, 400, 42_000)
  goal = Goal { loadings: on_hulls(shaft, hulls_um), limits, shims: kit(inch_sizes_um, 10) }
  expect after_batches(Goal { ..goal, shims: goal.shims[4..] }, 100).margin_n is not none
  expect after_batches(goal, 100).margin_n is not none
}

// Thin shims can always be left in the box, so having them mustn't cost a client much.
test "a search soon does about as well as one with only the thicker of its shims" {
  set_time_limit(120s)
  var rng = random.new(u64(each(0..60)))
  bearings = rng.between(6, 12)
  count = [2, 4, 10, 20][rng.below(4)]
  goal = yard_goal(edit rng, bearings, count)
  thick_n = after_batches(Goal { ..goal, shims: goal.shims[3..] }, 20).margin_n else return
  expect after_batches(goal, 40).margin_n is some(margin_n) and 100 * margin_n >= 95 * thick_n
}

fn bulk_carrier() -> Shaft {
  Shaft {
    segments: [
      Segment { length_mm: 8200, diameter_mm: 520.0 },
      Segment { length_mm: 8100, diameter_mm: 430.0 },
      Segment { length_mm: 4600, diameter_mm: 360.0, density_kg_m3: 0.0 },
    ],
    bearings: [
      Bearing { name: "aft tube", at_mm: 1500, stiffness_n_per_um: 2000.0 },
      Bearing { name: "fwd tube", at_mm: 6900, stiffness_n_per_um: 2000.0 },
      Bearing { name: "line", at_mm: 11_800, stiffness_n_per_um: 1000.0, height_um: -2000 },
      Bearing { name: "m1", at_mm: 16_900, stiffness_n_per_um: 5000.0, height_um: -4000 },
      Bearing { name: "m2", at_mm: 17_750, stiffness_n_per_um: 5000.0, height_um: -4000 },
      Bearing { name: "m3", at_mm: 18_800, stiffness_n_per_um: 5000.0, height_um: -4000 },
      Bearing { name: "m4", at_mm: 19_850, stiffness_n_per_um: 5000.0, height_um: -4000 },
      Bearing { name: "m5", at_mm: 20_900, stiffness_n_per_um: 5000.0, height_um: -4000 },
    ],
    weights: [
      Load { at_mm: 500, down_n: 165_000.0 },
      Load { at_mm: 16_400, down_n: 45_000.0 },
      Load { at_mm: 17_300, down_n: 30_000.0 },
      Load { at_mm: 18_275, down_n: 95_000.0 },
      Load { at_mm: 19_325, down_n: 95_000.0 },
      Load { at_mm: 20_375, down_n: 95_000.0 },
    ],
    bodies: [
      Body {
        name: "engine",
        bearings: ["m1", "m2", "m3", "m4", "m5"],
        feet_mm: [16_900, 20_900],
        flange_mm: 16_300,
      },
    ],
  }
}

fn bulk_carrier_goal() -> Goal {
  thrust = Load { at_mm: 500, moment_nm: -60_000.0 }
  buoyancy = Load { at_mm: 500, down_n: -20_000.0 }
  conditions = [
    Condition { name: "cold, empty", hull_um: [0, 0, 0, 0, 0, 0, 0, 0] },
    Condition { name: "warm, empty", hull_um: [0, 0, 0, 240, 240, 240, 240, 240], loads: [thrust] },
    Condition {
      name: "cold, loaded",
      hull_um: [0, 0, -110, -459, -541, -650, -770, -900],
      loads: [buoyancy],
    },
    Condition {
      name: "warm, loaded",
      hull_um: [0, 0, -110, -219, -301, -410, -530, -660],
      loads: [Load { ..buoyancy, moment_nm: thrust.moment_nm }],
    },
  ]

  outside_engine = [
    Limits { min_load_n: 50_000, max_load_n: 420_000 },
    Limits { min_load_n: 5000, max_load_n: 200_000 },
    Limits { min_load_n: 10_000, max_load_n: 130_000, max_shims_um: 4000 },
  ]

  Goal {
    loadings: loadings_of(bulk_carrier(), conditions),
    limits: outside_engine + List.filled(5, Limits { min_load_n: 15_000, max_load_n: 290_000 }),
    body_limits: [
      BodyLimits {
        max_shims_um: 4000,
        max_tilt_um_per_m: 100,
        max_shear_n: 30_000,
        max_moment_nm: 40_000,
      },
    ],
    shims: kit([50, 100, 200, 500, 1000], 12),
  }
}

test "a bulk carrier's engine is soon aligned, within 1% of the best that can be done" {
  goal = bulk_carrier_goal()
  expect goal.margin_n([0, 0, 1200, 0, 0, 0, 0, 0, 1400, 1200]) == 19_489
  progress = after_batches(goal, 20)
  expect progress.verdict == :best
  expect progress.margin_n is some(margin_n) and 19_297 <= margin_n <= 19_489
}

test "a search soon finds that a flange's limit can't be met, among billions of heights" {
  var goal = Goal { ..bulk_carrier_goal(), shims: kit(inch_sizes_um, 1000) }
  goal.body_limits = [
    each(
      BodyLimits { max_shims_um: 4000, max_shear_n: 100 },
      BodyLimits { max_shims_um: 4000, max_moment_nm: 100 },
    ),
  ]
  expect after_batches(goal, 1).verdict == :impossible
}

test "a search soon ends, however tight the engine's limits are" {
  set_time_limit(120s)
  var rng = random.new(u64(each(0..100))), goal = bulk_carrier_goal()
  goal.shims = kit(catalogs_um[rng.below(catalogs_um.size)], [2, 12, 1000][rng.below(3)])
  goal.limits[1].max_shims_um = [0, 4000][rng.below(2)]
  edit limits = goal.body_limits[0]
  limits.max_tilt_um_per_m = [0, 5, 30, 100][rng.below(4)]
  limits.max_shear_n = rng.below(30_000)
  limits.max_moment_nm = rng.below(40_000)
  expect after_batches(goal, 200).verdict is some(:best | :impossible)
}

fn give_stacks(edit rng: Rng, edit goal: Goal) {
  for edit limits in goal.limits { limits.abreast = rng.between(1, 8) }
  for edit limits in goal.body_limits { limits.abreast = rng.between(1, 8) }
}

test "with plenty of shims, a search soon ends however many stacks the bearings have" {
  set_time_limit(120s)
  var rng = random.new(u64(each(0..60)))
  bearings = rng.between(3, 8)
  var goal = yard_goal(edit rng, bearings, 1000)
  give_stacks(edit rng, edit goal)
  expect after_batches(goal, 200).verdict == :best
}

test "a bulk carrier's search soon ends, though its stacks make the stock scarce" {
  set_time_limit(120s)
  var rng = random.new(u64(each(0..100))), goal = bulk_carrier_goal()
  goal.shims = kit(catalogs_um[rng.below(catalogs_um.size)], [3, 7, 12, 30][rng.below(4)])
  goal.limits[1].max_shims_um = [0, 4000][rng.below(2)]
  give_stacks(edit rng, edit goal)
  expect after_batches(goal, 200).verdict is some(:best | :impossible)
}

test "shims that are too few for another set of stacks don't hold a search up" {
  set_time_limit(120s)
  var rng = random.new(u64(each(0..60)))
  (bearings, sets, abreast) = (rng.between(4, 8), rng.between(1, 3), rng.between(2, 8))
  var goal = yard_goal(edit rng, bearings, sets)
  single = after_batches(goal, 100)
  for edit limits in goal.limits { limits.abreast = abreast }
  for edit shim in goal.shims { shim.count = sets * abreast + abreast - 1 }
  several = after_batches(goal, 200)
  expect several.verdict == single.verdict == :best
  expect 100 * (single.margin_n else 0) <= 101 * (several.margin_n else 0)
}

fn Shaft.with_body(take self, first: Size, last: Size, feet_mm: [Int; 2], flange_mm: Int) -> Shaft {
  bearings = @bearings[first..=last].map(bearing => bearing.name)
  @bodies.push(Body { name: "{first}", bearings, feet_mm: [feet_mm[0], feet_mm[1]], flange_mm })
  self
}

// There are plenty of shims, and room for 5 mm of them under all that can be raised.
fn roomy_goal(shaft: Shaft, hulls_um: [List<Int>], loads_n: [(Int, Int)]) -> Goal {
  Goal {
    loadings: on_hulls(shaft, hulls_um),
    limits: List.filled_by(loads_n.size, i => Limits {
      min_load_n: loads_n[i].0,
      max_load_n: loads_n[i].1,
      max_shims_um: if shaft.body_under(i) is none { 5000 } else { 0 },
    }),
    body_limits: shaft.bodies.map(_ => BodyLimits { max_shims_um: 5000 }),
    shims: kit(inch_sizes_um, 1000),
  }
}

// This many batches take well under a second.
fn soon(goal: Goal) -> Progress { after_batches(goal, 100) }

fn best_at(margin_n: Int) -> Progress { Progress { margin_n, verdict: :best } }

const hopeless = Progress { margin_n: none, verdict: :impossible }

test "a ship whose best margin falls just short of another 1% soon gets a verdict" {
  weights = [Load { at_mm: 0, down_n: 180_000.0 }, Load { at_mm: 12_100, down_n: 90_000.0 }]
  ship = bar(13_300, [1200, 6100, 11_500, 12_700], 600, weights)
    .with_body(2, 3, [10_900, 13_300], 10_300)
  loads_n = [(7200, 720_000), (7200, 360_000), (7200, 360_000), (3600, 360_000)]
  progress = soon(roomy_goal(ship, [[0, 0, 0, 0], [480, 130, 0, 0]], loads_n))
  expect progress.verdict == :best
  expect progress.margin_n is some(margin_n) and 78_508 <= margin_n <= 79_293
}

test "a boat on two bearings, whose loads no shim changes, soon gets a verdict" {
  shaft = with_propeller(1950, [100, 1850], 35, 100)
  (least_n, expected) = each((20, best_at(46)), (66, best_at(0)), (67, hopeless))
  expect soon(roomy_goal(shaft, [[0, 0]], [(20, 600), (least_n, 600)])) == expected
}

test "boats on three and four bearings soon get a verdict" {
  three = with_propeller(2700, [100, 1350, 2600], 35, 60)
  expect soon(roomy_goal(three, [[0, 0, 0], [0, 0, 200]], [(20, 600), (0, 400), (0, 600)]))
    == best_at(63)

  four = with_propeller(3500, [100, 1250, 2300, 3400], 35, 80)
  expect soon(roomy_goal(four, [[0, 0, 0, 0]], [(0, 400), (0, 600), (20, 400), (0, 600)]))
    == best_at(56)
}

// The flange is on a weightless overhang, half a meter from the only weight there.
fn overhang_goal(down_n: F64, limits: BodyLimits) -> Goal {
  var shaft = bar(12_000, [1000, 5000, 9000, 13_000], 200, [Load { at_mm: 0, down_n }])
    .with_body(0, 0, [500, 1500], 500)
  shaft.segments.insert(0, Segment { length_mm: 1000, diameter_mm: 200.0, density_kg_m3: 0.0 })
  var goal = roomy_goal(shaft, [[0, 0, 0, 0]], [(0, 40_000); 4])
  for edit bearing in goal.limits[1..] { bearing.max_shims_um = 3000 }
  Goal {
    ..goal,
    body_limits: [BodyLimits { ..limits, max_shims_um: 3000 }],
    shims: kit([50], 1000),
  }
}

test "a flange that no shim changes, and that's exactly on a half, soon gets a verdict" {
  expect soon(overhang_goal(1001.0, BodyLimits { max_moment_nm: 500 })) == hopeless
  expect soon(overhang_goal(1001.0, BodyLimits { max_moment_nm: 501 })).verdict == :best
  expect soon(overhang_goal(1000.5, BodyLimits { max_shear_n: 1000 })) == hopeless
}

// At the last bearing, the moment is -5.5 N m plus the last digits of some sums. With many good
// heights, that's exactly midway between -5.5 and the next float.
test "a flange that's on a half, and whose last digit ties, soon gets a verdict" {
  var shaft = bar(3850, [1000, 2450, 3850], 35, [Load { at_mm: 4350, down_n: 11.0 }])
    .with_body(2, 2, [3350, 4350], 3850)
  shaft.segments.push(Segment { length_mm: 1000, diameter_mm: 35.0, density_kg_m3: 0.0 })
  var goal = roomy_goal(shaft, [[0, 0, 0]], [(0, 1_000_000); 3])
  goal.body_limits[0].max_moment_nm = 5
  expect soon(goal) == best_at(61)
}

fn unloaded_flange_goal(most: Int) -> Goal {
  weights = [Load { at_mm: 0, down_n: 320_000.0 }, Load { at_mm: 14_000, down_n: 160_000.0 }]
  ship = bar(15_600, [1600, 7400, 13_200, 14_800], 800, weights)
    .with_body(2, 3, [12_400, 15_600], 11_600)
  Goal {
    ..roomy_goal(ship, [[0, 0, 0, 0]], [(0, 1_000_000); 4]),
    body_limits: [BodyLimits { max_shims_um: 5000, max_shear_n: most, max_moment_nm: most }],
  }
}

test "a search for an unloaded flange soon gets a verdict" {
  expect soon(unloaded_flange_goal(each(0, 1, 5, 8))) == hopeless
}

test "a flange that can only just be unloaded enough still gets its choice" {
  var search = Search(unloaded_flange_goal(9)), last: Choice? = none
  for _ in 0..100 {
    if search.verdict() is none { last = search.advance() else last }
  }

  expect search.verdict() == :best and last?.margin_n == 118_708
  expect last?.conditions.map(report => report.flanges[0])
    == [FlangeLoad { name: "2", shear_n: 9, moment_nm: 6 }]
}

// It has too many pads for a walk, and stalls if the ceiling's flanges get just their exact room.
test "a long, light shaft with an unloaded flange soon gets a verdict" {
  positions_mm = [
    100, 1300, 2850, 3900, 5050, 6700, 8450, 9550, 10_950, 12_450, 14_050, 15_650, 16_950, 18_750,
    19_100,
  ]
  weights = [Load { at_mm: 0, down_n: 35.0 }, Load { at_mm: 18_925, down_n: 54.0 }]
  shaft = bar(19_150, positions_mm, 30, weights).with_body(13, 14, [18_750, 19_150], 18_650)
  bent_um = [0, 0, -3, -6, -10, -18, -29, -37, -48, -62, -80, -99, -116, -142, -148]
  least_n = [16, 0, 0, 16, 0, 0, 4, 16, 0, 4, 4, 4, 0, 16, 0]
  most_n = [410, 328, 246, 246, 246, 246, 246, 164, 328, 164, 246, 246, 328, 164, 246]
  loads_n = List.filled_by(15, i => (least_n[i], most_n[i]))
  var goal = roomy_goal(shaft, [List.filled(15, 0), copy bent_um[..]], loads_n)
  for edit limits in goal.limits[..13] { limits.max_shims_um = 10_000 }
  goal.body_limits = [BodyLimits { max_shims_um: 10_000, max_shear_n: 0, max_moment_nm: 0 }]
  goal.shims = kit([51, 127, 254, 635], 1000)
  expect soon(goal) == best_at(29)
}

// A boat or a ship on two to four bearings, whose last ones may be on an engine and a gearbox. Its
// positions may be round numbers, which lets many heights give just the same loads.
fn small_craft(edit rng: Rng) -> Shaft {
  diameter_mm = [30, 40, 60, 100, 250, 400, 600, 800][rng.below(8)]
  grid_mm = [1, 10, 50, 100][rng.below(4)]
  span_mm = 250 * diameter_mm.isqrt()
  count = [2, 3, 4, 4][rng.below(4)]
  on_engine = rng.between(0, 2)
  var positions_mm: List<Int> = [(3 * diameter_mm).round_up(grid_mm)]
  for i in 1..count {
    usual_mm = if i > count - on_engine { 300 + 2 * diameter_mm } else { span_mm }
    positions_mm.push(
      (positions_mm[i - 1] + usual_mm * rng.between(70, 120) / 100).round_up(grid_mm)
    )
  }

  span_weight_n = F64(diameter_mm.pow(2) * span_mm / 16_500)
  weights = ([0] + positions_mm).map(at_mm => Load { at_mm, down_n: span_weight_n * rng.float() })
  var shaft = bar(positions_mm[count - 1] + 500, positions_mm, diameter_mm, weights)
  var bodies = List<(Int, Int)>()
  if on_engine > 0 { bodies.push((count - on_engine, count - 1)) }
  if count - on_engine > 1 and rng.chance(0.2) { bodies.push((1, 1)) }
  for (first, last) in bodies {
    aft_mm = max(positions_mm[first] - diameter_mm.round_up(grid_mm), 0)
    feet_mm = [aft_mm, positions_mm[last] + diameter_mm.round_up(grid_mm)]
    shaft = shaft.with_body(first, last, feet_mm, max(aft_mm - diameter_mm, 0))
  }

  shaft
}

fn small_craft_goal(edit rng: Rng, shaft: Shaft) -> Goal {
  hulls_um = List.filled_by(rng.between(1, 2), c => shaft.bearings.map(_ => c * rng.below(40)))
  most_n = shaft.weight_n().to_int() else panic("it's finite")
  var goal = roomy_goal(shaft, hulls_um, shaft.bearings.map(_ => (0, most_n)))
  goal.shims = kit(catalogs_um[rng.below(catalogs_um.size)], 1000)
  goal
}

// Returns the loads and flanges when each pad has a few of the two thinnest shims.
fn planted_reports(edit rng: Rng, goal: Goal) -> List<LoadReport> {
  heights_um = List.filled_by(goal.pad_count(), pad => {
    if goal.tallest_um(pad) == 0 { return 0 }
    goal.shims[..2].sum(shim => rng.below(3) * shim.thickness_um)
  })

  goal.loadings.map(loading => loading.report(heights_um))
}

test "a small craft soon gets a verdict, even if its limits ask for a little more than it has" {
  set_time_limit(120s)
  var rng = random.new(u64(each(0..300)))
  var goal = small_craft_goal(edit rng, small_craft(edit rng))
  progress = soon(goal)
  expect progress.verdict is some(:best | :impossible)

  // No heights have over 1% more margin, so the goal that's left is nearly hopeless, or quite.
  margin_n = progress.margin_n else return
  taken_n = margin_n + each(0, 1, margin_n / 100 + 1)
  for edit limits in goal.limits {
    limits.min_load_n += taken_n
    limits.max_load_n = max(limits.max_load_n - taken_n, limits.min_load_n)
  }

  verdict = soon(goal).verdict
  expect verdict is some(:best | :impossible)
  if taken_n == margin_n { expect verdict == :best }
}

test "a small craft soon gets a verdict, however tight the limits on its flanges are" {
  set_time_limit(120s)
  var rng = random.new(u64(each(0..500)))
  var goal = small_craft_goal(edit rng, small_craft(edit rng))
  goal.loadings.truncate(1)
  for edit limits in goal.body_limits {
    limits.max_shear_n = [0, 1, 5, 20][rng.below(4)]
    limits.max_moment_nm = [0, 1, 5, 20][rng.below(4)]
  }

  expect soon(goal).verdict is some(:best | :impossible)
}

test "a search soon finds planted loads that have no room, and gets a verdict on nearby ones" {
  set_time_limit(120s)
  var rng = random.new(u64(each(0..300)))
  var goal = small_craft_goal(edit rng, small_craft(edit rng))
  reports = planted_reports(edit rng, goal)
  shifted = rng.below(goal.limits.size)
  shift_n = each(0, 1, 7)
  for i, edit limits in goal.limits {
    loads_n =
      reports.map(report => report.bearings[i].load_n + if i == shifted { shift_n } else { 0 })
    limits.min_load_n = LoadLimit.of(loads_n.sorted()[0]) else return
    limits.max_load_n = loads_n.sorted()[loads_n.size - 1]
  }

  progress = soon(goal)
  if shift_n == 0 { expect progress == best_at(0) }
  expect progress.verdict is some(:best | :impossible)
}

test "a search soon gets a verdict when a load is only a hair from being rounded the other way" {
  set_time_limit(120s)
  var rng = random.new(u64(each(0..100))), shaft = small_craft(edit rng)
  loads_n = on_level_hull(shaft)[0].unshimmed_loads_n
  if loads_n.any(load_n => load_n < 0.0) { return }

  // A weight that's right on a bearing only adds to that one's load. Each is brought to near a
  // half.
  hair_n = each(-1e-4, 1e-4)
  for i, bearing in copy shaft.bearings {
    down_n = loads_n[i].ceil() + 0.5 + hair_n - loads_n[i]
    shaft.weights.push(Load { at_mm: bearing.at_mm, down_n })
  }

  // Shims only move load from one bearing to another, so they can't round them all up.
  least_n = loads_n.map(load_n => load_n.ceil().to_int_clamped() + 1)
  level = [shaft.bearings.map(_ => 0)]
  goal = roomy_goal(shaft, level, least_n.map(load_n => (load_n, 1_000_000_000)))
  expect soon(goal) == if hair_n > 0.0 { best_at(0) } else { hopeless }
}

// No shim changes what's forward of the last bearing, but the sums that give its flange don't quite
// cancel. So with a value that's exactly on a half, they decide which way it's rounded.
test "a search soon gets a true verdict on a flange that only the last digit of a sum changes" {
  set_time_limit(120s)
  var rng = random.new(u64(each(0..100))), shaft = small_craft(edit rng)
  (last, end_mm) = (shaft.bearings.size - 1, shaft.length_mm())
  shaft.segments.push(Segment { length_mm: 500, diameter_mm: 100.0, density_kg_m3: 0.0 })
  shaft.weights.push(Load { at_mm: end_mm + 500, down_n: 20.5 })
  shaft.bodies.clear()
  shaft = shaft.with_body(last, last, [shaft.bearings[last].at_mm - 100, end_mm], end_mm)
  var goal = small_craft_goal(edit rng, shaft)
  goal.body_limits[0].max_shear_n = 20

  verdict = soon(goal).verdict
  expect verdict is some(:best | :impossible)
  for _ in 0..50 {
    reports = planted_reports(edit rng, goal)
    if reports.all(report => report.flanges[0].shear_n == 20)
        and reports.all(report => report.bearings.all(bearing => not bearing.pulls_down)) {
      expect verdict == :best
    }
  }
}
