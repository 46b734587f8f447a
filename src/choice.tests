import ./refusal { Refusal }
import ./samples { bar, on_hulls, on_level_hull }

// The shaft in README.md, with two spans of 4 m. On the first hull, its loads are 3,628 N at each
// end and 12,092 N in the middle. Raising the middle by 1 mm moves 758 N from each end to it.
fn plain_goal() -> Goal {
  Goal {
    loadings: on_hulls(bar(8000, [0, 4000, 8000]), [[0, 0, 0], [0, 2000, 0]]),
    limits: List.filled(3, Limits { max_load_n: 20_000, max_shims_um: 1000 }),
    shims: [Shim { thickness_um: 250, count: 2 }, Shim { thickness_um: 500, count: 3 }],
  }
}

const middle_raised: List<Stack> = [[0, 0], [2, 1], [0, 0]]

test "a choice has its heights, its loads in each condition, and its margin" {
  choice = plain_goal().judge(middle_raised) else panic("refused")
  expect choice.shims_um == [0, 1000, 0]
  expect choice.conditions.map(report => report.bearings[1].load_n) == [13_609, 16_643]
  expect choice.margin_n == 1353
}

test "a load may reach a limit, but not pass it in any condition" {
  var low = plain_goal(), high = plain_goal()
  low.limits[1].min_load_n = 13_609
  high.limits[1].max_load_n = 16_643
  expect low.judge(middle_raised)?.margin_n == 0 and high.judge(middle_raised)?.margin_n == 0

  low.limits[1].min_load_n += 1
  high.limits[1].max_load_n -= 1
  expect low.judge(middle_raised) is none and high.judge(middle_raised) is none
}

test "stacks that are too tall, or that together overdraw the stock, are refused" {
  expect plain_goal().judge([[1, 2], [0, 0], [0, 0]]) is none
  expect plain_goal().judge([[1, 0], [1, 0], [0, 0]]) is not none
  expect plain_goal().judge([[1, 0], [1, 0], [1, 0]]) is none
}

test "every one of the stacks under a bearing is picked, and comes out of the stock" {
  var goal = plain_goal()
  goal.limits[0].abreast = 2
  expect goal.judge([[1, 1], [0, 1], [0, 0]])?.pick_list == [2, 3]
  expect goal.judge([[1, 1], [0, 1], [0, 1]]) is none
  expect goal.judge([[2, 0], [0, 0], [0, 0]]) is none
}

test "limits have to suit the shaft, and be in order" {
  plain_goal().validate()

  var short = plain_goal(), crossed = plain_goal()
  short.limits.truncate(2)
  crossed.limits[2].min_load_n = 20_001
  expect short.validate() fails Refusal { code: :invalid, .. }
  expect crossed.validate() fails Refusal { code: :invalid, .. }
}

// The forward bearing is on a body, whose feet are 1.5 m apart.
fn with_gear(limits: BodyLimits) -> Goal {
  var shaft = bar(8000, [0, 4000, 8000])
  shaft.bodies = [Body { name: "gear", bearings: ["at 8000"], feet_mm: [7000, 8500], flange_mm: 0 }]
  Goal {
    loadings: on_level_hull(shaft),
    limits: List.filled(3, Limits { max_load_n: 20_000 }),
    body_limits: [limits],
    shims: [Shim { thickness_um: 1, count: 300 }],
  }
}

fn takes_feet(limits: BodyLimits, aft_um: Int, forward_um: Int) -> Bool {
  with_gear(limits).judge([[0], [0], [0], [aft_um], [forward_um]]) is not none
}

test "a tilt is compared exactly, either way" {
  // This allows the stacks to differ by 100.5 µm.
  limits = BodyLimits { max_shims_um: 1000, max_tilt_um_per_m: 67 }
  expect takes_feet(limits, 5, 105) and takes_feet(limits, 105, 5)
  expect not takes_feet(limits, 5, 106) and not takes_feet(limits, 106, 5)
}

test "feet can't be too tall, or together overdraw the stock" {
  limits = BodyLimits { max_shims_um: 200 }
  expect takes_feet(limits, 200, 100) and takes_feet(limits, 100, 200)
  expect not takes_feet(limits, 201, 0) and not takes_feet(limits, 0, 201)
  expect not takes_feet(limits, 150, 151)
}

test "each foot has all of a body's stacks" {
  limits = BodyLimits { max_shims_um: 200, abreast: 3 }
  expect takes_feet(limits, 100, 0) and takes_feet(limits, 40, 60)
  expect not takes_feet(limits, 101, 0) and not takes_feet(limits, 40, 61)
}
