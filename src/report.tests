import ./samples { bar }

fn report(weight_n: F64, loads_n: [F64]) -> LoadReport {
  LoadReport("cold", weight_n, bar(10, [0, 5, 10]).bearings, loads_n, [], [])
}

test "loads are rounded, and only a negative one is flagged" {
  bearings = report(99.5, [-0.6, -0.4, 100.5]).bearings
  expect bearings.map(bearing => bearing.load_n) == [-1, 0, 101]
  expect bearings.map(bearing => bearing.pulls_down) == [true, false, false]
}

test "a pull of just half a newton is flagged" {
  expect report(0.0, [-0.5, -0.499_999, 1.0]).bearings.map(bearing => bearing.pulls_down)
    == [true, false, false]
}

test "loads that don't balance are refused" {
  expect report(100.0, [30.0, 30.0, each(37.0, 43.0)]).tolerance_n == 3
  expect report(100.0, [30.0, 30.0, each(36.0, 44.0)]) fails Refusal { code: :imprecise, .. }
}

test "a load that's too large to be exact is refused" {
  huge = each(2e12, F64.infinity(), F64.infinity() * 0.0)
  expect report(0.0, [huge, -huge, 0.0]) fails Refusal { code: :imprecise, .. }
}

fn flanges(forces: Forces) -> List<FlangeLoad> {
  gear = Body { name: "gear", bearings: ["at 0"], feet_mm: [0, 10], flange_mm: 5 }
  LoadReport("cold", 0.0, bar(10, [0, 10]).bearings, [0.0, 0.0], [gear], [forces]).flanges
}

test "a flange's numbers are rounded, or refused if they're too large to be exact" {
  expect flanges(Forces { shear_n: -2.5, moment_nm: 7.4 })
    == [FlangeLoad { name: "gear", shear_n: -3, moment_nm: 7 }]
  expect flanges(each(Forces { shear_n: 2e12 }, Forces { moment_nm: -2e12 })) fails Refusal {
    code: :imprecise,
    ..,
  }
}
