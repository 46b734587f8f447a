import ./samples { are_close, bar, bar_rigidity_nmm2 }

// The middle of a simple span of 8 m resists with 48 EI / L³.
const middle_n_per_um = 48.0 * bar_rigidity_nmm2 / 512e9 / 1000.0

test "raising the middle of three bearings takes load from both ends" {
  k = middle_n_per_um
  influence = Stiffness(bar(8000, [0, 4000, 8000])).influence
  expect are_close(influence[1], [-k / 2.0, k, -k / 2.0], 1e-9)
  expect are_close(influence[0], [k / 4.0, -k / 2.0, k / 4.0], 1e-9)
}

test "an elastic bearing is a spring in series with the shaft" {
  var shaft = bar(8000, [0, 4000, 8000])
  shaft.bearings[1].stiffness_n_per_um = middle_n_per_um
  expect (Stiffness(shaft).influence[1][1] - middle_n_per_um / 2.0).abs() < 1e-9
}

test "with two bearings, heights make no difference" {
  expect Stiffness(bar(8000, [1000, 7000])).influence == [[0.0, 0.0], [0.0, 0.0]]
}

test "influence is symmetric, and lifting or tilting the whole shaft moves no load" {
  var shaft = bar(9000, [700, 2000, 5500, 6000, 8800])
  shaft.segments.push(shaft.segments[0])
  shaft.segments[0].length_mm = 3000
  shaft.segments[0].diameter_mm = 350.0
  shaft.bearings[3].stiffness_n_per_um = 500.0
  influence = Stiffness(shaft).influence
  for i, row in influence {
    expect are_close(row, influence.map(other => other[i]), 1e-9)
    expect row.sum().abs() < 1e-9
    expect dot(row, shaft.bearings.map(bearing => F64(bearing.at_mm))).abs() < 1e-6
  }
}

test "a shaft that rounding would spoil is refused" {
  var shaft = bar(3000, [0, 1000, 2000, 3000])
  for edit bearing in shaft.bearings[1..] { bearing.stiffness_n_per_um = 1e9 }
  shaft.bearings[2].stiffness_n_per_um = 0.001
  shaft.segments[0].diameter_mm = 10_000.0
  expect Stiffness(shaft) fails Refusal { code: :imprecise, .. }
}
