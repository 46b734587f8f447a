import ./refusal { Refusal }
import ./samples { are_close, bar, bar_rigidity_nmm2, bar_weight_n_per_mm }
import ./shaft { Shaft }

fn loaded(shaft: Shaft, hull_um: List<Height>, loads: List<Load> = []) -> Loading {
  in_conditions(Frozen.of(Stiffness(shaft)), [Condition { name: "test", hull_um, loads }])[0]
}

fn weightless(take shaft: Shaft) -> Shaft {
  for edit segment in shaft.segments { segment.density_kg_m3 = 0.0 }
  shaft
}

test "equal spans share their own weight as the handbook says" {
  span_n = bar_weight_n_per_mm * 4000.0
  two = loaded(bar(8000, [0, 4000, 8000]), [0, 0, 0]).loads_n([0, 0, 0])
  expect are_close(two, [0.375, 1.25, 0.375].map(part => part * span_n), 1e-6)

  three = loaded(bar(12_000, [0, 4000, 8000, 12_000]), [0, 0, 0, 0]).loads_n([0, 0, 0, 0])
  expect are_close(three, [0.4, 1.1, 1.1, 0.4].map(part => part * span_n), 1e-6)
}

test "a weight in one span makes the far bearing pull down" {
  var shaft = weightless(bar(8000, [0, 4000, 8000]))
  shaft.weights.push(Load { at_mm: 2000, down_n: 3200.0 })
  bearings = loaded(shaft, [0, 0, 0]).report([0, 0, 0]).bearings
  expect bearings.map(bearing => bearing.load_n) == [1300, 2200, -300]
  expect bearings.map(bearing => bearing.pulls_down) == [false, false, true]
}

test "a positive moment on the overhang takes load off the forward bearing" {
  thrust = Load { at_mm: 0, moment_nm: 8000.0 }
  loading = loaded(weightless(bar(5000, [1000, 5000])), [0, 0], [thrust])
  expect are_close(loading.loads_n([0, 0]), [2000.0, -2000.0], 1e-9)
}

test "a bearing's own height, the hull and shims all raise it alike" {
  var shaft = weightless(bar(8000, [0, 4000, 8000]))
  shaft.bearings[1].height_um = 100
  gained_n = 48.0 * bar_rigidity_nmm2 / 512e9 * 0.7
  loads_n = loaded(shaft, [0, 200, 0]).loads_n([0, 400, 0])
  expect are_close(loads_n, [-gained_n / 2.0, gained_n, -gained_n / 2.0], 1e-6)
}

test "conditions that don't suit the shaft are refused" {
  shaft = bar(8000, [0, 8000])
  expect loaded(shaft, [0]) fails Refusal { code: :invalid, .. }
  expect loaded(shaft, [0, 0], [Load { at_mm: 8001 }]) fails Refusal { code: :invalid, .. }

  cold = Condition { name: "cold", hull_um: [0, 0] }
  expect in_conditions(Frozen.of(Stiffness(shaft)), [cold, cold]) fails Refusal {
    code: :invalid,
    ..,
  }
}

test "a simple span and an overhang sag as the handbook says" {
  middle_um = 5.0 * bar_weight_n_per_mm * 4096e12 / (384.0 * bar_rigidity_nmm2) * 1000.0
  span = loaded(bar(8000, [0, 8000]), [0, 0]).sag([0, 100], [4000, 0, 8000, 4000])
  expected_um = [middle_um - 50.0, 0.0, -100.0, middle_um - 50.0]
  expect are_close(span.map(point => point.sag_um), expected_um, 0.05)

  // The tip of an overhang a, beside a span l, drops by P a² (l + a) / 3 EI.
  propeller = Load { at_mm: 0, down_n: 10_000.0 }
  tip = loaded(weightless(bar(5000, [1000, 5000])), [0, 0], [propeller]).sag([0, 0], [0])[0]
  expect (tip.sag_um - 1e4 * 1e6 * 5000.0 / (3.0 * bar_rigidity_nmm2) * 1000.0).abs() <= 0.05
}
