import ./refusal { Refusal }
import ./samples { are_close, bar, bar_rigidity_nmm2, bar_weight_n_per_mm, loadings_of }
import ./shaft { Segment, Shaft }

fn loaded(shaft: Shaft, hull_um: List<Height>, loads: List<Load> = []) -> Loading {
  loadings_of(shaft, [Condition { name: "test", hull_um, loads }])[0]
}

fn weightless(take shaft: Shaft) -> Shaft {
  for edit segment in shaft.segments { segment.density_kg_m3 = 0.0 }
  shaft
}

test "equal spans share their own weight as the handbook says" {
  span_n = bar_weight_n_per_mm * 4000.0
  two = loaded(bar(8000, [0, 4000, 8000]), [0, 0, 0]).loads_n([0, 0, 0])
  expect are_close(two, [0.375, 1.25, 0.375].map(part => part * span_n), 1e-6)

  three = loaded(bar(12_000, [0, 4000, 8000, 12_000]), [0, 0, 0, 0]).loads_n([0, 0, 0, 0])
  expect are_close(three, [0.4, 1.1, 1.1, 0.4].map(part => part * span_n), 1e-6)
}

test "a weight in one span makes the far bearing pull down" {
  var shaft = weightless(bar(8000, [0, 4000, 8000]))
  shaft.weights.push(Load { at_mm: 2000, down_n: 3200.0 })
  bearings = loaded(shaft, [0, 0, 0]).report([0, 0, 0]).bearings
  expect bearings.map(bearing => bearing.load_n) == [1300, 2200, -300]
  expect bearings.map(bearing => bearing.pulls_down) == [false, false, true]
}

test "a positive moment on the overhang takes load off the forward bearing" {
  thrust = Load { at_mm: 0, moment_nm: 8000.0 }
  loading = loaded(weightless(bar(5000, [1000, 5000])), [0, 0], [thrust])
  expect are_close(loading.loads_n([0, 0]), [2000.0, -2000.0], 1e-9)
}

test "a bearing's own height, the hull and shims all raise it alike" {
  var shaft = weightless(bar(8000, [0, 4000, 8000]))
  shaft.bearings[1].height_um = 100
  gained_n = 48.0 * bar_rigidity_nmm2 / 512e9 * 0.7
  loads_n = loaded(shaft, [0, 200, 0]).loads_n([0, 400, 0])
  expect are_close(loads_n, [-gained_n / 2.0, gained_n, -gained_n / 2.0], 1e-6)
}

test "conditions that don't suit the shaft are refused" {
  shaft = bar(8000, [0, 8000])
  expect loaded(shaft, [0]) fails Refusal { code: :invalid, .. }
  expect loaded(shaft, [0, 0], [Load { at_mm: 8001 }]) fails Refusal { code: :invalid, .. }

  cold = Condition { name: "cold", hull_um: [0, 0] }
  expect loadings_of(shaft, [cold, cold]) fails Refusal { code: :invalid, .. }
}

test "a simple span and an overhang sag as the handbook says" {
  middle_um = 5.0 * bar_weight_n_per_mm * 4096e12 / (384.0 * bar_rigidity_nmm2) * 1000.0
  span = loaded(bar(8000, [0, 8000]), [0, 0]).sag([0, 100], [4000, 0, 8000, 4000])
  expected_um = [middle_um - 50.0, 0.0, -100.0, middle_um - 50.0]
  expect are_close(span.map(point => point.sag_um), expected_um, 0.05)

  // The tip of an overhang a, beside a span l, drops by P a² (l + a) / 3 EI.
  propeller = Load { at_mm: 0, down_n: 10_000.0 }
  tip = loaded(weightless(bar(5000, [1000, 5000])), [0, 0], [propeller]).sag([0, 0], [0])[0]
  expect (tip.sag_um - 1e4 * 1e6 * 5000.0 / (3.0 * bar_rigidity_nmm2) * 1000.0).abs() <= 0.05
}

// The three aft bearings carry up to 4e11 N, which nearly cancel. Their rounding once bent the
// wire, and put the forward end 1.8 mm out. The expected sag is from test/exact.py, as is the
// tolerance for an absurd shaft, which is 0.1 µm and a millionth of the sag.
test "huge loads on close bearings don't spoil the sag of a slender part" {
  var shaft = bar(78_304, [54, 412, 532, 77_963])
  shaft.segments = [(54_627, 4249.0), (775, 2.0), (16_227, 25.0), (5719, 85.0), (956, 563.0)].map(
    ((length_mm, diameter_mm)) => Segment { length_mm, diameter_mm }
  )
  shaft.weights = [
    Load { at_mm: 0, down_n: 23_078.0, moment_nm: -6144.0 },
    Load { at_mm: 24_424, down_n: 18.0, moment_nm: -2050.0 },
    Load { at_mm: 78_304, down_n: 35_316.0, moment_nm: -4159.0 },
  ]

  sag = loaded(shaft, [2131, 2104, 1894, -1403]).sag([0, 0, 0, 0], [0, 78_304])
  expect are_close(sag.map(point => point.sag_um), [-2101.406, -277_032.796], 0.1 + 0.277)
}
