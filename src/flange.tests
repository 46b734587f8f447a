import ./samples { are_close, bar, bar_weight_n_per_mm }

fn Forces.is_near(self, shear_n: F64, moment_nm: F64) -> Bool {
  are_close([@shear_n, @moment_nm], [shear_n, moment_nm], 1e-6)
}

test "a simple span has the handbook's shear and moment" {
  shaft = bar(8000, [0, 8000])
  span_n = bar_weight_n_per_mm * 8000.0
  loads_n = [span_n / 2.0, span_n / 2.0]
  expect forces(shaft, 0, [], loads_n).is_near(0.0, 0.0)
  expect forces(shaft, 2000, [], loads_n).is_near(span_n / 4.0, 3.0 * span_n * 8.0 / 32.0)
  expect forces(shaft, 4000, [], loads_n).is_near(0.0, span_n * 8.0 / 8.0)
  expect forces(shaft, 8000, [], loads_n).is_near(-span_n / 2.0, 0.0)
}

test "a bearing, a weight or a moment at the flange counts as forward of it" {
  var shaft = bar(8000, [1000, 8000])
  shaft.segments[0].density_kg_m3 = 0.0
  point_loads = [Load { at_mm: 1000, down_n: 2000.0, moment_nm: 70.0 }]
  expect forces(shaft, 1000, point_loads, [5000.0, 0.0]).is_near(0.0, 0.0)
  expect forces(shaft, 1001, point_loads, [5000.0, 0.0]).is_near(3000.0, 3.0 - 70.0)
}
