import ./samples { bar }

test "each body's bearings rise along the line through its own feet, with no rounding" {
  var shaft = bar(9000, [0, 1000, 2000, 3000, 5000, 9000])
  shaft.bodies = [
    Body { name: "engine", bearings: ["at 9000", "at 2000"], feet_mm: [3000, 7000], flange_mm: 0 },
    Body { name: "gear", bearings: ["at 1000", "at 3000"], feet_mm: [0, 3000], flange_mm: 0 },
  ]

  heights_um = join([7, 0, 0, 0, 9, 0], [[0, 10], [100, 0]])
  expect heights_um == [7, 0, 0, 0, 9, 0, 0, 10, 100, 0] and count(shaft) == 10
  expect feet(heights_um, 6) == [[0, 10], [100, 0]]
  expect rises_um(shaft, heights_um) == [7.0, 200.0 / 3.0, -2.5, 0.0, 9.0, 15.0]
}
