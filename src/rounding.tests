import ./flange { Forces }
import ./report { LoadReport }
import ./samples { bar }
import ./shaft { Body }

// Returns what a client is told of a shear, which is rounded as a load or a moment is.
fn reported(shear_n: F64) -> Int {
  gear = Body { name: "gear", bearings: ["at 0"], feet_mm: [0, 10], flange_mm: 5 }
  bearings = bar(10, [0, 10]).bearings
  LoadReport("cold", 0.0, bearings, [0.0, 0.0], [gear], [Forces { shear_n }]).flanges[0].shear_n
}

test "a value has exact room over a limit just when it's reported as at least that" (least: i32) {
  half = F64(each(Int(least), 0, 1)) - 0.5
  limit = (half + 0.5).to_int() else panic("it's whole")
  gap = (half - half.nextafter(0.0)).abs()
  value = half + each(0.0, gap, -gap, 1e-4, -1e-4, 7.25, -7.25)
  for added in [0.0, 0.4 * gap, 0.5 * gap, 0.6 * gap, 3.0 * gap, 2e-4, 9.0] {
    for change in [added, -added] {
      expect (Room.exact.over(value, limit, [added]) + change >= 0.0)
        == (reported(value + change) >= limit)
    }
  }
}

test "the generous room lets in a value that's only a hair too low, and the exact room doesn't" {
  expect Room.generous.over(9.4995, 10, []) > 0.0 and Room.exact.over(9.4995, 10, []) < 0.0
  expect Room.generous.over(9.498, 10, []) < 0.0
}

test "a grain divides every gain, and is no finer than it has to be" {
  expect grain_of([], 0.25) == 0.25 and grain_of([0.0, 3.0], 0.25) == 0.25
  expect grain_of([-0.375, 0.0625], 0.25) == 0.0625
}
