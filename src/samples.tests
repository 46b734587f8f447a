// Shafts and comparisons that several modules' tests use.
import math { pi }
import ./shaft { Bearing, Segment, Shaft }

// What a handbook gives for a steel bar that's 200 mm thick.
pub const bar_rigidity_nmm2 = 206_000.0 * pi * 1.6e9 / 64.0
pub const bar_weight_n_per_mm = 7850e-9 * 9.80665 * pi * 10_000.0

// A plain bar of that kind, on rigid bearings.
pub fn bar(length_mm: Int, bearings_at_mm: [Int]) -> Shaft {
  Shaft {
    segments: [Segment { length_mm, diameter_mm: 200.0 }],
    bearings: bearings_at_mm.map(at_mm => Bearing { name: "at {at_mm}", at_mm }),
  }
}

pub fn are_close(actual: [F64], expected: [F64], tolerance: F64) -> Bool {
  if actual.size != expected.size { return false }
  for i, value in actual {
    if not ((value - expected[i]).abs() <= tolerance) { return false }
  }

  true
}
