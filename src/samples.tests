// Shafts, goals and comparisons that several modules' tests use.
import math { pi }
import ./choice { Goal, Limits }
import ./loading { Condition, Loading }
import ./shaft { Bearing, Load, Segment, Shaft }
import ./stiffness { Stiffness }
import ./stock { Shim }

// What a handbook gives for a steel bar that's 200 mm thick.
pub const bar_rigidity_nmm2 = 206_000.0 * pi * 1.6e9 / 64.0
pub const bar_weight_n_per_mm = 7850e-9 * 9.80665 * pi * 10_000.0

// A plain steel bar, on rigid bearings.
pub fn bar(
  length_mm: Int,
  bearings_at_mm: [Int],
  diameter_mm: Int = 200,
  weights: List<Load> = [],
) -> Shaft {
  Shaft {
    segments: [Segment { length_mm, diameter_mm: F64(diameter_mm) }],
    bearings: bearings_at_mm.map(at_mm => Bearing { name: "at {at_mm}", at_mm }),
    weights,
  }
}

pub fn loadings_of(shaft: Shaft, conditions: [Condition]) -> List<Loading> {
  loading.in_conditions(Frozen.of(Stiffness(shaft)), conditions)
}

// Returns the shaft in a condition for each of `hulls_um`, with no further loads.
pub fn on_hulls(shaft: Shaft, hulls_um: [List<Int>]) -> List<Loading> {
  conditions = List.filled_by(hulls_um.size, c => Condition {
    name: "{c}",
    hull_um: hulls_um[c].map(um => um),
  })

  loadings_of(shaft, conditions)
}

pub fn on_level_hull(shaft: Shaft) -> List<Loading> {
  on_hulls(shaft, [shaft.bearings.map(_ => 0)])
}

// A stock with the same count of each size.
pub fn kit(sizes_um: [Int], count: Int) -> List<Shim> {
  sizes_um.map(thickness_um => Shim { thickness_um, count })
}

// Two spans of 2 m, with these limits on the middle bearing. That carries 6,046 N, and gains 12.1 N
// for each µm that it's raised.
pub fn short_spans_goal(min_load_n: Int, max_load_n: Int, shims: List<Shim>) -> Goal {
  end = Limits { max_load_n: 10_000 }
  Goal {
    loadings: on_level_hull(bar(4000, [0, 2000, 4000])),
    limits: [end, Limits { min_load_n, max_load_n, max_shims_um: 1000 }, end],
    shims,
  }
}

pub fn are_close(actual: [F64], expected: [F64], tolerance: F64) -> Bool {
  if actual.size != expected.size { return false }
  for i, value in actual {
    if not ((value - expected[i]).abs() <= tolerance) { return false }
  }

  true
}
