// Checks that searches get somewhere, which no proof says. Work is counted in batches, each of
// which takes a few milliseconds.
import ./choice { Goal, Limits }
import ./loading { Condition }
import ./search { Search, Verdict }
import ./shaft { Bearing, Load, Segment, Shaft }
import ./stiffness { Stiffness }
import ./stock { Shim }

const inch_sizes_um: List<Int> = [25, 51, 76, 127, 254, 381, 508, 762]

fn kit(sizes_um: [Int], count: Int) -> List<Shim> {
  sizes_um.map(thickness_um => Shim { thickness_um, count })
}

// A plain shaft with a propeller at its aft end, in a condition for each of `hulls_um`.
fn goal_of(
  diameter_mm: Int,
  positions_mm: [Int],
  propeller_n: Int,
  hulls_um: [List<Int>],
  limits: List<Limits>,
  shims: List<Shim>,
) -> Goal {
  length_mm = positions_mm[positions_mm.size - 1] + diameter_mm
  shaft = Shaft {
    segments: [Segment { length_mm, diameter_mm: F64(diameter_mm) }],
    bearings: positions_mm.map(at_mm => Bearing { name: "at {at_mm}", at_mm }),
    weights: [Load { at_mm: 0, down_n: F64(propeller_n) }],
  }

  conditions = List.filled_by(hulls_um.size, c => Condition {
    name: "{c}",
    hull_um: hulls_um[c].map(um => um),
  })

  Goal { loadings: loading.in_conditions(Frozen.of(Stiffness(shaft)), conditions), limits, shims }
}

data Progress { margin_n: Int?, verdict: Verdict? }

fn after_batches(goal: Goal, batches: Int) -> Progress {
  var search = Search(goal)
  for _ in 0..batches {
    if search.verdict() is none { _ = search.advance() }
  }

  Progress { margin_n: search.best_n, verdict: search.verdict() }
}

test "a search on a boat's light shaft soon ends" {
  limits = List.filled(3, Limits { max_load_n: 600, max_shims_um: 10_000 })
  goal = goal_of(
    40,
    [120, 1500, 3000],
    160,
    [[0, 0, 0], [0, 100, 400]],
    limits,
    kit(inch_sizes_um, 1000),
  )
  expect after_batches(goal, 100).verdict == :best
}
