// A shaft in one operating condition.
import json { Json }
import ./flange { Forces }
import ./pads
import ./refusal { invalid }
import ./report { LoadReport }
import ./shaft { Bearing, Height, Load }
import ./stiffness { Stiffness }
import ./vectors { dot }

pub data Condition is Json {
  name: Text where 1 <= it.size <= 100,
  hull_um: List<Height>,  // how far the hull's bending and warmth raise each bearing
  loads: List<Load> where it.size <= 100 = [],  // these add to the shaft's own weights
}

pub type Conditions = List<Condition> where 1 <= it.size <= 32

pub data SagPoint is Json { at_mm: Int, sag_um: F64 }

pub type Loading {
  pub readonly stiffness: Frozen<Stiffness>,
  pub readonly condition: Condition,
  pub readonly unshimmed_loads_n: List<F64>,
  pub readonly unshimmed_flanges: List<Forces>,
  weight_n: F64,
}

// No condition is left out, and nothing is left out of one.
pub spec fn are_loadings_of(
  loadings: [Loading],
  stiffness: Frozen<Stiffness>,
  conditions: [Condition],
) -> Bool {
  loadings.size == conditions.size and every c, loading in loadings {
    identical(loading.stiffness, stiffness) and identical(loading.condition, conditions[c])
  }
}

// Returns the shaft in each of `conditions`, or refuses those if they don't suit it.
pub fn in_conditions(stiffness: Frozen<Stiffness>, conditions: [Condition]) -> List<Loading> {
  claim if succeeds { are_loadings_of(result, stiffness, conditions) }

  for i, condition in conditions {
    stiffness.shaft.validate_count(condition.hull_um.size, "conditions[{i}].hull_um")
    for j, load in condition.loads {
      stiffness.shaft.validate_position(load.at_mm, "conditions[{i}].loads[{j}]")
    }

    if conditions[..i].any(earlier => earlier.name == condition.name) {
      fail invalid("conditions[{i}] has the name of an earlier one")
    }
  }

  conditions.map(condition => Loading(stiffness, condition))
}

fn Loading.new(stiffness: Frozen<Stiffness>, condition: Condition) -> Loading {
  shaft = stiffness.shaft
  point_loads = shaft.weights + condition.loads
  loads_n = stiffness.bearing_loads(point_loads, seat_heights_um(shaft.bearings, condition))
  flanges = shaft.bodies.map(body => flange.forces(shaft, body.flange_mm, point_loads, loads_n))
  Loading {
    stiffness,
    condition,
    unshimmed_loads_n: loads_n,
    unshimmed_flanges: flanges,
    // This comes from the description and not from the beam, so the balance tests the beam.
    weight_n: shaft.weight_n() + condition.loads.sum(load => load.down_n),
  }
}

fn seat_heights_um(bearings: [Bearing], condition: Condition) -> List<F64> {
  List.filled_by(bearings.size, i => F64(bearings[i].height_um + condition.hull_um[i]))
}

// Reports the loads and flanges when `heights_um` is the thickness of the shims on each pad.
pub fn Loading.report(self, heights_um: [Int]) -> LoadReport {
  LoadReport(
    @condition.name,
    @weight_n,
    @stiffness.shaft.bearings,
    @loads_n(heights_um),
    @stiffness.shaft.bodies,
    @flanges(heights_um),
  )
}

fn Loading.loads_n(self, heights_um: [Int]) -> List<F64> {
  raised_um = heights_um.map(um => F64(um))
  List.filled_by(@unshimmed_loads_n.size, i => {
    @unshimmed_loads_n[i] + dot(@stiffness.gains[i], raised_um)
  })
}

fn Loading.flanges(self, heights_um: [Int]) -> List<Forces> {
  raised_um = heights_um.map(um => F64(um))
  List.filled_by(@unshimmed_flanges.size, body => {
    @unshimmed_flanges[body].after_shims(@stiffness.flange_gains[body], raised_um)
  })
}

// Returns how far below the reference line the shaft is at each position, to a tenth of a µm.
pub fn Loading.sag(self, heights_um: [Int], positions_mm: [Int]) -> List<SagPoint> {
  shaft = @stiffness.shaft
  seats_um = seat_heights_um(shaft.bearings, @condition)
  rises_um = pads.rises_um(shaft, heights_um)
  shaft_um = @stiffness.shaft_heights_um(
    shaft.weights + @condition.loads,
    List.filled_by(seats_um.size, i => seats_um[i] + rises_um[i]),
    positions_mm,
  )

  // Subtracting from 0, unlike negating, never gives a -0.
  List.filled_by(positions_mm.size, i => SagPoint {
    at_mm: positions_mm[i],
    sag_um: 0.0 - (shaft_um[i] * 10.0).round() / 10.0,
  })
}
