// The parameters and the result of each call.
import format
import json { Json }
import ./choice { BodyLimits, Goal, Limits }
import ./loading { Conditions, SagPoint }
import ./pads
import ./report { LoadReport }
import ./shaft { Height, Position, Shaft }
import ./shafts
import ./stock { Shim }

pub data DefineResult is Json {
  shaft: Text,
  is_new: Bool,
  length_mm: Int,
  weight_n: F64,
  influence_n_per_um: List<List<F64>>,
}

pub fn define(take shaft: Shaft) -> DefineResult {
  defined = shafts.define(shaft)
  DefineResult {
    shaft: defined.id,
    is_new: defined.is_new,
    length_mm: defined.stiffness.shaft.length_mm(),
    weight_n: defined.stiffness.shaft.weight_n().round(),
    influence_n_per_um: defined.stiffness.influence,
  }
}

type Positions = List<Position> where it.size <= 1000

pub data SolveParams is Json {
  shaft: Text,
  conditions: Conditions,
  shims_um: List<Height>? = none,
  feet_um: List<[Height; 2]>? = none,
  sag_at_mm: Positions? = none,
}

fn SolveParams.bearing_heights_um(self, shaft: Shaft) -> List<Int> {
  claim match @shims_um {
    some(given) => result.size == given.size and every i, um in given { result[i] == um }
    none => result.size == shaft.bearings.size and every um in result { um == 0 }
  }

  @shims_um?.map(um => Int(um)) else List.filled(shaft.bearings.size, 0)
}

fn SolveParams.foot_heights_um(self, shaft: Shaft) -> List<[Int; 2]> {
  claim match @feet_um {
    some(given) => result.size == given.size
      and every b, pair in given { result[b][0] == pair[0] and result[b][1] == pair[1] }
    none => result.size == shaft.bodies.size and every pair in result { pair == [0, 0] }
  }

  @feet_um?.map(pair => [Int(pair[0]), Int(pair[1])]) else List.filled(shaft.bodies.size, [0, 0])
}

pub data Solution { loads: format.Flat<LoadReport>, sag: List<SagPoint> }
pub data SolveResult is Json { conditions: List<Solution> }

pub fn solve(params: SolveParams) -> SolveResult {
  // It solves the shaft that was named, in all of each condition that was given.
  claim before loading.in_conditions(solved, conditions) {
    identical(conditions, params.conditions)
      and any shafts.find(id) returned found { id == params.shaft and identical(found, solved) }
  }

  // Each condition gets its own loads, at the heights that were given, or else with no shims.
  claim if succeeds {
    any loading.in_conditions(solved, _) returned loadings {
      result.conditions.size == params.conditions.size and every c, solution in result.conditions {
        solution.loads.value == loadings[c].report(
          pads.join(params.bearing_heights_um(solved.shaft), params.foot_heights_um(solved.shaft))
        )
      }
    }
  }

  stiffness = shafts.find(params.shaft)
  shaft = stiffness.shaft
  shims_um = params.bearing_heights_um(shaft)
  shaft.validate_count(shims_um.size, "shims_um")
  shaft.validate_unbent(shims_um, "shims_um")
  feet_um = params.foot_heights_um(shaft)
  shaft.validate_body_count(feet_um.size, "feet_um")
  heights_um = pads.join(shims_um, feet_um)
  positions_mm = params.sag_at_mm?.map(at_mm => Int(at_mm)) else shaft.stations_mm()
  for i, at_mm in positions_mm { shaft.validate_position(at_mm, "sag_at_mm[{i}]") }

  solutions = loading.in_conditions(stiffness, params.conditions).map(loaded => Solution {
    loads: format.Flat(loaded.report(heights_um)),
    sag: loaded.sag(heights_um, positions_mm),
  })

  SolveResult { conditions: solutions }
}

pub data SearchParams is Json {
  shaft: Text,
  conditions: Conditions,
  limits: List<Limits>,
  body_limits: List<BodyLimits> = [],
  shims: List<Shim> where it.size <= 12,
  time_limit_s: Int where 1 <= it <= 3600 = 60,
}

pub fn SearchParams.goal(self) -> Goal {
  // A search is for the shaft that was named, in all of each condition, with the limits and the
  // stock that were given.
  claim if succeeds {
    result.limits == @limits
      and result.body_limits == @body_limits
      and result.shims == @shims
      and any shafts.find(id) returned found {
        id == @shaft and loading.are_loadings_of(result.loadings, found, @conditions)
      }
  }

  loadings = loading.in_conditions(shafts.find(@shaft), @conditions)
  Goal { loadings, limits: @limits, body_limits: @body_limits, shims: @shims }
}

pub data CancelParams is Json { search: Int }
pub data CancelResult is Json { was_running: Bool }
