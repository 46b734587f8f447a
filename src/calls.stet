// The parameters and the result of each call.
import format
import json { Json }
import ./choice { Goal, Limits }
import ./loading { Conditions, SagPoint }
import ./report { LoadReport }
import ./shaft { Height, Position, Shaft }
import ./shafts
import ./stock { Shim }

pub data DefineResult is Json {
  shaft: Text,
  is_new: Bool,
  length_mm: Int,
  weight_n: F64,
  influence_n_per_um: List<List<F64>>,
}

pub fn define(take shaft: Shaft) -> DefineResult {
  defined = shafts.define(shaft)
  DefineResult {
    shaft: defined.id,
    is_new: defined.is_new,
    length_mm: defined.stiffness.shaft.length_mm(),
    weight_n: defined.stiffness.shaft.weight_n().round(),
    influence_n_per_um: defined.stiffness.influence,
  }
}

type Positions = List<Position> where it.size <= 1000

pub data SolveParams is Json {
  shaft: Text,
  conditions: Conditions,
  shims_um: List<Height>? = none,
  sag_at_mm: Positions? = none,
}

pub data Solution { loads: format.Flat<LoadReport>, sag: List<SagPoint> }
pub data SolveResult is Json { conditions: List<Solution> }

pub fn solve(params: SolveParams) -> SolveResult {
  stiffness = shafts.find(params.shaft)
  shaft = stiffness.shaft
  shims_um = params.shims_um?.map(um => Int(um)) else List.filled(shaft.bearings.size, 0)
  shaft.validate_count(shims_um.size, "shims_um")
  positions_mm = params.sag_at_mm?.map(at_mm => Int(at_mm)) else shaft.stations_mm()
  for i, at_mm in positions_mm { shaft.validate_position(at_mm, "sag_at_mm[{i}]") }

  solutions = loading.in_conditions(stiffness, params.conditions).map(loaded => Solution {
    loads: format.Flat(loaded.report(shims_um)),
    sag: loaded.sag(shims_um, positions_mm),
  })

  SolveResult { conditions: solutions }
}

pub data SearchParams is Json {
  shaft: Text,
  conditions: Conditions,
  limits: List<Limits>,
  shims: List<Shim> where it.size <= 12,
  time_limit_s: Int where 1 <= it <= 3600 = 60,
}

pub fn SearchParams.goal(self) -> Goal {
  loadings = loading.in_conditions(shafts.find(@shaft), @conditions)
  Goal { loadings, limits: @limits, shims: @shims }
}

pub data CancelParams is Json { search: Int }
pub data CancelResult is Json { was_running: Bool }
