// The parameters and the result of each call.
import json { Json }
import ./loading { Conditions }
import ./report { LoadReport }
import ./shaft { Height, Shaft }
import ./shafts

pub data DefineResult is Json {
  shaft: Text,
  is_new: Bool,
  length_mm: Int,
  weight_n: F64,
  influence_n_per_um: List<List<F64>>,
}

pub fn define(take shaft: Shaft) -> DefineResult {
  defined = shafts.define(shaft)
  DefineResult {
    shaft: defined.id,
    is_new: defined.is_new,
    length_mm: defined.stiffness.shaft.length_mm(),
    weight_n: defined.stiffness.shaft.weight_n().round(),
    influence_n_per_um: defined.stiffness.influence,
  }
}

pub data SolveParams is Json { shaft: Text, conditions: Conditions, shims_um: List<Height>? = none }

pub data SolveResult is Json { conditions: List<LoadReport> }

pub fn solve(params: SolveParams) -> SolveResult {
  stiffness = shafts.find(params.shaft)
  shims_um = params.shims_um?.map(um => Int(um)) else List.filled(stiffness.shaft.bearings.size, 0)
  stiffness.shaft.validate_count(shims_um.size, "shims_um")
  loadings = loading.in_conditions(stiffness, params.conditions)
  SolveResult { conditions: loadings.map(each => each.report(shims_um)) }
}
