// The parameters and the result of each call.
import json { Json }
import ./shaft { Shaft }
import ./shafts

pub data DefineResult is Json {
  shaft: Text,
  is_new: Bool,
  length_mm: Int,
  weight_n: F64,
  influence_n_per_um: List<List<F64>>,
}

pub fn define(take shaft: Shaft) -> DefineResult {
  defined = shafts.define(shaft)
  DefineResult {
    shaft: defined.id,
    is_new: defined.is_new,
    length_mm: defined.stiffness.shaft.length_mm(),
    weight_n: defined.stiffness.shaft.weight_n().round(),
    influence_n_per_um: defined.stiffness.influence,
  }
}
