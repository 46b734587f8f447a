// The loads on the bearings and flanges that a client is given for one condition. Every load that
// leaves the server is in a LoadReport, so the claims here cover them all.
import json { Json }
import ./flange { Forces }
import ./refusal { Refusal }
import ./shaft { Bearing, Body, max_bearings }

// Past this, a float's own error could begin to show in a whole number.
const max_rounded = 1_000_000_000_000

// A force in whole newtons, or a moment in whole newton meters.
pub type Rounded = Int where -max_rounded <= it <= max_rounded

pub data BearingLoad { name: Text, load_n: Rounded, pulls_down: Bool }

pub data FlangeLoad { name: Text, shear_n: Rounded, moment_nm: Rounded }

pub type LoadReport {
  pub readonly condition: Text,
  pub readonly total_weight_n: Rounded,
  pub readonly tolerance_n: Size,
  pub readonly bearings: List<BearingLoad> where it.size <= max_bearings,
  pub readonly flanges: List<FlangeLoad>,
}
  // The loads add up to the total weight, within 1 N for each bearing.
  claim @tolerance_n == @bearings.size
  claim -@tolerance_n <= @bearings.sum(bearing => bearing.load_n) - @total_weight_n <= @tolerance_n

  // A bearing is flagged exactly when it would have to pull downward.
  claim every bearing in @bearings { bearing.pulls_down == (bearing.load_n < 0) }

pub LoadReport is Json

// Rounds the loads to whole newtons. It fails if they don't balance, and never adjusts them.
pub fn LoadReport.new(
  condition: Str,
  weight_n: F64,
  bearings: [Bearing],
  loads_n: [F64],
  bodies: [Body],
  forces: [Forces],
) -> LoadReport {
  require loads_n.size == bearings.size <= max_bearings, forces.size == bodies.size
  claim if succeeds {
    result.condition == condition and result.bearings.size == bearings.size
  }

  // Each bearing has its own name and load, and nothing is changed by more than its rounding.
  claim if succeeds {
    is_rounded(result.total_weight_n, weight_n) and every i, row in result.bearings {
      row.name == bearings[i].name and is_rounded(row.load_n, loads_n[i])
    }
  }

  // The same goes for each body's flange.
  claim if succeeds {
    result.flanges.size == bodies.size and every b, row in result.flanges {
      row.name == bodies[b].name
        and is_rounded(row.shear_n, forces[b].shear_n)
        and is_rounded(row.moment_nm, forces[b].moment_nm)
    }
  }

  // Rounding hides no pull of a newton or more, and makes none up.
  claim if succeeds {
    every i, row in result.bearings {
      if row.pulls_down { loads_n[i] < 0.0 } else { loads_n[i] > -1.0 }
    }
  }

  var rows = List<BearingLoad>()
  for i, bearing in bearings {
    load_n = rounded(loads_n[i])
    rows.push(BearingLoad { name: bearing.name, load_n, pulls_down: load_n < 0 })
  }

  total_weight_n = rounded(weight_n)
  tolerance_n = rows.size
  if (rows.sum(row => Int(row.load_n)) - total_weight_n).abs() > tolerance_n {
    fail Refusal { code: :imprecise, message: "the loads don't balance within {tolerance_n} N" }
  }

  flanges = List.filled_by(bodies.size, b => FlangeLoad {
    name: bodies[b].name,
    shear_n: rounded(forces[b].shear_n),
    moment_nm: rounded(forces[b].moment_nm),
  })

  LoadReport { condition, total_weight_n, tolerance_n, bearings: rows, flanges }
}

spec fn is_rounded(whole: Rounded, value: F64) -> Bool { F64(whole) == value.round() }

fn rounded(value: F64) -> Rounded {
  claim if succeeds { is_rounded(result, value) }
  claim if value.abs() <= 1e12 { succeeds }

  value.round().to_int(-max_rounded, max_rounded)
    else fail Refusal { code: :imprecise, message: "a load is over {max_rounded} N" }
}
