// Random goals for a search, with stepped shafts, elastic bearings and loaded conditions.
import random { Rng }
import ./choice { Goal, Limits }
import ./loading { Condition }
import ./shaft { Bearing, Load, Segment, Shaft }
import ./stiffness { Stiffness }
import ./stock { Shim }

// Up to `movable` of the bearings can be raised, each by at most `rungs` times a unit of thickness.
pub data Scale {
  bearings: Size,
  movable: Size,
  kinds: Size,
  most_of_a_kind: Size,
  rungs: Size,
  thickening: F64 = 1.0,  // The shaft's stiffness goes with the fourth power of this.
}

fn random_shaft(edit rng: Rng, bearings: Size, thickening: F64) -> Shaft {
  segments = List.filled_by(bearings + 1, _ => Segment {
    length_mm: rng.between(1500, 4500),
    diameter_mm: thickening * F64(rng.between(200, 400)),
    bore_mm: thickening * F64(rng.below(2) * 100),
  })

  positions_mm = List.filled_by(bearings, i => {
    segments[..=i].sum(segment => segment.length_mm) - rng.below(700)
  })

  Shaft {
    segments,
    bearings: positions_mm.map(at_mm => Bearing {
      name: "at {at_mm}",
      at_mm,
      height_um: rng.between(-100, 100),
      stiffness_n_per_um: if rng.chance(0.5) { F64(rng.between(100, 3000)) } else { none },
    }),
    // These keep most bearings from lifting off, which no limit allows.
    weights: positions_mm.map(at_mm => Load { at_mm, down_n: 1e5 + 1e5 * rng.float() }),
  }
}

fn random_condition(edit rng: Rng, shaft: Shaft, name: Str) -> Condition {
  Condition {
    name,
    hull_um: shaft.bearings.map(_ => rng.between(-50, 50)),
    loads: List.filled_by(rng.below(3), _ => Load {
      at_mm: rng.below(shaft.length_mm() + 1),
      down_n: 1e4 * (rng.float() - 0.5),
      moment_nm: 1e4 * (rng.float() - 0.5),
    }),
  }
}

// The limits are set around the loads at some heights, which the stock may or may not make. So many
// goals are only just possible, or only just impossible.
pub fn random_goal(edit rng: Rng, scale: Scale) -> Goal {
  shaft = random_shaft(edit rng, scale.bearings, scale.thickening)
  conditions = List.filled_by(rng.between(1, 4), c => random_condition(edit rng, shaft, "{c}"))
  loadings = loading.in_conditions(Frozen.of(Stiffness(shaft)), conditions)

  unit_um = rng.between(1, 40)
  shims = List.filled_by(scale.kinds, _ => Shim {
    thickness_um: unit_um * rng.between(1, scale.rungs / 2),
    count: rng.below(scale.most_of_a_kind + 1),
  })

  var tallest_um = List.filled(scale.bearings, 0), aim_um = List.filled(scale.bearings, 0)
  var movable = List.filled_by(scale.bearings, i => i)
  rng.shuffle(edit movable)
  for i in movable[..scale.movable] {
    tallest_um[i] = unit_um * (scale.rungs - rng.below(3)) - rng.below(2)
    aim_um[i] = unit_um * rng.below(scale.rungs)
  }

  aimed = loadings.map(loading => loading.report(aim_um).bearings)
  room_n = [1, 30, 1000, 10_000][rng.below(4)]
  limits = List.filled_by(scale.bearings, i => {
    loads_n = aimed.map(bearings => Int(bearings[i].load_n)).sorted()
    Limits {
      min_load_n: max(loads_n[0] - rng.below(room_n), 0),
      max_load_n: max(loads_n[loads_n.size - 1] + rng.below(room_n), 0),
      max_shims_um: tallest_um[i],
    }
  })

  Goal { loadings, limits, shims }
}
