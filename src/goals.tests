// Random goals for a search, with stepped shafts, elastic bearings and loaded conditions.
import random { Rng }
import ./choice { BodyLimits, Goal, Limits }
import ./loading { Condition }
import ./pads
import ./report { FlangeLoad }
import ./samples { loadings_of }
import ./shaft { Bearing, Body, Load, Segment, Shaft }
import ./stock { Shim }

// Up to `movable` of the bearings can be raised, each by at most `rungs` times a unit of thickness.
// So can the feet of each body.
pub data GoalSize {
  bearings: Size,
  movable: Size,
  kinds: Size,
  most_of_a_kind: Size,
  rungs: Size,
  bodies: Size = 0,
  thickening: F64 = 1.0,  // The shaft's stiffness goes with the fourth power of this.
}

fn random_shaft(edit rng: Rng, bearings: Size, thickening: F64) -> Shaft {
  segments = List.filled_by(bearings + 1, _ => Segment {
    length_mm: rng.between(1500, 4500),
    diameter_mm: thickening * F64(rng.between(200, 400)),
    bore_mm: thickening * F64(rng.below(2) * 100),
  })

  positions_mm = List.filled_by(bearings, i => {
    segments[..=i].sum(segment => segment.length_mm) - rng.below(700)
  })

  Shaft {
    segments,
    bearings: positions_mm.map(at_mm => Bearing {
      name: "at {at_mm}",
      at_mm,
      height_um: rng.between(-100, 100),
      stiffness_n_per_um: if rng.chance(0.5) { F64(rng.between(100, 3000)) } else { none },
    }),
    // These keep most bearings from lifting off, which no limit allows.
    weights: positions_mm.map(at_mm => Load { at_mm, down_n: 1e5 + 1e5 * rng.float() }),
  }
}

// Each body has one to three bearings, which needn't be neighbors, and may be outside its feet.
fn add_bodies(edit rng: Rng, edit shaft: Shaft, count: Size) {
  if count == 0 { return }
  var free = copy shaft.bearings
  rng.shuffle(edit free)
  for b in 0..count {
    spare = free.size - (count - b)
    own = free.split_off(free.size - 1 - min(rng.below(3), spare)).sorted_by(each => each.at_mm)
    (aft_mm, forward_mm) = (own[0].at_mm, own[own.size - 1].at_mm)
    third_mm = (forward_mm - aft_mm) / 3
    shaft.bodies.push(Body {
      name: "{b}",
      bearings: own.map(bearing => bearing.name),
      feet_mm: [aft_mm + rng.between(-700, third_mm), forward_mm + 1 + rng.between(-third_mm, 700)],
      flange_mm: [aft_mm, aft_mm - 500, rng.below(shaft.length_mm() + 1)][rng.below(3)],
    })
  }
}

// Returns no limit, or one that's near `value` and may be just under it.
fn limit_near(edit rng: Rng, value: Int) -> Int? {
  if rng.chance(0.3) { return none }
  max(value + [-1, 0, 0, rng.below(value / 4 + 30)][rng.below(4)], 0)
}

fn limits_near(
  edit rng: Rng,
  body: Body,
  feet_um: [Int; 2],
  flanges: [FlangeLoad],
  max_shims_um: Int,
) -> BodyLimits {
  tilt_um_per_m = (1000 * (feet_um[1] - feet_um[0]).abs()).ceil_div(body.feet_apart_mm())
  shear_n = flanges.map(flange => flange.shear_n.abs()).max() else panic("no conditions")
  moment_nm = flanges.map(flange => flange.moment_nm.abs()).max() else panic("no conditions")
  BodyLimits {
    max_shims_um,
    max_tilt_um_per_m: limit_near(edit rng, tilt_um_per_m),
    max_shear_n: limit_near(edit rng, shear_n),
    max_moment_nm: limit_near(edit rng, moment_nm),
  }
}

fn random_condition(edit rng: Rng, shaft: Shaft, name: Str) -> Condition {
  Condition {
    name,
    hull_um: shaft.bearings.map(_ => rng.between(-50, 50)),
    loads: List.filled_by(rng.below(3), _ => Load {
      at_mm: rng.below(shaft.length_mm() + 1),
      down_n: 1e4 * (rng.float() - 0.5),
      moment_nm: 1e4 * (rng.float() - 0.5),
    }),
  }
}

// The limits are set around the loads at some heights, which the stock may or may not make. So many
// goals are only just possible, or only just impossible.
pub fn random_goal(edit rng: Rng, size: GoalSize) -> Goal {
  var shaft = random_shaft(edit rng, size.bearings, size.thickening)
  add_bodies(edit rng, edit shaft, size.bodies)
  conditions = List.filled_by(rng.between(1, 4), c => random_condition(edit rng, shaft, "{c}"))
  loadings = loadings_of(shaft, conditions)

  unit_um = rng.between(1, 40)
  shims = List.filled_by(size.kinds, _ => Shim {
    thickness_um: unit_um * rng.between(1, size.rungs / 2),
    count: rng.below(size.most_of_a_kind + 1),
  })

  var tallest_um = List.filled(size.bearings, 0), aim_um = List.filled(size.bearings, 0)
  var movable = List.filled_by(size.bearings, i => i).filter(i => shaft.body_under(i) is none)
  rng.shuffle(edit movable)
  for i in movable.first_items(size.movable) {
    tallest_um[i] = unit_um * (size.rungs - rng.below(3)) - rng.below(2)
    aim_um[i] = unit_um * rng.below(size.rungs)
  }

  feet_um =
    shaft.bodies.map(_ => [unit_um * rng.below(size.rungs), unit_um * rng.below(size.rungs)])
  aimed = loadings.map(loading => loading.report(pads.join(aim_um, feet_um)))
  room_n = [1, 30, 1000, 10_000][rng.below(4)]
  limits = List.filled_by(size.bearings, i => {
    loads_n = aimed.map(report => Int(report.bearings[i].load_n)).sorted()
    Limits {
      min_load_n: max(loads_n[0] - rng.below(room_n), 0),
      max_load_n: max(loads_n[loads_n.size - 1] + rng.below(room_n), 0),
      max_shims_um: tallest_um[i],
    }
  })

  body_limits = List.filled_by(size.bodies, b => {
    flanges = aimed.map(report => report.flanges[b])
    max_shims_um = unit_um * (size.rungs - rng.below(2)) - rng.below(2)
    limits_near(edit rng, shaft.bodies[b], feet_um[b], flanges, max_shims_um)
  })

  Goal { loadings, limits, body_limits, shims }
}

// Gives each bearing and body up to `most` stacks, and adds to the stock so that it's still about
// as scarce, with some shims left over from a set. Such a goal may only list a thickness once.
pub fn add_stacks(edit rng: Rng, edit goal: Goal, most: Int) {
  goal.shims = pooled(goal.shims)
  for edit limits in goal.limits { limits.abreast = rng.between(1, most) }
  for edit limits in goal.body_limits { limits.abreast = rng.between(1, most) }
  for edit shim in goal.shims {
    shim.count = min(shim.count * rng.between(1, most) + rng.below(most), 1000)
  }
}

// Lists each thickness once, with as many of its plates as one item may have.
pub fn pooled(shims: [Shim]) -> List<Shim> {
  var counts = Map<Int, Int>()
  for shim in shims { counts.get_or_insert(shim.thickness_um, 0) += shim.count }
  counts.map((thickness_um, count) => Shim { thickness_um, count: min(count, 1000) })
}
