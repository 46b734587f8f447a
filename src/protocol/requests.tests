// The parameters of each call, as README.md describes them. These aren't the server's own types, so
// they pin the protocol's names, and can hold values that are out of range. A none isn't sent.
import json { Json, Tree }

pub data Segment is Json { length_mm: Int, diameter_mm: Int, modulus_gpa: Int? = none }
pub data Bearing is Json { name: Text, at_mm: Int, stiffness_n_per_um: Int? = none }
pub data Load is Json { at_mm: Int, down_n: Int? = none, moment_nm: Int? = none }
pub data Body is Json { name: Text, bearings: List<Text>, feet_mm: List<Int>, flange_mm: Int }

pub data Shaft is Json {
  segments: List<Segment>,
  bearings: List<Bearing>,
  weights: List<Load>? = none,
  bodies: List<Body>? = none,
}

pub data Condition is Json { name: Text, hull_um: List<Int>, loads: List<Load>? = none }

pub data Solve is Json {
  shaft: Text,
  conditions: List<Condition>,
  shims_um: List<Int>? = none,
  feet_um: List<List<Int>>? = none,
  sag_at_mm: List<Int>? = none,
}

pub data Limits is Json {
  min_load_n: Int? = none,
  max_load_n: Int,
  max_shims_um: Int? = none,
  stacks: Int? = none,
}

pub data BodyLimits is Json {
  max_shims_um: Int? = none,
  stacks: Int? = none,
  max_tilt_um_per_m: Int? = none,
  max_shear_n: Int? = none,
  max_moment_nm: Int? = none,
}

pub data Shim is Json { thickness_um: Int, count: Int }

pub data Search is Json {
  shaft: Text,
  conditions: List<Condition>,
  limits: List<Limits>,
  body_limits: List<BodyLimits>? = none,
  shims: List<Shim>,
  time_limit_s: Int? = none,
}

pub data Cancel is Json { search: Int }

// Each pair is a thickness and a count.
pub fn shims_of(stock: [(Int, Int)]) -> List<Shim> {
  stock.map(((thickness_um, count)) => Shim { thickness_um, count })
}

// Returns the parameters with one field set to any JSON, for what the types above can't hold. The
// field is in an item of one of their lists, and this panics if there's no such item.
pub fn with_json<T: Json>(params: T, list: Str, item: Size, field: Str, value: Str) -> Tree {
  var tree = json.parse(json.encode(params)).tree()
  var items = copy (tree.list_at(list) else panic("there's no such list"))
  expect items[item].put(field, json.parse(value).tree())
  expect tree.put(list, :list(items))
  tree
}

// The shaft in README.md. It has two spans of 4 m, and weighs 2,418.5 N for each meter.
pub const plain_shaft = Shaft {
  segments: [Segment { length_mm: 8000, diameter_mm: 200 }],
  bearings: [
    Bearing { name: "aft", at_mm: 0 },
    Bearing { name: "middle", at_mm: 4000 },
    Bearing { name: "forward", at_mm: 8000 },
  ],
}

// With no shims, the plain shaft's middle bearing has 12,092 N when cold and 15,126 N when loaded.
pub const cold = Condition { name: "cold", hull_um: [0, 0, 0] }
pub const loaded = Condition { name: "loaded", hull_um: [0, 2000, 0] }

// At the middle bearing, the weight adds 1,000 N to its load, and the moment moves 500 N aft.
pub const pushed = Condition {
  name: "pushed",
  hull_um: [0, 0, 0],
  loads: [Load { at_mm: 4000, down_n: 1000, moment_nm: 4000 }],
}

// The plain shaft when cold and loaded, with shims under its middle bearing.
pub fn plain_solve(shaft: Str, middle_um: Int) -> Solve {
  Solve { shaft, conditions: [cold, loaded], shims_um: [0, middle_um, 0] }
}

// The plain shaft when cold, with wide limits. Nothing can be raised until a test allows it.
pub fn plain_search(shaft: Str, stock: [(Int, Int)]) -> Search {
  limits = List.filled(3, Limits { max_load_n: 20_000 })
  Search { shaft, conditions: [cold], limits, shims: shims_of(stock) }
}

// The plain shaft when cold and loaded. Only its middle bearing can be raised.
pub fn middle_search(shaft: Str, middle_min_n: Int) -> Search {
  end = Limits { max_load_n: 9000 }
  middle = Limits { min_load_n: middle_min_n, max_load_n: 16_500, max_shims_um: 2000 }
  shims = shims_of([(100, 2), (250, 4)])
  Search { shaft, conditions: [cold, loaded], limits: [end, middle, end], shims }
}

pub const engine = Body {
  name: "engine",
  bearings: ["m1", "m2", "m3"],
  feet_mm: [9000, 12_000],
  flange_mm: 8000,
}

// A shaft whose last three bearings suit `engine`.
pub fn ship_with(bodies: List<Body>) -> Shaft {
  Shaft {
    segments: [
      Segment { length_mm: 8000, diameter_mm: 300 },
      Segment { length_mm: 3000, diameter_mm: 200 },
    ],
    bearings: [
      Bearing { name: "stern", at_mm: 600 },
      Bearing { name: "line", at_mm: 5000 },
      Bearing { name: "m1", at_mm: 8600, stiffness_n_per_um: 1000 },
      Bearing { name: "m2", at_mm: 9700, stiffness_n_per_um: 1000 },
      Bearing { name: "m3", at_mm: 10_800, stiffness_n_per_um: 1000 },
    ],
    weights: [
      Load { at_mm: 0, down_n: 30_000 },
      Load { at_mm: 8000, down_n: 9000 },
      Load { at_mm: 9150, down_n: 20_000 },
      Load { at_mm: 10_250, down_n: 20_000 },
    ],
    bodies,
  }
}

pub const ship_conditions: List<Condition> = [
  Condition { name: "cold", hull_um: [0, 0, 0, 0, 0] },
  Condition {
    name: "warm",
    hull_um: [0, 0, 150, 150, 150],
    loads: [Load { at_mm: 0, moment_nm: -4000 }],
  },
]

// The ship with its engine. Of its bearings, only "line" has shims of its own, up to `line_um`.
pub fn engine_search(
  shaft: Str,
  stock: [(Int, Int)],
  line_um: Int,
  engine_limits: BodyLimits,
) -> Search {
  stern = Limits { min_load_n: 20_000, max_load_n: 80_000 }
  line = Limits { min_load_n: 5000, max_load_n: 40_000, max_shims_um: line_um }
  main = Limits { min_load_n: 5000, max_load_n: 28_000 }
  Search {
    shaft,
    conditions: ship_conditions,
    limits: [stern, line, main, main, main],
    body_limits: [engine_limits],
    shims: shims_of(stock),
  }
}
