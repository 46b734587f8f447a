// Compares the solver with a plain finite-element model, on generated shafts. The model uses
// another method, and calls none of the solver's code.
import math { pi }
import ./loading { Condition }
import ./samples { are_close, loadings_of }
import ./shaft { Bearing, Load, Segment, Shaft }

const element_mm = 500

type Dial = Int where 0 <= it <= 9

// One element of a generated shaft, and what's at its aft node.
data Element {
  size: Dial,
  is_hollow: Bool,
  is_bronze: Bool,
  support: Support,
  height: Dial,
  hull: Dial,
  shims: Dial,
  weight: Dial,
  thrust: Dial,
}

type Support = free | rigid | elastic(Dial)
type Elements = List<Element> where 2 <= it.size <= 12

fn Element.segment(self) -> Segment {
  Segment {
    length_mm: element_mm,
    diameter_mm: 200.0 + 50.0 * F64(@size),
    bore_mm: if @is_hollow { 120.0 } else { 0.0 },
    modulus_gpa: if @is_bronze { 110.0 } else { 206.0 },
    density_kg_m3: if @is_bronze { 8800.0 } else { 7850.0 },
  }
}

// Gaussian elimination with partial pivoting. Each row ends with its right side.
fn eliminate(take rows: List<List<F64>>) -> List<F64> {
  size = rows.size
  for column in 0..size {
    best = rows[column..].find_max_by(row => row[column].abs()) else panic("no rows")
    rows.swap(column, column + best)
    pivot = copy rows[column]
    for i in 0..size {
      if i == column { continue }
      times = rows[i][column] / pivot[column]
      for j in 0..=size { rows[i][j] -= times * pivot[j] }
    }
  }

  List.filled_by(size, i => rows[i][size] / rows[i][i])
}

// Returns the bearing loads in N, and each node's sag in µm. It works in meters. The unknowns are
// each node's rise and slope, and then each bearing's load.
fn model(shaft: Shaft, condition: Condition, shims_um: [Int]) -> (List<F64>, List<F64>) {
  nodes = shaft.segments.size + 1
  size = 2 * nodes + shaft.bearings.size
  var rows = List.filled(size, List.filled(size + 1, 0.0))
  l = F64(element_mm) / 1000.0
  for e, segment in shaft.segments {
    (outer, inner) = (segment.diameter_mm / 2000.0, segment.bore_mm / 2000.0)
    rigidity = segment.modulus_gpa * 1e9 * pi * (outer.powi(4) - inner.powi(4)) / 4.0
    weight = segment.density_kg_m3 * 9.80665 * pi * (outer * outer - inner * inner) * l
    hermite = [
      [12.0, 6.0 * l, -12.0, 6.0 * l],
      [6.0 * l, 4.0 * l * l, -6.0 * l, 2.0 * l * l],
      [-12.0, -6.0 * l, 12.0, -6.0 * l],
      [6.0 * l, 2.0 * l * l, -6.0 * l, 4.0 * l * l],
    ]
    for i, part in [0.5, l / 12.0, 0.5, -l / 12.0] {
      rows[2 * e + i][size] -= weight * part
      for j in 0..4 {
        rows[2 * e + i][2 * e + j] += rigidity / l.powi(3) * hermite[i][j]
      }
    }
  }

  for load in shaft.weights + condition.loads {
    rows[2 * (load.at_mm / element_mm)][size] -= load.down_n
    rows[2 * (load.at_mm / element_mm) + 1][size] += load.moment_nm
  }

  for b, bearing in shaft.bearings {
    (rise, load) = (2 * (bearing.at_mm / element_mm), 2 * nodes + b)
    rows[rise][load] = -1.0
    rows[load][rise] = 1e9
    if bearing.stiffness_n_per_um is some(stiffness) { rows[load][load] = 1e3 / stiffness }
    rows[load][size] = 1e3 * F64(bearing.height_um + condition.hull_um[b] + shims_um[b])
  }

  unknowns = eliminate(rows)
  (copy unknowns[2 * nodes..], List.filled_by(nodes, node => -1e6 * unknowns[2 * node]))
}

// Joins neighbors that are alike, so that bearings and loads also fall inside a segment.
fn merged(segments: [Segment]) -> List<Segment> {
  segments
    .chunks_by(each => (each.diameter_mm, each.bore_mm, each.modulus_gpa))
    .map(run => Segment { ..run[0], length_mm: element_mm * run.size })
}

test "loads and sag match a finite-element model" (elements: Elements, end: Element) {
  nodes = elements + [end]
  var supported = List.filled_by(nodes.size, i => i).filter(i => nodes[i].support is not :free)
  if supported.size < 2 { supported = [1, nodes.size - 1] }

  shaft = Shaft {
    segments: elements.map(element => element.segment()),
    bearings: supported.map(i => Bearing {
      name: "{i}",
      at_mm: i * element_mm,
      height_um: 30 * nodes[i].height,
      stiffness_n_per_um: if nodes[i].support is :elastic(k) { 500.0 * F64(k + 1) } else { none },
    }),
    weights: List
      .filled_by(nodes.size, i => {
        Load { at_mm: i * element_mm, down_n: 9000.0 * F64(nodes[i].weight) }
      })
      .filter(load => load.down_n > 0.0),
  }

  condition = Condition {
    name: "generated",
    hull_um: supported.map(i => -70 * nodes[i].hull),
    loads: List
      .filled_by(nodes.size, i => {
        thrust = F64(nodes[i].thrust)
        Load { at_mm: i * element_mm, down_n: -800.0 * thrust, moment_nm: 3000.0 * thrust }
      })
      .filter(load => load.moment_nm > 0.0)
      .reversed(),
  }

  shims_um = supported.map(i => 50 * nodes[i].shims)
  (loads_n, sags_um) = model(shaft, condition, shims_um)

  solved = loadings_of(Shaft { ..shaft, segments: merged(shaft.segments) }, [condition])[0]
  expect are_close(solved.report(shims_um).bearings.map(each => F64(each.load_n)), loads_n, 0.501)
  sag = solved.sag(shims_um, List.filled_by(nodes.size, i => i * element_mm))
  expect are_close(sag.map(point => point.sag_um), sags_um, 0.051)
}
