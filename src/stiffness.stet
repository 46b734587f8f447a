// A shaft's stiffness, which is worked out once and then shared by every call about that shaft.
//
// This is the three-moment method, for stepped sections and elastic bearings. Imagine a hinge over
// each inner bearing, so that statics alone gives the loads. Then find the moments that close all
// the hinges again. Each of those only moves load among three bearings, so the total is kept.
import ./beam
import ./cholesky { Factor }
import ./flange
import ./pads
import ./refusal { Refusal }
import ./shaft { Load, Shaft }
import ./vectors { dot }

const mm_per_um = 0.001

pub type Stiffness {
  pub readonly shaft: Shaft,
  // `influence[i][j]` is the load that bearing i gains when bearing j is raised, in N per µm.
  pub readonly influence: List<List<F64>>,
  // `gains[i][p]` is the same for shims on pad p.
  pub readonly gains: List<List<F64>>,
  pub readonly flange_gains: List<flange.Gains>,  // for each body
  hinges: Hinges,
}

// Hinge h is over bearing h + 1. `transfers[h]` is the load that a unit moment there puts on each
// bearing. By reciprocity, it's also how far the hinge opens when each bearing rises by one unit.
type Hinges { transfers: List<List<F64>>, flexibility: Factor }

pub fn Stiffness.new(take shaft: Shaft) -> Stiffness {
  shaft.validate()
  hinges = Hinges(shaft)

  // The matrix is symmetric, so the effect of raising a bearing is also its row.
  influence = List.filled_by(shaft.bearings.size, raised => {
    angles = hinges.transfers.map(transfer => transfer[raised] * mm_per_um)
    hinges.moved_loads(hinges.flexibility.solve(angles))
  })

  // `lifts[p]` is how far each bearing rises for 1 µm on pad p.
  lifts = List.filled_by(pads.count(shaft), raised => {
    var heights_um = List.filled(pads.count(shaft), 0)
    heights_um[raised] = 1
    pads.rises_um(shaft, heights_um)
  })

  gains = influence.map(row => lifts.map(lift => dot(row, lift)))
  flange_gains = shaft.bodies.map(body => flange.Gains(shaft, body.flange_mm, gains))
  Stiffness { shaft, influence, gains, flange_gains, hinges }
}

// `hinged` is the loads with the hinges open, and `closing` has the moment that closes each hinge.
data Closure { hinged: List<F64>, closing: List<F64>, loads: List<F64> }

// Returns the load on each bearing, from the shaft's segments and `point_loads`.
pub fn Stiffness.bearing_loads(self, point_loads: [Load], heights_um: [F64]) -> List<F64> {
  @close_hinges(point_loads, heights_um).loads
}

fn Stiffness.close_hinges(self, point_loads: [Load], heights_um: [F64]) -> Closure {
  pieces = beam.pieces(@shaft, point_loads.map(load => Int(load.at_mm)))
  hinged = beam.hinged_loads(@shaft, pieces, point_loads)
  bent = beam.hinge_angles(@shaft, pieces, beam.moments(@shaft, pieces, point_loads, hinged))
  closing = @hinges.closing_moments(bent, @settled_heights_mm(heights_um, hinged))
  moved = @hinges.moved_loads(closing)
  Closure { hinged, closing, loads: List.filled_by(hinged.size, i => hinged[i] + moved[i]) }
}

// Returns the height of the shaft at each of `positions_mm`.
pub fn Stiffness.shaft_heights_um(
  self,
  point_loads: [Load],
  heights_um: [F64],
  positions_mm: [Int],
) -> List<F64> {
  Closure { hinged, closing, loads } = @close_hinges(point_loads, heights_um)
  pieces = beam.pieces(@shaft, point_loads.map(load => Int(load.at_mm)) + positions_mm)

  // The moments could be summed from `loads`. But two close bearings can have huge loads that
  // cancel, and their rounding would then bend every slender part that's forward of them.
  var moments = beam.moments(@shaft, pieces, point_loads, hinged)
  beam.add_bearing_moments(edit moments, @shaft, pieces, [0.0] + closing + [0.0])

  // The moment in a slender part is what's left of huge ones that cancel, and their rounding is
  // enough to bend it. That leaves the hinges a little open, so they're closed again.
  bent = beam.hinge_angles(@shaft, pieces, moments)
  again = @hinges.closing_moments(bent, @settled_heights_mm(heights_um, loads))
  beam.add_bearing_moments(edit moments, @shaft, pieces, [0.0] + again + [0.0])
  moved = @hinges.moved_loads(again)
  settled = @settled_heights_mm(heights_um, List.filled_by(loads.size, i => loads[i] + moved[i]))

  heights_mm = beam.heights_mm(@shaft, pieces, moments, settled)
  positions_mm.map(at_mm => heights_mm[at_mm] / mm_per_um)
}

// Returns where each bearing holds the shaft, once it has given way under its load.
fn Stiffness.settled_heights_mm(self, heights_um: [F64], loads: [F64]) -> List<F64> {
  sunk = sinking_mm(@shaft, loads)
  List.filled_by(sunk.size, i => heights_um[i] * mm_per_um - sunk[i])
}

fn Hinges.new(shaft: Shaft) -> Hinges {
  pieces = beam.pieces(shaft, [])
  transfers = List.filled_by(shaft.bearings.size - 2, hinge => transfer(shaft, hinge + 1))
  matrix = List.filled_by(transfers.size, hinge => {
    moments = pieces.map(piece => piece.sample(at => unit_moment(shaft, hinge + 1, at)))
    bent = beam.hinge_angles(shaft, pieces, moments)
    sunk = sinking_mm(shaft, transfers[hinge])
    List.filled_by(transfers.size, other => bent[other + 1] + dot(transfers[other], sunk))
  })

  flexibility = cholesky.factor(matrix) else fail Refusal {
    code: :imprecise,
    message: "parts of the shaft differ too much in stiffness for its loads to be accurate",
  }

  Hinges { transfers, flexibility }
}

// Returns the moment that closes each hinge, given the angles that bending has opened them by.
fn Hinges.closing_moments(self, bent: [F64], settled_mm: [F64]) -> List<F64> {
  @flexibility.solve(
    List.filled_by(@transfers.size, hinge => dot(@transfers[hinge], settled_mm) - bent[hinge + 1])
  )
}

// Returns the change in each bearing's load from a moment at each hinge.
fn Hinges.moved_loads(self, moments: [F64]) -> List<F64> {
  var loads = List.filled(@transfers.size + 2, 0.0)
  for hinge, moment in moments {
    for bearing, share in @transfers[hinge] { loads[bearing] += moment * share }
  }

  loads
}

// A unit moment over an inner bearing fades to nothing at the bearings on each side.
fn unit_moment(shaft: Shaft, bearing: Size, at_mm: F64) -> F64 {
  rising = beam.span(shaft, bearing - 1).fraction(at_mm)
  falling = 1.0 - beam.span(shaft, bearing).fraction(at_mm)
  max(min(rising, falling), 0.0)
}

fn transfer(shaft: Shaft, bearing: Size) -> List<F64> {
  var loads = List.filled(shaft.bearings.size, 0.0)
  loads[bearing - 1] = 1.0 / beam.span(shaft, bearing - 1).length_mm
  loads[bearing + 1] = 1.0 / beam.span(shaft, bearing).length_mm
  loads[bearing] = -loads[bearing - 1] - loads[bearing + 1]
  loads
}

// Returns how far each bearing gives way under its load.
fn sinking_mm(shaft: Shaft, loads: [F64]) -> List<F64> {
  List.filled_by(loads.size, i => match shaft.bearings[i].stiffness_n_per_um {
    some(stiffness) => loads[i] / stiffness * mm_per_um
    none => 0.0
  })
}
