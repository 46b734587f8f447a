// The shaft as an Euler-Bernoulli beam, in newtons and millimeters. A bending moment is positive
// where the beam sags.
import ./shaft { Load, Shaft }

pub const mm_per_m = 1000.0

// A length of shaft with one section, and with no bearing or point load inside it. Its bending
// moment is a parabola, so Simpson's rule integrates it exactly, and no mesh has to be refined.
pub data Piece { from_mm: Int, to_mm: Int, weight_n_per_mm: F64, rigidity_nmm2: F64 }

// The bending moment at a piece's two ends, and halfway along it.
pub data Moments { aft: F64, middle: F64, forward: F64 }

// The part of the shaft from the bearing with index `aft` to the next one.
pub data Span { aft: Size, from_mm: Int, length_mm: F64 }

// Cuts the shaft wherever its section changes, at each bearing, and at each of `extra_cuts`.
pub fn pieces(shaft: Shaft, extra_cuts: [Int]) -> List<Piece> {
  cuts = (shaft.bearings.map(bearing => Int(bearing.at_mm)) + extra_cuts).sorted()
  var result = List<Piece>(), from_mm = 0
  for segment in shaft.segments {
    end_mm = from_mm + segment.length_mm
    while from_mm < end_mm {
      next_cut = cuts.get(cuts.partition_point(cut => cut <= from_mm)) else end_mm
      to_mm = min(next_cut, end_mm)
      result.push(Piece {
        from_mm,
        to_mm,
        weight_n_per_mm: segment.weight_n_per_mm(),
        rigidity_nmm2: segment.rigidity_nmm2(),
      })

      from_mm = to_mm
    }
  }

  result
}

pub fn Piece.length_mm(self) -> F64 { F64(@to_mm - @from_mm) }

pub fn Piece.middle_mm(self) -> F64 { F64(@from_mm + @to_mm) / 2.0 }

// Evaluates a function of position at the three places where Moments has a value.
pub fn Piece.sample(self, f: fn(F64) -> F64) -> Moments {
  Moments { aft: f(F64(@from_mm)), middle: f(@middle_mm()), forward: f(F64(@to_mm)) }
}

// Integrates the piece's curvature times `weight`, which has to be linear in position.
pub fn Piece.integrate(self, moments: Moments, weight: fn(F64) -> F64) -> F64 {
  weights = @sample(weight)
  total = moments.aft * weights.aft
    + 4.0 * moments.middle * weights.middle
    + moments.forward * weights.forward
  total * @length_mm() / (6.0 * @rigidity_nmm2)
}

// Returns the span that holds a position, or for one on an overhang, the nearest span.
pub fn span_at(shaft: Shaft, at_mm: F64) -> Span {
  inner = shaft.bearings[1..shaft.bearings.size - 1]
  span(shaft, inner.partition_point(bearing => F64(bearing.at_mm) <= at_mm))
}

pub fn span(shaft: Shaft, aft: Size) -> Span {
  from_mm = shaft.bearings[aft].at_mm
  Span { aft, from_mm, length_mm: F64(shaft.bearings[aft + 1].at_mm - from_mm) }
}

// This is 0 at the span's aft bearing and 1 at its forward one. It goes past those on an overhang.
pub fn Span.fraction(self, at_mm: F64) -> F64 { (at_mm - F64(@from_mm)) / @length_mm }

// This is false of a piece of an overhang.
fn Span.holds(self, piece: Piece) -> Bool { 0.0 < @fraction(piece.middle_mm()) < 1.0 }

// If the shaft had a hinge over each bearing, and its spans were bent by `moments`, this is the
// angle between the two sides of each hinge, in radians.
pub fn hinge_angles(shaft: Shaft, pieces: [Piece], moments: [Moments]) -> List<F64> {
  var angles = List.filled(shaft.bearings.size, 0.0)
  for i, piece in pieces {
    around = span_at(shaft, piece.middle_mm())
    if not around.holds(piece) { continue }
    angles[around.aft] += piece.integrate(moments[i], at => 1.0 - around.fraction(at))
    angles[around.aft + 1] += piece.integrate(moments[i], at => around.fraction(at))
  }

  angles
}

// Returns the bearing loads that a shaft would have with a hinge over each inner bearing.
pub fn hinged_loads(shaft: Shaft, pieces: [Piece], point_loads: [Load]) -> List<F64> {
  var loads = List.filled(shaft.bearings.size, 0.0)
  for piece in pieces {
    share(edit loads, shaft, piece.middle_mm(), piece.weight_n_per_mm * piece.length_mm(), 0.0)
  }

  for load in point_loads {
    share(edit loads, shaft, F64(load.at_mm), load.down_n, load.moment_nm * mm_per_m)
  }

  loads
}

// Divides a force and a moment between the two bearings of a span, as on a lever.
fn share(edit loads: [F64], shaft: Shaft, at_mm: F64, down_n: F64, moment_nmm: F64) {
  around = span_at(shaft, at_mm)
  forward_n = down_n * around.fraction(at_mm) - moment_nmm / around.length_mm
  loads[around.aft] += down_n - forward_n
  loads[around.aft + 1] += forward_n
}

// Returns the bending moments in each piece. The pieces have to be cut at every point load, and
// `bearing_loads` have to hold the shaft in balance.
pub fn moments(
  shaft: Shaft,
  pieces: [Piece],
  point_loads: [Load],
  bearing_loads: [F64],
) -> List<Moments> {
  var up_n = Map<Int, F64>(), turning_nmm = Map<Int, F64>()
  for i, bearing in shaft.bearings { up_n[bearing.at_mm] = bearing_loads[i] }
  for load in point_loads {
    up_n.get_or_insert(load.at_mm, 0.0) -= load.down_n
    turning_nmm.get_or_insert(load.at_mm, 0.0) += load.moment_nm * mm_per_m
  }

  var result = List<Moments>(), shear = 0.0, moment = 0.0
  for piece in pieces {
    shear += up_n.get(piece.from_mm) else 0.0
    moment -= turning_nmm.get(piece.from_mm) else 0.0
    along = piece.sample(at_mm => {
      run = at_mm - F64(piece.from_mm)
      moment + shear * run - piece.weight_n_per_mm * run * run / 2.0
    })

    result.push(along)
    shear -= piece.weight_n_per_mm * piece.length_mm()
    moment = along.forward
  }

  result
}

// Adds a moment over each bearing, which fades to nothing at the bearings on each side.
pub fn add_bearing_moments(edit moments: [Moments], shaft: Shaft, pieces: [Piece], over: [F64]) {
  for i, piece in pieces {
    around = span_at(shaft, piece.middle_mm())
    if not around.holds(piece) { continue }
    added = piece.sample(at_mm => {
      forward = around.fraction(at_mm)
      over[around.aft] * (1.0 - forward) + over[around.aft + 1] * forward
    })

    moments[i].aft += added.aft
    moments[i].middle += added.middle
    moments[i].forward += added.forward
  }
}

// Returns the shaft's height at each cut, given the moments in it and the height of each bearing.
pub fn heights_mm(
  shaft: Shaft,
  pieces: [Piece],
  moments: [Moments],
  bearing_heights_mm: [F64],
) -> Map<Int, F64> {
  // First bend each span as if it began level, at height 0. If it carried on from the one before,
  // the huge slope of a slender part would swamp the rest. An overhang is one with its span.
  var heights = Map.of_pairs([(0, 0.0)]), height = 0.0, slope = 0.0, forward_ends = List<F64>()
  for i, piece in pieces {
    height += slope * piece.length_mm() + piece.integrate(moments[i], at => F64(piece.to_mm) - at)
    slope += piece.integrate(moments[i], _ => 1.0)
    if shaft.bearings.get(forward_ends.size + 1)?.at_mm == piece.to_mm {
      forward_ends.push(height)
      if forward_ends.size < shaft.bearings.size - 1 {
        height = 0.0
        slope = 0.0
      }
    }

    heights[piece.to_mm] = height
  }

  // Then lift and tilt each one onto its bearings.
  lifts = List.filled_by(forward_ends.size, i => {
    (
      bearing_heights_mm[i] - heights[shaft.bearings[i].at_mm],
      bearing_heights_mm[i + 1] - forward_ends[i],
    )
  })

  for at_mm, edit value in heights {
    around = span_at(shaft, F64(at_mm))
    (aft_lift, forward_lift) = lifts[around.aft]
    value += aft_lift + (forward_lift - aft_lift) * around.fraction(F64(at_mm))
  }

  heights
}
