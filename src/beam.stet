// The shaft as an Euler-Bernoulli beam, in newtons and millimeters. A bending moment is positive
// where the beam sags.
import ./shaft { Shaft }

// A length of shaft with one section, and with no bearing or point load inside it. Its bending
// moment is a parabola, so Simpson's rule integrates it exactly, and no mesh has to be refined.
pub data Piece { from_mm: Int, to_mm: Int, weight_n_per_mm: F64, rigidity_nmm2: F64 }

// The bending moment at a piece's two ends, and halfway along it.
pub data Moments { aft: F64, middle: F64, forward: F64 }

// The part of the shaft from the bearing with index `aft` to the next one.
pub data Span { aft: Size, from_mm: Int, length_mm: F64 }

// Cuts the shaft wherever its section changes, at each bearing, and at each of `extra_cuts`.
pub fn pieces(shaft: Shaft, extra_cuts: [Int]) -> List<Piece> {
  cuts = (shaft.bearings.map(bearing => Int(bearing.at_mm)) + extra_cuts).sorted()
  var result = List<Piece>(), from_mm = 0
  for segment in shaft.segments {
    end_mm = from_mm + segment.length_mm
    while from_mm < end_mm {
      next_cut = cuts.get(cuts.partition_point(cut => cut <= from_mm)) else end_mm
      to_mm = min(next_cut, end_mm)
      result.push(Piece {
        from_mm,
        to_mm,
        weight_n_per_mm: segment.weight_n_per_mm(),
        rigidity_nmm2: segment.rigidity_nmm2(),
      })

      from_mm = to_mm
    }
  }

  result
}

pub fn Piece.length_mm(self) -> F64 { F64(@to_mm - @from_mm) }

pub fn Piece.middle_mm(self) -> F64 { F64(@from_mm + @to_mm) / 2.0 }

// Evaluates a function of position at the three places where Moments has a value.
pub fn Piece.sample(self, f: fn(F64) -> F64) -> Moments {
  Moments { aft: f(F64(@from_mm)), middle: f(@middle_mm()), forward: f(F64(@to_mm)) }
}

// Integrates the piece's curvature times `weight`, which has to be linear in position.
pub fn Piece.integrate(self, moments: Moments, weight: fn(F64) -> F64) -> F64 {
  weights = @sample(weight)
  total = moments.aft * weights.aft
    + 4.0 * moments.middle * weights.middle
    + moments.forward * weights.forward
  total * @length_mm() / (6.0 * @rigidity_nmm2)
}

// Returns the span that holds a position, or for one on an overhang, the nearest span.
pub fn span_at(shaft: Shaft, at_mm: F64) -> Span {
  inner = shaft.bearings[1..shaft.bearings.size - 1]
  span(shaft, inner.partition_point(bearing => F64(bearing.at_mm) <= at_mm))
}

pub fn span(shaft: Shaft, aft: Size) -> Span {
  from_mm = shaft.bearings[aft].at_mm
  Span { aft, from_mm, length_mm: F64(shaft.bearings[aft + 1].at_mm - from_mm) }
}

// This is 0 at the span's aft bearing and 1 at its forward one. It goes past those on an overhang.
pub fn Span.fraction(self, at_mm: F64) -> F64 { (at_mm - F64(@from_mm)) / @length_mm }

// If the shaft had a hinge over each bearing, and its spans were bent by `moments`, this is the
// angle between the two sides of each hinge, in radians.
pub fn hinge_angles(shaft: Shaft, pieces: [Piece], moments: [Moments]) -> List<F64> {
  var angles = List.filled(shaft.bearings.size, 0.0)
  for i, piece in pieces {
    around = span_at(shaft, piece.middle_mm())
    is_overhang = not (0.0 < around.fraction(piece.middle_mm()) < 1.0)
    if is_overhang { continue }
    angles[around.aft] += piece.integrate(moments[i], at => 1.0 - around.fraction(at))
    angles[around.aft + 1] += piece.integrate(moments[i], at => around.fraction(at))
  }

  angles
}
