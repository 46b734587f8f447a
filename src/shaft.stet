// A shaft as an engineer describes it. Positions are in millimeters from its aft end, and heights
// are in micrometers above a straight reference line.
import json { Json }
import math { pi }
import ./refusal { invalid }

const gravity_m_s2 = 9.80665

// These ranges are far wider than any ship needs. They keep every sum finite.
pub const max_bearings = 32
pub type Position = Int where 0 <= it <= 1_000_000
pub type Height = Int where -1_000_000 <= it <= 1_000_000
pub type Force = F64 where -1e9 <= it <= 1e9
pub type Spring = F64 where 0.001 <= it <= 1e9

// A length of round bar or tube. Its material is steel, unless it says otherwise.
pub data Segment is Json {
  length_mm: Int where 1 <= it <= 1_000_000,
  diameter_mm: F64 where 1.0 <= it <= 10_000.0,
  bore_mm: F64 where 0.0 <= it <= 10_000.0 = 0.0,
  modulus_gpa: F64 where 0.1 <= it <= 10_000.0 = 206.0,
  density_kg_m3: F64 where 0.0 <= it <= 100_000.0 = 7850.0,
}

// A force and a moment at one point. A positive moment tips the forward end of the shaft up.
pub data Load is Json { at_mm: Position, down_n: Force = 0.0, moment_nm: Force = 0.0 }

pub data Bearing is Json {
  name: Text where 1 <= it.size <= 100,
  at_mm: Position,
  height_um: Height = 0,               // with no shims, and a straight hull
  stiffness_n_per_um: Spring? = none,  // A bearing with none is rigid.
}

// An engine or a gearbox. It stands on two feet, and its bearings only move as one with it.
pub data Body is Json {
  name: Text where 1 <= it.size <= 100,
  bearings: List<Text> where it.size > 0,
  feet_mm: [Position; 2],  // aft, then forward
  flange_mm: Position,     // where the shaft is bolted to it
}

pub data Shaft is Json {
  segments: List<Segment> where 1 <= it.size <= 500,
  bearings: List<Bearing> where 2 <= it.size <= max_bearings,
  weights: List<Load> where it.size <= 500 = [],
  bodies: List<Body> where it.size <= 8 = [],
}

pub fn Body.feet_apart_mm(self) -> Int { @feet_mm[1] - @feet_mm[0] }

pub fn Segment.weight_n_per_mm(self) -> F64 {
  area_mm2 = pi / 4.0 * (@diameter_mm.powi(2) - @bore_mm.powi(2))
  area_mm2 * 1e-9 * @density_kg_m3 * gravity_m_s2
}

// The modulus times the second moment of area, EI.
pub fn Segment.rigidity_nmm2(self) -> F64 {
  @modulus_gpa * 1000.0 * pi / 64.0 * (@diameter_mm.powi(4) - @bore_mm.powi(4))
}

pub fn Shaft.length_mm(self) -> Int { @segments.sum(segment => segment.length_mm) }

// Returns the index of the body that a bearing belongs to, if any.
pub fn Shaft.body_under(self, bearing: Size) -> Size? {
  @bodies.find_where(body => body.bearings.has(@bearings[bearing].name))
}

// The weight of the shaft and of all that's fixed to it.
pub fn Shaft.weight_n(self) -> F64 {
  @segments.sum(segment => segment.weight_n_per_mm() * F64(segment.length_mm))
    + @weights.sum(weight => weight.down_n)
}

// Returns enough positions to draw the shaft by: each span and overhang, in eighths.
pub fn Shaft.stations_mm(self) -> List<Int> {
  ends = [0] + @bearings.map(bearing => Int(bearing.at_mm)) + [@length_mm()]
  var stations = List<Int>()
  for i in 1..ends.size {
    for eighth in 0..=8 {
      stations.push(ends[i - 1] + (ends[i] - ends[i - 1]) * eighth / 8)
    }
  }

  stations.dedup()
  stations
}

// Refuses a shaft whose parts don't fit together.
pub fn Shaft.validate(self) {
  if Position.of(@length_mm()) is none { fail invalid("the shaft is over a kilometer long") }
  for i, segment in @segments {
    if segment.bore_mm >= segment.diameter_mm {
      fail invalid("segments[{i}] has a bore that isn't smaller than its diameter")
    }
  }

  for i, bearing in @bearings {
    @validate_position(bearing.at_mm, "bearings[{i}]")
    if i > 0 and bearing.at_mm <= @bearings[i - 1].at_mm {
      fail invalid("bearings[{i}] isn't forward of the one before it")
    }

    if @bearings[..i].any(earlier => earlier.name == bearing.name) {
      fail invalid("bearings[{i}] has the name of an earlier one")
    }
  }

  for i, weight in @weights { @validate_position(weight.at_mm, "weights[{i}]") }
  for i, body in @bodies { @validate_body(body, @bodies[..i], "bodies[{i}]") }
}

fn Shaft.validate_body(self, body: Body, earlier: [Body], what: Str) {
  if earlier.any(other => other.name == body.name) {
    fail invalid("{what} has the name of an earlier one")
  }

  apart_mm = body.feet_apart_mm()
  if apart_mm <= 0 {
    fail invalid("{what}.feet_mm needs two different positions, aft first")
  }

  @validate_position(body.flange_mm, "{what}.flange_mm")
  for i, name in body.bearings {
    bearing = @bearings.first_where(each => each.name == name)
      else fail invalid("{what}.bearings[{i}] isn't the name of a bearing")
    if body.bearings[..i].has(name) or earlier.any(other => other.bearings.has(name)) {
      fail invalid("{what}.bearings[{i}] is already on a body")
    }

    if bearing.at_mm < body.feet_mm[0] - apart_mm or bearing.at_mm > body.feet_mm[1] + apart_mm {
      fail invalid("{what}.bearings[{i}] is further outside the feet than they are apart")
    }
  }
}

pub fn Shaft.validate_position(self, at_mm: Int, what: Str) {
  if at_mm > @length_mm() { fail invalid("{what} is past the end of the shaft") }
}

pub fn Shaft.validate_count(self, count: Int, what: Str) {
  if count != @bearings.size {
    fail invalid("{what} needs one item for each of the {@bearings.size} bearings")
  }
}

pub fn Shaft.validate_body_count(self, count: Int, what: Str) {
  if count != @bodies.size {
    fail invalid("{what} needs one item for each of the {@bodies.size} bodies")
  }
}

// No bearing of a body has shims of its own. `shims_um` has an item for each bearing.
pub spec fn Shaft.is_unbent(self, shims_um: [Int]) -> Bool {
  shims_um.size == @bearings.size and every i, bearing in @bearings {
    every body in @bodies {
      if body.bearings.has(bearing.name) { shims_um[i] == 0 }
    }
  }
}

pub fn Shaft.validate_unbent(self, shims_um: [Int], what: Str) {
  require shims_um.size == @bearings.size
  claim succeeds == @is_unbent(shims_um)

  for i, um in shims_um {
    if um != 0 and @body_under(i) is not none {
      fail invalid("{what} has to be 0 for bearings[{i}], which only moves with its body")
    }
  }
}
