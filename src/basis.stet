// Finds coordinates for the whole-number points of a space, in which a long, thin and slanted shape
// is nearly a box. This is the Lenstra-Lenstra-Lovász (LLL) method.
import ./vectors { dot }

pub const max_entry = 1_000_000

pub type Entry = Int where -max_entry <= it <= max_entry

// A point is the sum of each of `axes` times a coordinate, and coordinate c is the dot product of
// `gauges[c]` and the point. So whole coordinates give all the whole points, and no others. Floats
// only choose the steps, which are exact, so that stays true however badly they're chosen.
pub type Basis { pub readonly axes: List<List<Entry>>, pub readonly gauges: List<List<Entry>> }

// Rounding could make two axes change places forever.
const max_turns = 2000

// Two axes change places if that cuts the first one's squared length to under this part.
const worthwhile_cut = 0.75

pub fn Basis.new(size: Size) -> Basis {
  unit = List.filled_by(size, i => List.filled_by(size, j => Entry(if i == j { 1 } else { 0 })))
  Basis { axes: unit, gauges: unit }
}

// Fits the basis to a shape, in which the dot product of each measure and a point varies by
// about 1. The first axes are then those along which it holds the most points, and the last the
// fewest. This stops early if an entry would be too large.
pub fn Basis.fit(edit self, measures: [List<F64>]) {
  // For each axis that's done, this has the part of its image that's square to all before it.
  var uprights = List<List<F64>>()
  for _ in 0..max_turns {
    next = uprights.size
    if next == @axes.size { return }

    var image = @image(next, measures)
    for earlier, upright in reverse uprights {
      times = share(image, upright).round().to_int(-max_entry, max_entry) else return
      if times == 0 { continue }
      if not @subtract(next, earlier, times) { return }
      image = @image(next, measures)
    }

    var lean = 0.0
    for upright in uprights {
      lean = share(image, upright)
      for i, edit x in image { x -= lean * upright[i] }
    }

    if uprights.last() is some(last)
        and dot(image, image) < (worthwhile_cut - lean * lean) * dot(last, last) {
      @axes.swap(next - 1, next)
      @gauges.swap(next - 1, next)
      uprights.truncate(next - 1)
    } else {
      uprights.push(image)
    }
  }
}

// Returns how much each measure changes with one step along an axis.
fn Basis.image(self, axis: Size, measures: [List<F64>]) -> List<F64> {
  step = @axes[axis].map(entry => F64(entry))
  measures.map(measure => dot(measure, step))
}

// Returns the multiple of `other` that's nearest to `vector`.
fn share(vector: [F64], other: [F64]) -> F64 { dot(vector, other) / dot(other, other) }

// Takes a multiple of one axis off another. If that's too large, it returns false and does nothing.
fn Basis.subtract(edit self, from: Size, other: Size, times: Int) -> Bool {
  axis = plus(@axes[from], -times, @axes[other]) else return false
  gauge = plus(@gauges[other], times, @gauges[from]) else return false
  @axes[from] = axis
  @gauges[other] = gauge
  true
}

fn plus(a: [Entry], times: Int, b: [Entry]) -> List<Entry>? {
  var sum = List<Entry>()
  for i, entry in a { sum.push(try Entry.of(entry + times * b[i])) }
  sum
}
