// A pad is a place for one stack of shims, or for several equal ones side by side. A list with an
// item for each pad has the bearings first, and then each body's aft foot and forward foot.
import ./shaft { Body, Shaft }

pub fn count(shaft: Shaft) -> Size { shaft.bearings.size + 2 * shaft.bodies.size }

// Returns an item for each pad, given one for each bearing and a pair for each body.
pub fn join<T: Copy>(bearings: [T], feet: [[T; 2]]) -> List<T> {
  claim result.size == bearings.size + 2 * feet.size
  claim every i, item in bearings { identical(result[i], item) }
  claim every b, pair in feet {
    identical(result[bearings.size + 2 * b], pair[0])
      and identical(result[bearings.size + 2 * b + 1], pair[1])
  }

  List.filled_by(bearings.size + 2 * feet.size, pad => {
    foot = pad - bearings.size
    if foot < 0 { bearings[pad] } else { feet[foot / 2][foot % 2] }
  })
}

// Returns each body's pair, from a list with an item for each pad.
pub fn feet<T: Copy>(items: [T], bearings: Size) -> List<[T; 2]> {
  require bearings <= items.size and (items.size - bearings) % 2 == 0
  claim identical(join(items[..bearings], result), items)

  List.filled_by((items.size - bearings) / 2, body => {
    [items[bearings + 2 * body], items[bearings + 2 * body + 1]]
  })
}

// Returns how far each bearing rises, when each pad has a stack of the given height. A body's
// bearing only follows its feet, so no heights can bend a body.
pub fn rises_um(shaft: Shaft, heights_um: [Int]) -> List<F64> {
  feet_um = feet(heights_um, shaft.bearings.size)
  List.filled_by(shaft.bearings.size, i => match shaft.body_under(i) {
    some(body) => rise_along_um(shaft.bodies[body], feet_um[body], shaft.bearings[i].at_mm)
    none => F64(heights_um[i])
  })
}

// This is the straight line through the tops of a body's two stacks.
fn rise_along_um(body: Body, feet_um: [Int; 2], at_mm: Int) -> F64 {
  weighted = feet_um[0] * (body.feet_mm[1] - at_mm) + feet_um[1] * (at_mm - body.feet_mm[0])
  F64(weighted) / F64(body.feet_apart_mm())
}
