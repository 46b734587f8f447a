// A load, a shear or a moment is rounded to a whole number before it's judged. So it has about half
// a unit more room than its limits say. A search counts that room in two ways, and needs both.
//
// The ceiling gets a generous room, which is a little over a half. It only has to be sure of ruling
// out nothing good. With the exact room it breaks its ties another way, which changes the choices
// on many long shafts, and stalls a few that are too long for a walk. src/progress.tests has one.
//
// A walk gets the exact room. It visits all the heights that its constraints let in, and a value
// that shims barely change can be just past a half at billions of them.

pub type Room = unrounded | generous | exact

// The last digit covers the error in working out a value.
const generous_half = 0.501

// Returns how much can be taken off a value while it still counts as `least` or more. That's
// negative if something has to be added. The value only changes by whole multiples of `gains`.
pub fn Room.over(self, value: F64, least: Int, gains: [F64]) -> F64 {
  match self {
    :unrounded => value - F64(least)
    :generous => value - generous_floor(least)
    :exact => exact_room_over(value, least, gains)
  }
}

// Nothing under this is rounded to `least` or more.
pub fn generous_floor(least: Int) -> F64 { F64(least) - generous_half }

fn exact_room_over(value: F64, least: Int, gains: [F64]) -> F64 {
  // A half is rounded away from 0, and the next float isn't. A sum becomes the nearer of the two,
  // so the room ends midway between them.
  half = F64(least) - 0.5
  next = half.nextafter(0.0)
  room = ((value - half) + (value - next)) / 2.0

  // A sum that's just midway becomes the half. A positive half is rounded up to `least`.
  if half > 0.0 { return room }

  // A negative one is rounded down, so the room has to end between midway and the next sum over it.
  room - grain_of(gains, (next - half) / 4.0) / 2.0
}

// Returns the largest power of two, up to `coarsest`, that divides all the gains. Two sums of their
// multiples are either equal, or at least that far apart.
fn grain_of(gains: [F64], coarsest: F64) -> F64 {
  var grain = coarsest
  for gain in gains {
    while gain.abs().floor_mod(grain) > 0.0 { grain /= 2.0 }
  }

  grain
}
