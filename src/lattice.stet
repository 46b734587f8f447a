// Walks through the heights that whole shims make, and that meet some constraints.
//
// Lifting or tilting the whole shaft changes no load. So the heights that meet tight constraints
// form a long, thin and slanted shape, which can pass between all the whole heights. Splitting one
// pad at a time takes millions of regions to show that. Here the coordinates are fitted to the
// shape, so that those which go across it have few whole values, or none.
import ./basis { Basis }
import ./ceiling { Constraints, Range, Slack, along_axis }
import ./region { Region, Rungs, Split, is_point }
import ./vectors { dot }

part proofs/lattice

// Four bearings have at most eight pads that can be raised. With this many, and the basis's largest
// entries, the sums that turn a point into heights still fit in an Int.
const max_raised_pads = 12

const steps_per_region = 500
const rungs_scanned_per_step = 8

// A shape's thinnest parts are let in a little at a time, which keeps the basis's entries small.
const least_widths = [1.0, 1e-1, 1e-2, 1e-3, 1e-4, 1e-5, 1e-6, 1e-7]

// This is over the relative error of a sum with a term for each pad, here and in a load. It's kept
// small, since a walk has to visit all the heights that it lets past a limit.
const tight_float_error = 2e-14

// The heights of a pad that can be raised are all whole numbers of one unit. `is_made[n]` says
// whether n units is one of them.
data Scale { pad: Size, unit_um: Int, is_made: List<Bool> }

// A point stands for `origin`, plus each of `axes` times that coordinate of the point. Each
// coordinate goes from 0 to its item of `lasts`.
data Frame { origin: List<Int>, axes: List<List<Int>>, lasts: List<Size> }

// The frame turns a point into a number of units on each scale. The constraints are on points.
type Lattice { pad_count: Size, scales: List<Scale>, frame: Frame, constraints: Constraints }

pub type Walk { lattice: Frozen<Lattice>, pending: List<Region> }

pub type Start = walk(Walk) | no_heights | too_many_pads

// `ladders` has the heights that each pad could have, from 0 up. The walk leaves out none that meet
// the `others`. The margins only lead it to the better ones first.
pub fn start(constraints: Constraints, ladders: [List<Int>]) -> Start {
  raised = List.filled_by(ladders.size, pad => pad).filter(pad => ladders[pad].size > 1)
  scales = raised.map(pad => Scale(pad, ladders[pad]))
  units = Frame {
    origin: ladders.map(_ => 0),
    axes: scales.map(scale => {
      List.filled_by(ladders.size, pad => if pad == scale.pad { scale.unit_um } else { 0 })
    }),
    lasts: scales.map(scale => scale.is_made.size - 1),
  }

  var on_units = units.restate(with_bonus(constraints)) else return :no_heights
  if scales.size > max_raised_pads { return :too_many_pads }

  // In other coordinates, the ends of the scales are constraints like the rest.
  for i, last in units.lasts {
    on_units.others.push(along_axis(scales.size, i, 0.0, 1.0))
    on_units.others.push(along_axis(scales.size, i, F64(last), -1.0))
  }

  frame = fitted_frame(on_units.others, box_of(units.whole())) else return :no_heights
  on_points = frame.restate(on_units) else return :no_heights
  lattice = Lattice { pad_count: ladders.size, scales, frame, constraints: on_points }
  :walk(Walk { lattice: Frozen.of(lattice), pending: [frame.whole()] })
}

fn Scale.new(pad: Size, ladder: [Int]) -> Scale {
  var unit_um = 0
  for um in ladder { unit_um = unit_um.gcd(um) }
  var is_made = List.filled(ladder[ladder.size - 1] / unit_um + 1, false)
  for um in ladder { is_made[um / unit_um] = true }
  Scale { pad, unit_um, is_made }
}

// A low coordinate isn't a low height, so the bonus for lowering has to go into the margins.
fn with_bonus(constraints: Constraints) -> Constraints {
  margins = constraints.margins.map(margin => {
    Slack { ..margin, slopes: margin.slopes.map(slope => slope - constraints.lowering_bonus) }
  })

  Constraints { margins, others: constraints.others }
}

// Returns a frame that has every whole point of the box at which no slack is negative, and few
// others. It returns none if it finds that there are no such points.
fn fitted_frame(slacks: [Slack], box: [Range]) -> Frame? {
  var widths = List<F64>()
  for slack in slacks { widths.push(try most_of(slack, slacks, box)) }
  var fitted = Basis(box.size)
  for least_width in least_widths {
    fitted.fit(List.filled_by(slacks.size, i => {
      slacks[i].slopes.map(slope => slope / max(widths[i], least_width))
    }))
  }

  var origin = List.filled(box.size, 0), lasts = List<Size>()
  for c, gauge in fitted.gauges {
    low = -(try most_whole(gauge.map(entry => -F64(entry)), slacks, box))
    high = try most_whole(gauge.map(entry => F64(entry)), slacks, box)
    lasts.push(try Size.of(high - low))
    for i, edit units in origin { units += low * fitted.axes[c][i] }
  }

  Frame { origin, axes: fitted.axes.map(axis => axis.map(entry => Int(entry))), lasts }
}

// Returns a ceiling on `aim` where no slack is negative, or none if that's nowhere in the box.
fn most_of(aim: Slack, slacks: [Slack], box: [Range]) -> F64? {
  ceiling = Constraints { margins: [aim], others: slacks }.ceiling(box, -F64.infinity())
  if ceiling.margin < aim.least(box) { none } else { min(ceiling.margin, aim.most(box)) }
}

fn most_whole(gauge: [F64], slacks: [Slack], box: [Range]) -> Int? {
  most = try most_of(Slack { offset: 0.0, slopes: gauge }, slacks, box)
  most.floor().to_int() else panic("a gauge and a box are within their limits")
}

fn Frame.whole(self) -> Region { @lasts.map(last => Rungs { first: 0, last }) }

fn box_of(region: Region) -> List<Range> {
  region.map(rungs => Range { low: F64(rungs.first), high: F64(rungs.last) })
}

// Rewrites constraints in terms of this frame's points. Returns none if one of them is never met.
fn Frame.restate(self, constraints: Constraints) -> Constraints? {
  box = box_of(@whole())
  reach = List.filled_by(@origin.size, i => {
    moves = List.filled_by(box.size, c => F64(@axes[c][i].abs()) * box[c].high)
    Range { low: 0.0, high: F64(@origin[i].abs()) + moves.sum() }
  })

  var others = List<Slack>()
  for given in constraints.others {
    var slack = @restate_slack(given)
    slack.offset += tight_float_error * given.magnitude(reach)
    if slack.most(box) < 0.0 { return none }
    if slack.least(box) >= 0.0 { continue }

    // The simplex method overlooks tiny slopes, though they can decide which way a half is rounded.
    length = dot(slack.slopes, slack.slopes).sqrt()
    others.push(Slack { offset: slack.offset / length, slopes: slack.slopes.map(x => x / length) })
  }

  Constraints { margins: constraints.margins.map(margin => @restate_slack(margin)), others }
}

fn Frame.restate_slack(self, slack: Slack) -> Slack {
  Slack {
    offset: slack.at(@origin.map(n => F64(n))),
    slopes: List.filled_by(@axes.size, c => {
      if @lasts[c] == 0 { 0.0 } else { dot(slack.slopes, @axes[c].map(n => F64(n))) }
    }),
  }
}

pub fn Walk.is_done(self) -> Bool {
  claim if result {
    every heights_um: List<Int> { not @leads_to(heights_um) }
  }

  @pending.is_empty()
}

// Returns some heights that it hasn't yet, or none if it's done or has run out of steps. They're on
// their ladders, but may not meet the constraints.
pub fn Walk.next(edit self, edit steps: Int) -> List<Int>? {
  claim every heights_um: List<Int> {
    if (old self).leads_to(heights_um) { @leads_to(heights_um) or result == heights_um }
  }

  while steps > 0 and not @is_done() {
    steps -= steps_per_region
    region = @pending.remove(@pending.size - 1)
    if is_point(region) {
      point = region.map(rungs => Int(rungs.first))
      proof point_holds_one(region, point)
      return @lattice.heights_um(point) else continue
    }

    axis = region.find_last_where(rungs => rungs.first < rungs.last) else panic("it's no point")
    steps -= (region[axis].last - region[axis].first) / rungs_scanned_per_step
    split = @lattice.promising_split(region, axis) else continue
    parts = split.parts(region)
    proof parts_hold_all(@lattice, region, split, parts)
    @pending.append(parts)
  }

  none
}

// Returns none if a height isn't on its ladder.
fn Lattice.heights_um(self, point: [Int]) -> List<Int>? {
  var heights_um = List.filled(@pad_count, 0)
  for i, scale in @scales {
    units = @frame.units(point, i)
    if not scale.has(units) { return none }
    heights_um[scale.pad] = units * scale.unit_um
  }

  heights_um
}

fn Frame.units(self, point: [Int], scale: Size) -> Int {
  var units = @origin[scale]
  for c, axis in @axes { units += point[c] * axis[scale] }
  units
}

fn Scale.has(self, units: Int) -> Bool { 0 <= units < @is_made.size and @is_made[units] }

// Returns where to split a region, or none if it has no heights that meet the constraints. That's
// as near to its best point as can be, while each pad that the split settles is on its ladder.
fn Lattice.promising_split(self, region: Region, axis: Size) -> Split? {
  claim if result is some(split) { split.is_within(region) }

  // The simplex method can overlook a constraint that's only just missed.
  box = box_of(region)
  if @constraints.others.any(slack => slack.most(box) < 0.0) { return none }
  ceiling = @constraints.ceiling(box, -F64.infinity())
  if ceiling.margin == -F64.infinity() { return none }

  corner = region.map(rungs => Int(rungs.first))
  loose = List.filled_by(region.size, c => c).filter(c => c != axis and corner[c] < region[c].last)
  settled = List
    .filled_by(@scales.size, i => (i, @frame.units(corner, i), @frame.axes[axis][i]))
    .filter(((i, _, _)) => loose.all(c => @frame.axes[c][i] == 0))

  Rungs { first, last } = region[axis]
  ideal = ceiling.guess[axis]
  nearest = ideal.round().to_int_clamped(first, last)
  for distance in 0..=max(nearest - first, last - nearest) {
    for rung in [nearest - distance, nearest + distance] {
      if not (first <= rung <= last) { continue }
      if settled.all(((i, units, rise)) => @scales[i].has(units + (rung - first) * rise)) {
        return Split { axis, rung, is_ideal_lower: ideal <= F64(rung) }
      }
    }
  }

  none
}
