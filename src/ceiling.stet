// Puts a ceiling on the margin that any point in a box could have, by linear programming. A point's
// coordinates may be the pads' heights, or the ones that a walk has fitted to its constraints.
//
// The simplex method only proposes how to weigh the constraints. The ceiling is worked out from
// those weights afterward, and is sound for any that aren't negative. So if the method stalls or
// loses digits, a search is slower, but it misses nothing.
import ./vectors { dot }

// The room that's left under a limit, as a linear function of a point.
pub data Slack { offset: F64, slopes: List<F64> }

// The margin is the least of `margins`. The `others` only have to stay at 0 or above.
pub data Constraints {
  margins: List<Slack> where it.size > 0,
  others: List<Slack> = [],
  // The guess would give up this much margin for each unit that it lowers a coordinate by, so long
  // as it keeps the margin that's wanted.
  lowering_bonus: F64 = 0.0,
}

pub data Range { low: F64, high: F64 }

// No point in the box has more than `margin`, and `guess` is about the best of them. The margin is
// minus infinity if it was found that none of them meets the `others`.
pub data Ceiling { margin: F64, guess: List<F64> }

// This may stop early, with a looser ceiling, once that's under `wanted`.
pub fn Constraints.ceiling(self, box: [Range], wanted: F64) -> Ceiling {
  lowered = @solve(box, wanted, @lowering_bonus)
  if lowered.margin < wanted or @margins.all(slack => slack.at(lowered.guess) >= wanted) {
    return lowered
  }

  // The bonus has cost the guess too much, or has raised the ceiling over what any point has.
  @solve(box, wanted, 0.0)
}

fn Constraints.solve(self, box: [Range], wanted: F64, lowering_bonus: F64) -> Ceiling {
  var tableau = Tableau(self, box, lowering_bonus)
  for _ in 0..pivots_per_column * tableau.tight.size {
    // The tableau's own margin is quicker to read, but may be a hair under the ceiling.
    if tableau.margin.offset < wanted and @weighted_ceiling(box, tableau.weights()) < wanted {
      break
    }

    violated = tableau.most_violated() else break
    if tableau.tighten(violated) { continue }
    if @is_contradiction(box, tableau.obstacles(violated)) {
      return Ceiling { margin: -F64.infinity(), guess: box.map(range => range.low) }
    }

    break
  }

  first_bound = @margins.size + @others.size
  Ceiling {
    margin: @weighted_ceiling(box, tableau.weights()),
    guess: List.filled_by(box.size, j => box[j].low + tableau.rows[first_bound + 2 * j].offset),
  }
}

// A weighted mean of the margins is at least their least, and adding others can only raise it.
fn Constraints.weighted_ceiling(self, box: [Range], weights: [F64]) -> F64 {
  ceiling = @weighted_most(box, weights) / weights[..@margins.size].sum()
  if ceiling.is_nan() { F64.infinity() } else { ceiling }
}

// If a weighted sum of the others is negative all over the box, then no point there meets them
// all.
fn Constraints.is_contradiction(self, box: [Range], take weights: List<F64>) -> Bool {
  for i in 0..@margins.size { weights[i] = 0.0 }
  @weighted_most(box, weights) < 0.0
}

// Returns the most that a weighted sum of the margins and the others could be in the box.
fn Constraints.weighted_most(self, box: [Range], weights: [F64]) -> F64 {
  var blend = Slack { offset: 0.0, slopes: List.filled(box.size, 0.0) }, magnitude = 0.0
  for i in 0..@margins.size + @others.size {
    if weights[i] == 0.0 { continue }
    slack = if i < @margins.size { @margins[i] } else { @others[i - @margins.size] }
    blend.add(slack, weights[i])
    magnitude += weights[i] * slack.magnitude(box)
  }

  blend.most(box) + generous_float_error * magnitude
}

// This is far more than the relative error of the sums here, or of those that give the loads. A
// ceiling that's a hair too high only rules out a little less.
const generous_float_error = 1e-12

const pivots_per_column = 10
const least_pivot = 1e-9
const least_violation = 1e-7

pub fn Slack.at(self, point: [F64]) -> F64 { @offset + dot(@slopes, point) }

pub fn Slack.most(self, box: [Range]) -> F64 {
  var total = @offset
  for j, slope in @slopes { total += max(slope * box[j].low, slope * box[j].high) }
  total
}

pub fn Slack.least(self, box: [Range]) -> F64 {
  var total = @offset
  for j, slope in @slopes { total += min(slope * box[j].low, slope * box[j].high) }
  total
}

pub fn Slack.magnitude(self, box: [Range]) -> F64 {
  var total = @offset.abs()
  for j, slope in @slopes {
    total += slope.abs() * max(box[j].low.abs(), box[j].high.abs())
  }

  total
}

fn Slack.add(edit self, other: Slack, times: F64) {
  @offset += times * other.offset
  for j, edit slope in @slopes { slope += times * other.slopes[j] }
}

// The dual simplex method. The rows are the margins' excess over the margin, the others, and then
// each coordinate's distance from its low end and from its high end. Each is a function of the
// `tight` rows, which are 0 at the present corner. Loosening any of those can only lower the
// margin.
type Tableau { rows: List<Slack>, scales: List<F64>, tight: List<Int>, margin: Slack }

// Starts at the corner that's best for the margin that has the least to gain.
fn Tableau.new(constraints: Constraints, box: [Range], lowering_bonus: F64) -> Tableau {
  first = constraints.margins.find_min_by(slack => slack.most(box)) else panic("there's a margin")
  leader = constraints.margins[first]
  signs = leader.slopes.map(slope => if slope > lowering_bonus { -1.0 } else { 1.0 })
  corner = List.filled_by(box.size, j => if signs[j] < 0.0 { box[j].high } else { box[j].low })

  var margin = leader.seen_from(corner, signs), rows = List<Slack>(), scales = List<F64>()
  margin.slopes[box.size] = -1.0
  for slack in constraints.margins {
    var row = slack.seen_from(corner, signs)
    row.add(margin, -1.0)
    rows.push(row)
  }

  for slack in constraints.others { rows.push(slack.seen_from(corner, signs)) }
  var tight = List<Int>()
  for j, range in box {
    headroom = along_axis(box.size + 1, j, range.high - corner[j], -signs[j])
    margin.add(headroom, lowering_bonus)
    tight.push(rows.size + if signs[j] < 0.0 { 1 } else { 0 })
    rows.push(along_axis(box.size + 1, j, corner[j] - range.low, signs[j]))
    rows.push(headroom)
  }

  tight.push(first)
  for row in rows { scales.push(1.0 + dot(row.slopes, row.slopes).sqrt()) }
  Tableau { rows, scales, tight, margin }
}

// Rewrites a slack in terms of the distances from a corner, and adds a column that it doesn't use.
fn Slack.seen_from(self, corner: [F64], signs: [F64]) -> Slack {
  Slack {
    offset: @offset + dot(@slopes, corner),
    slopes: List.filled_by(corner.size + 1, j => {
      if j < corner.size { @slopes[j] * signs[j] } else { 0.0 }
    }),
  }
}

pub fn along_axis(columns: Size, axis: Size, offset: F64, slope: F64) -> Slack {
  Slack { offset, slopes: List.filled_by(columns, j => if j == axis { slope } else { 0.0 }) }
}

fn Tableau.most_violated(self) -> Int? {
  var violated: Int? = none, worst = -least_violation
  for i, row in @rows {
    if row.offset < worst * @scales[i] {
      violated = i
      worst = row.offset / @scales[i]
    }
  }

  violated
}

// Makes a violated row tight. Returns false if nothing can mend it.
fn Tableau.tighten(edit self, entering: Int) -> Bool {
  pivot = copy @rows[entering]
  var cheapest: Int? = none, least_cost = F64.infinity()
  for j, slope in pivot.slopes {
    if slope > least_pivot and -@margin.slopes[j] < least_cost * slope {
      cheapest = j
      least_cost = -@margin.slopes[j] / slope
    }
  }

  column = cheapest else return false
  for edit row in @rows { row.substitute(pivot, column) }
  @margin.substitute(pivot, column)
  @tight[column] = entering
  true
}

// Rewrites a row so that `column` stands for the value of `pivot`.
fn Slack.substitute(edit self, pivot: Slack, column: Size) {
  times = @slopes[column] / pivot.slopes[column]
  if times == 0.0 { return }
  @add(pivot, -times)
  @slopes[column] = times
}

// Returns how much margin each row costs, which is never negative.
fn Tableau.weights(self) -> List<F64> {
  var weights = List.filled(@rows.size, 0.0)
  for column, row in @tight {
    if @margin.slopes[column] < 0.0 { weights[row] = -@margin.slopes[column] }
  }

  weights
}

// Returns weights for a row that can't be mended, and for the tight rows that are in its way.
fn Tableau.obstacles(self, violated: Int) -> List<F64> {
  var weights = List.filled(@rows.size, 0.0)
  weights[violated] = 1.0
  for column, slope in @rows[violated].slopes {
    if slope < 0.0 { weights[@tight[column]] = -slope }
  }

  weights
}
