import ./samples { are_close }

const square = [Range { low: 0.0, high: 10.0 }; 2]

// The margin is the least of x, y and 12 - x - y.
fn triangle() -> Constraints {
  Constraints {
    margins: [
      Slack { offset: 0.0, slopes: [1.0, 0.0] },
      Slack { offset: 0.0, slopes: [0.0, 1.0] },
      Slack { offset: 12.0, slopes: [-1.0, -1.0] },
    ],
  }
}

fn has_peak(ceiling: Ceiling, margin: F64, point: [F64]) -> Bool {
  (ceiling.margin - margin).abs() < 1e-6 and are_close(ceiling.guess, point, 1e-6)
}

test "the ceiling is the best margin, wherever the box and the other constraints put it" {
  expect has_peak(triangle().ceiling(square, 0.0), 4.0, [4.0, 4.0])

  narrow = [Range { low: 6.0, high: 10.0 }, square[1]]
  expect has_peak(triangle().ceiling(narrow, 0.0), 3.0, [6.0, 3.0])

  limited = Constraints { ..triangle(), others: [Slack { offset: 6.0, slopes: [-1.0, -2.0] }] }
  expect has_peak(limited.ceiling(square, 0.0), 2.0, [2.0, 2.0])
}

test "a box is ruled out if its points can't meet the others, even when each alone can be met" {
  // These want x to be at least y + 3, and y to be at least 7 and then a little more.
  apart = Slack { offset: -3.0, slopes: [1.0, -1.0] }
  just = Constraints { ..triangle(), others: [apart, Slack { offset: -7.0, slopes: [0.0, 1.0] }] }
  expect has_peak(just.ceiling(square, -99.0), -5.0, [10.0, 7.0])

  over = Constraints { ..just, others: [apart, Slack { offset: -7.001, slopes: [0.0, 1.0] }] }
  expect over.ceiling(square, -99.0).margin == -F64.infinity()
}

test "a bonus for lowering breaks a tie" {
  ridge = Constraints {
    margins: [
      Slack { offset: 1.0, slopes: [1.0, -1.0] },
      Slack { offset: 5.0, slopes: [-1.0, 1.0] },
    ],
    lowering_bonus: 1e-9,
  }

  expect has_peak(ridge.ceiling(square, 0.0), 3.0, [2.0, 0.0])
}

test "with no weight on any margin, nothing is ruled out" {
  expect triangle().weighted_ceiling(square, [0.0, 0.0, 0.0]) == F64.infinity()
}

type Small = Int where -9 <= it <= 9
type Rows = List<[Small; 3]> where 1 <= it.size <= 6

fn Constraints.margin_at(self, point: [F64]) -> F64 {
  @margins.map(slack => slack.at(point)).min() else panic("no margins")
}

test "no point is over the ceiling, and the guess reaches it" (rows: Rows, wanted: Small) {
  constraints = Constraints {
    margins: rows.map(row => Slack { offset: F64(row[0]), slopes: [F64(row[1]), F64(row[2])] }),
    others: [Slack { offset: 14.0, slopes: [-1.0, -1.0] }],
  }

  hasty = constraints.ceiling(square, F64(wanted))
  exact = constraints.ceiling(square, -F64.infinity())
  expect (constraints.margin_at(exact.guess) - exact.margin).abs() < 1e-5
  lowered = Constraints { ..constraints, lowering_bonus: 0.5 }.ceiling(square, F64(wanted))
  expect lowered.margin >= exact.margin - 1e-5
  for x in 0..=10 {
    for y in 0..=min(10, 14 - x) {
      expect constraints.margin_at([F64(x), F64(y)]) <= min(hasty.margin, exact.margin)
    }
  }
}

test "a box is kept if a point meets the others, and only if its guess does" (rows: Rows) {
  others = rows.map(row => Slack { offset: F64(3 * row[0]), slopes: [F64(row[1]), F64(row[2])] })
  constraints = Constraints { ..triangle(), others }
  ceiling = constraints.ceiling(square, -99.0)
  if ceiling.margin >= -99.0 { expect others.all(slack => slack.at(ceiling.guess) > -1e-5) }

  for x in 0..=10 {
    for y in 0..=10 {
      point = [F64(x), F64(y)]
      if others.any(slack => slack.at(point) < 0.0) { continue }
      expect constraints.margin_at(point) <= ceiling.margin
    }
  }
}

// Otherwise a search would go on splitting a box that has nothing to find.
test "a box is only kept if its guess has the wanted margin" (rows: Rows, wanted: Small) {
  constraints = Constraints {
    margins: rows.map(row => Slack { offset: F64(row[0]), slopes: [F64(row[1]), F64(row[2])] }),
    lowering_bonus: each(0.0, 0.01, 0.5, 3.0),
  }

  ceiling = constraints.ceiling(square, F64(wanted))
  if ceiling.margin >= F64(wanted) {
    expect constraints.margin_at(ceiling.guess) > F64(wanted) - 1e-5
  }
}

test "the simplex method doesn't stop early at a ceiling that's just what's wanted" {
  constraints = Constraints {
    margins: [
      Slack { offset: 2.0, slopes: [0.0, 2.0] },
      Slack { offset: 2.0, slopes: [-4.0, 8.0] },
      Slack { offset: 4.0, slopes: [1.0, -8.0] },
    ],
  }

  expect constraints.ceiling(square, 3.0).margin < 3.0
}
