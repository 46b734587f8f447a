// Solves linear equations whose matrix is symmetric and positive definite.
import ./vectors { dot }

// Below this part of its diagonal, a pivot has lost too many digits to be trusted. At 1e-9, some
// loads were wrong in their seventh digit.
const least_pivot = 1e-6

// The rows of L, each up to its diagonal, where the matrix is L times its transpose.
pub type Factor { rows: List<List<F64>> }

// Returns none if the matrix is singular, or too close to it.
pub fn factor(matrix: [List<F64>]) -> Factor? {
  var rows = List<List<F64>>()
  for i, given in matrix {
    var row = solve_lower(rows, given[..i])
    pivot = given[i] - dot(row, row)
    if not (pivot > least_pivot * given[i]) { return none }
    row.push(pivot.sqrt())
    rows.push(row)
  }

  Factor { rows }
}

pub fn Factor.solve(self, right_side: [F64]) -> List<F64> {
  var unknowns = solve_lower(@rows, right_side)
  for i, row in reverse @rows {
    unknowns[i] /= row[i]
    for j in 0..i { unknowns[j] -= row[j] * unknowns[i] }
  }

  unknowns
}

fn solve_lower(rows: [List<F64>], right_side: [F64]) -> List<F64> {
  var unknowns = List<F64>()
  for i, row in rows {
    unknowns.push((right_side[i] - dot(row[..i], unknowns)) / row[i])
  }

  unknowns
}

test "a factor solves three equations" {
  matrix: List<List<F64>> = [[4.0, 12.0, -16.0], [12.0, 37.0, -43.0], [-16.0, -43.0, 98.0]]
  expect factor(matrix)?.solve([-20.0, -43.0, 192.0]) == [1.0, 2.0, 3.0]
}

test "a matrix that's nearly singular has no factor" {
  matrix: List<List<F64>> = [[1.0, 1.0], [1.0, 1.0 + 1e-12]]
  expect factor(matrix) is none
}
