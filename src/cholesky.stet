// Solves the equations of a structure, whose stiffness matrix is symmetric.
import math

// The lower triangle L, where L·Lᵀ is the matrix. Row i has i + 1 items.
pub type Factor { rows: List<List<F64>> }

// `entry` is only asked for the lower triangle. Returns none unless the matrix is positive
// definite, which is to say that the structure is stable.
pub fn factor(size: Size, entry: fn(Int, Int) -> F64) -> Factor? {
  var rows = List<List<F64>>()
  for i in 0..size {
    var row = List<F64>()
    row.reserve(i + 1)
    for j, above in rows {
      row.push((entry(i, j) - math.dot(row, above[..j])) / above[j])
    }

    pivot = entry(i, i) - math.dot(row, row)
    if not (pivot > 0.0) { return none }
    row.push(pivot.sqrt())
    rows.push(row)
  }

  Factor { rows }
}

// Returns the movements that these forces cause.
pub fn Factor.solve(self, take forces: List<F64>) -> List<F64> {
  require forces.size == @rows.size

  var values = forces
  for i, row in @rows {
    values[i] = (values[i] - math.dot(row[..i], values[..i])) / row[i]
  }

  for i, row in reverse @rows {
    value = values[i] / row[i]
    values[i] = value
    for j in 0..i { values[j] -= row[j] * value }
  }

  values
}

test "solves a small system" {
  matrix = [[4.0, 2.0, -2.0], [2.0, 10.0, 2.0], [-2.0, 2.0, 6.0]]
  lower = try factor(3, (i, j) => matrix[i][j])
  expect lower.solve([2.0, 28.0, 20.0]) == [1.0, 2.0, 3.0]
}

test "an unstable matrix has no factor" {
  matrix = [[1.0, 2.0], [2.0, 1.0]]
  expect factor(2, (i, j) => matrix[i][j]) is none
}
