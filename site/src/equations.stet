// Solves linear equations by Gauss-Jordan elimination. Each row has a coefficient for every
// unknown, and then the value that they have to add up to.
pub fn solve(take rows: List<List<F64>>) -> List<F64> {
  count = rows.size
  for column in 0..count {
    // The largest pivot loses the least to rounding.
    for i in column + 1..count {
      if rows[i][column].abs() > rows[column][column].abs() { rows.swap(i, column) }
    }

    for i in 0..count {
      if i == column { continue }
      factor = rows[i][column] / rows[column][column]
      for j in column..=count { rows[i][j] -= factor * rows[column][j] }
    }
  }

  List.filled_by(count, i => rows[i][count] / rows[i][i])
}

expect solve([[0.0, 2.0, 6.0], [4.0, 1.0, 11.0]]) == [2.0, 3.0]
