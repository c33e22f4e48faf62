// The spins that are left after a merge, given each eddy's spin and its distance from the edge.
fn after_merging(eddies: [(Int, F64)]) -> List<Int> {
  var wake = Wake(:air)
  for (spin, x) in eddies { wake.shed(spin, Vector(x, 0.0), 0.1) }
  merge_distant(edit wake, Vector {})
  wake.eddies.map(eddy => eddy.spin)
}

expect after_merging([]).is_empty()
expect after_merging([(2, 5.0), (3, 5.0), (4, 5.0)]) == [5, 4]

test "neighbors merge only if both are distant" {
  expect after_merging([(2, 0.5), (3, 0.52)]) == [2, 3]
  expect after_merging([(2, 0.59), (3, 0.61)]) == [2, 3]
  expect after_merging([(2, 0.61), (3, 0.59)]) == [2, 3]
  expect after_merging([(2, 0.61), (3, 0.63)]) == [5]
}

test "a wider gap is bridged further away" {
  expect after_merging([(2, 2.0), (-3, 2.5)]) == [2, -3]
  expect after_merging([(2, 20.0), (-3, 20.5)]) == [-1]
}

test "a crowded wake makes room even if its eddies are far apart" {
  spread_out = List.filled_by(crowded, i => (1, 2.0 * 1.2.powi(i)))
  expect after_merging(spread_out[1..]).size == crowded - 1
  expect after_merging(spread_out).size == crowded - 1
}
