// The spins that are left after a merge, given each eddy's spin and its distance from the edge.
fn after_merging(eddies: [(Int, F64)]) -> List<Int> {
  var wake = Wake(:air)
  for (spin, x) in eddies { wake.shed(spin, Vector(x, 0.0), 0.1) }
  merge_distant(edit wake, Vector {})
  wake.eddies.map(eddy => eddy.spin)
}

expect after_merging([]).is_empty()
expect after_merging([(2, 5.0), (3, 5.0), (4, 5.0)]) == [5, 4]

test "neighbors merge only if both are distant" {
  expect after_merging([(2, 0.5), (3, 0.52)]) == [2, 3]
  expect after_merging([(2, 0.59), (3, 0.61)]) == [2, 3]
  expect after_merging([(2, 0.61), (3, 0.59)]) == [2, 3]
  expect after_merging([(2, 0.61), (3, 0.63)]) == [5]
}

test "a wider gap is bridged further away" {
  expect after_merging([(2, 2.0), (-3, 2.5)]) == [2, -3]
  expect after_merging([(2, 20.0), (-3, 20.5)]) == [-1]
}

test "from 100 eddies up, a wake makes room even if they're far apart" {
  spread_out = List.filled_by(100, i => (1, 2.0 * 1.2.powi(i)))
  expect after_merging(spread_out[1..]).size == 99
  expect after_merging(spread_out).size == 99
}

test "a crowded wake merges its only two distant eddies, but never those beside the surface" {
  beside = List.filled(98, (1, 0.5))
  expect after_merging([(2, -9.0)] + beside + [(3, 9.0)]) == [5] + List.filled(98, 1)
  expect after_merging([(2, -0.5)] + beside + [(3, 9.0)]).size == 100
}

// The claims share `is_distant` with the code, so its 0.6 m is pinned here.
test "an eddy is distant beyond 0.6 m from the tip in any direction, counting its core" {
  (offset, core, expected) = each(
    (Vector(0.0, -0.59), 0.0, false),
    (Vector(0.0, -0.61), 0.0, true),
    (Vector(-0.35, 0.47), 0.0, false),
    (Vector(-0.37, 0.49), 0.0, true),
    (Vector(0.35, 0.0), 0.47, false),
    (Vector(0.37, 0.0), 0.49, true),
    (Vector {}, 0.61, true),
  )

  edge = Vector(3.0, -7.0)
  expect is_distant(Eddy { fluid: :air, spin: 1, position: edge + offset, core }, edge) == expected
}

test "of the pairs that could merge, the closest does, wherever it comes in the wake" {
  expect after_merging([(1, 5.0), (2, 5.1), (4, -5.0), (8, -5.2)]) == [3, 4, 8]
  expect after_merging([(1, 5.0), (2, 5.2), (4, -5.0), (8, -5.1)]) == [1, 2, 12]
  expect after_merging([(1, 5.0), (2, -5.2), (4, -5.0), (8, 5.1)]) == [9, 2, 4]
}

test "eddies that have spread out merge across a wider gap" {
  (core, count) = each((0.1, 2), (1.0, 1))
  var wake = Wake(:water)
  for x in [2.0, 2.5] { wake.shed(1, Vector(x, 0.0), core) }
  merge_distant(edit wake, Vector {})
  expect wake.eddies.size == count
}

test "an eddy doesn't merge with one that's over four times as wide, whichever is older" {
  (core, count) = each((0.049, 2), (0.051, 1), (0.79, 1), (0.81, 2), (500.0, 2))
  var wake = Wake(:air)
  for width in [0.2, core] { wake.shed(1, Vector(2.0, 0.0), width) }
  merge_distant(edit wake, Vector {})
  expect wake.eddies.size == count
}

test "a crowded wake makes room by merging two whirls, and not by giving one to a faded eddy" {
  var wake = Wake(:air)
  wake.shed(7, Vector(2.0, 0.0), 500.0)
  for x in [2.0, -9.0] + List.filled(97, 0.5) { wake.shed(1, Vector(x, 0.0), 0.1) }
  merge_distant(edit wake, Vector {})
  expect wake.eddies.map(eddy => eddy.spin) == [7, 2] + List.filled(97, 1)
}
