fn wake_of(spins: [Int]) -> Wake {
  var wake = Wake(:water)
  for i, spin in spins { wake.shed(spin, Vector(F64(i), 0.0), 0.1) }
  wake
}

fn spins_of(wake: Wake) -> List<Int> { wake.eddies.map(eddy => eddy.spin) }

expect spins_of(wake_of([5, 0, -2])) == [5, -2]
expect wake_of([5, -2, 4]).ledger() == Ledger { clockwise: 9, counterclockwise: -2, bound: -7 }

test "a merged eddy has both spins, and lies nearer to the stronger" {
  var wake = wake_of([3, 7, 1])
  wake.merge(0, 2)
  expect spins_of(wake) == [4, 7]
  expect wake.eddies[0].position == Vector(0.5, 0.0)
}

test "equal and opposite eddies leave nothing when they merge" {
  var wake = wake_of([3, 7, -3])
  wake.merge(0, 2)
  expect spins_of(wake) == [7] and wake.bound_spin == -7
}

test "a full wake gives new spin to its newest eddy" {
  wake = wake_of(List.filled(max_eddies + 2, 3))
  expect wake.eddies.size == max_eddies and spins_of(wake).last() == 9
  expect wake.bound_spin == -3 * (max_eddies + 2)
}

test "new spin that cancels a full wake's newest eddy leaves room for another" {
  var wake = wake_of(List.filled(max_eddies - 1, 1) + [3, -3])
  expect spins_of(wake) == List.filled(max_eddies - 1, 1)
  wake.shed(5, Vector {}, 0.1)
  expect spins_of(wake) == List.filled(max_eddies - 1, 1) + [5]
}
