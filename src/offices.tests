import ./helpers { roster_of }

test "exactly two-thirds is enough, and nothing is rounded" {
  expect roster_of([1, 1, 1]).is_two_thirds(2)
  expect not roster_of([1, 1, 1]).is_two_thirds(1)
  expect roster_of([5, 5]).is_two_thirds(7)
  expect not roster_of([5, 5]).is_two_thirds(6)
}

test "the total may be as large as an Int, but no larger" {
  var roster = roster_of([Int.max_value() - 1, 1])
  expect roster.is_two_thirds(Int.max_value() - 1)
  expect roster.add(Office { name: "extra", weight: 1 }) fails TooHeavy {}
  expect roster.offices.size == 2
}
