import ./helpers { roster_of }

test "exactly two-thirds is enough, and nothing is rounded" {
  expect roster_of([1, 1, 1]).is_two_thirds(2)
  expect not roster_of([1, 1, 1]).is_two_thirds(1)
  expect roster_of([5, 5]).is_two_thirds(7)
  expect not roster_of([5, 5]).is_two_thirds(6)
}

test "the total may be as large as an Int, but no larger" {
  var roster = roster_of([Int.max_value() - 1, 1])
  expect roster.is_two_thirds(Int.max_value() - 1)
  expect roster.add(Office { name: "extra", weight: 1 }) fails TooHeavy {}
  expect roster.offices.size == 2
}

test "an expelled office keeps its place, and its weight leaves the total" {
  roster = roster_of([5, 2, 1, 4]).without([0], since: 3).without([3], since: 7)
  expect roster.total == 3 and roster.is_two_thirds(2)
  expect roster.find("o2") == 2 and roster.since == 7
}
