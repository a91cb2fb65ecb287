import ./builders { roster_of }

test "exactly two-thirds is enough, and nothing is rounded" {
  expect roster_of([1, 1, 1]).is_quorum(2)
  expect not roster_of([1, 1, 1]).is_quorum(1)
  expect roster_of([5, 5]).is_quorum(7)
  expect not roster_of([5, 5]).is_quorum(6)
}

test "the total may be as large as an Int, but no larger" {
  var roster = roster_of([Int.max_value() - 1, 1])
  expect roster.is_quorum(Int.max_value() - 1)
  expect roster.add(Office { name: "extra", weight: 1 }) fails TooHeavy {}
  expect roster.offices.size == 2
}

test "an expelled office keeps its place, and its weight leaves the total" {
  roster = roster_of([5, 2, 1, 4]).without([0], rounds_before: 3).without([3], rounds_before: 7)
  expect roster.total == 3 and roster.is_quorum(2)
  expect roster.find("o2") == 2 and roster.rounds_before == 7
}

test "exactly the quorum is enough, however large the weights" {
  quorum = Quorum { numerator: each(667, 750, 999, 1000), denominator: 1000 }
  unit = each(1, Int.max_value() / 1000)
  roster = roster_of([1000 * unit], quorum)
  expect roster.is_quorum(quorum.numerator * unit)
  expect not roster.is_quorum(quorum.numerator * unit - 1)
}

test "after an expulsion, the quorum is the same share of the weight that remains" {
  roster =
    roster_of([5, 5, 10], Quorum { numerator: 3, denominator: 4 }).without([2], rounds_before: 1)
  expect roster.is_quorum(8) and not roster.is_quorum(7)
}
