import ./builders { key_of, link_at, roster_of }

test "support is counted by weight, for each link apart" {
  var tally = Tally(roster_of([3, 1, 1, 1]))
  for office in 1..4 { tally.add(key_of(office).sign(link_at(0, 2))) }
  tally.add(key_of(0).sign(link_at(1, 2)))
  expect not tally.has_quorum(link_at(0, 2)) and not tally.has_quorum(link_at(1, 2))
  tally.add(key_of(1).sign(link_at(1, 2)))
  expect tally.has_quorum(link_at(1, 2))
}

test "a repeated vote and a stranger's vote add nothing" {
  var tally = Tally(roster_of([1, 1, 1]))
  for office in [0, 0, 3] { tally.add(key_of(office).sign(link_at(0, 1))) }
  expect not tally.has_quorum(link_at(0, 1))
  expect tally.votes.size == 1
}
