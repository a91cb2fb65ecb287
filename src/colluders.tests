import ./builders { key_of, link_at }

test "the colluders on a side back every link, until they're expelled" {
  var colluders = Colluders()
  for office in [1, 2, 3] { colluders.add(key_of(office)) }
  (left, right) = (link_at(0, 1), link_at(0, 1, fork: 1))
  expect colluders.back([2, 0, 1], [left, right]).map(vote => (vote.office, vote.link))
    == [(2, left), (2, right), (1, left), (1, right)]

  colluders.expel([2])
  expect colluders.back([2, 0, 1], [left]).map(vote => vote.office) == [1]
}
