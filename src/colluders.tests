import ./builders { key_of, link_at }

// Each vote's signer and link, and the office that it's handed to.
fn Colluders.handed(
  self,
  side: Side,
  voters: [(Link, OfficeId)],
) -> List<(OfficeId, Link, OfficeId)> {
  var handed = List<(OfficeId, Link, OfficeId)>()
  @back(side, Map.of_pairs(voters), (to, vote) => handed.push((vote.office, vote.link, to)))
  handed
}

test "the colluders on a side back every link, until they're expelled" {
  var colluders = Colluders()
  for office in [1, 2, 3] { colluders.add(key_of(office)) }
  (left, right) = (link_at(0, 1), link_at(0, 1, fork: 1))
  expect colluders.handed([2, 0, 1, 4], [(left, 0), (right, 4)])
    == [(2, left, 0), (2, right, 4), (1, left, 0), (1, right, 4)]

  colluders.expel([2])
  expect colluders.handed([2, 0, 1], [(left, 0)]) == [(1, left, 0)]
}
