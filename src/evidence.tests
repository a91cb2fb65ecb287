import ./builders { key_of, link_at, record_of, roster_of }
import ./combined { combine }

// Each list has the votes in one record, of three offices with equal weights.
fn accused_by(lists: [List<Vote>]) -> Map<OfficeId, Accusation> {
  accuse(combine(roster_of([1, 1, 1]), lists.map(cast => record_of([1, 1, 1], [], cast))).tally)
}

test "an offense that no single record shows comes out when they're combined" {
  (first, second) = (key_of(1).sign(link_at(0, 1)), key_of(1).sign(link_at(0, 1, fork: 1)))
  expect accused_by([[first]]).is_empty() and accused_by([[second]]).is_empty()
  accusations = accused_by([[first], [second]])
  expect accusations.keys() == [1]
  expect accusations[1] == Accusation { offense: :double_vote, first, second }
}

test "a span is found among lawful votes" {
  cast =
    [link_at(0, 1), link_at(2, 3), link_at(1, 2), link_at(1, 5)].map(link => key_of(2).sign(link))
  expect accused_by([cast])[2]
    == Accusation { offense: :spanning_vote, first: cast[1], second: cast[3] }
}

test "nobody is accused for one vote in two records, or for another office's vote" {
  vote = key_of(0).sign(link_at(1, 2))
  others = [key_of(1).sign(link_at(0, 2)), key_of(2).sign(link_at(0, 3))]
  expect accused_by([[vote], [vote] + others]).is_empty()
}
