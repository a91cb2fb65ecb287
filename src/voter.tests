import ./builders { key_of, link_at }

test "a voter refuses a second vote at a height, and a span in either direction" {
  var voter = Voter(key_of(0))
  expect voter.vote(link_at(2, 5))?.link == link_at(2, 5)
  expect voter.vote(link_at(2, 5, fork: 1)) is none
  expect voter.vote(link_at(1, 6)) is none
  expect voter.vote(link_at(3, 4)) is none
  expect voter.vote(link_at(2, 6)) is not none
  expect voter.vote(link_at(6, 7)) is not none
}
