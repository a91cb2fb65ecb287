import ./builders { link_at }

test "two different votes at one height are an offense" {
  expect offense(link_at(0, 2), link_at(0, 2, fork: 1)) == :double_vote
  expect offense(link_at(0, 2), link_at(1, 2)) == :double_vote
}

test "a vote that spans another is an offense, whichever came first" {
  expect offense(link_at(0, 3), link_at(1, 2)) == :spanning_vote
  expect offense(link_at(1, 2), link_at(0, 3)) == :spanning_vote
}

test "votes that repeat, share a source, overlap or follow each other are allowed" {
  expect offense(link_at(1, 2), link_at(1, 2)) is none
  expect offense(link_at(1, 2), link_at(1, 5, fork: 1)) is none
  expect offense(link_at(0, 2), link_at(1, 3)) is none
  expect offense(link_at(0, 1), link_at(1, 2)) is none
}
