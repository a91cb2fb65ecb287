import random
import ./builders { branch, key_of, mill, roster_of, sale, votes_for }
import ./chain { genesis }
import ./generators { free_for_all }

// The first of three equal offices.
fn first_office() -> Node { Node(roster_of([1, 1, 1]), key_of(0)) }

fn Node.hear(edit self, checkpoints: [Checkpoint]) {
  for checkpoint in checkpoints { @receive(:checkpoint(checkpoint)) }
}

// The other two offices vote for a link.
fn Node.hear_votes(edit self, source: CheckpointId, target: CheckpointId) {
  for vote in votes_for([1, 2], source, target) { @receive(:vote(vote)) }
}

fn Node.mill_title(self) -> titles.Title { @titles(mill(:owned("ada"))).owners["mill"] }

test "a sale changes the title when its batch is final, and not when it's only justified" {
  var node = first_office()
  node.receive(:transfer(Lodging { transfer: sale(1, "ada", "bo") }))
  first = node.propose(1)[0]
  node.hear([first])
  node.hear_votes(genesis, first.id)
  expect node.anchor == first.id and node.mill_title() == :owned("ada")

  second = node.propose(2)[0]
  expect second.batch.is_empty()
  node.hear([second])
  node.hear_votes(first.id, second.id)
  expect node.head == first.id and node.mill_title() == :owned("bo")
}

test "an office moves up through all that one late checkpoint makes final" {
  line = branch(genesis, 4)
  var node = first_office()
  node.hear(line[1..])
  for checkpoint in reverse line { node.hear_votes(checkpoint.parent, checkpoint.id) }
  expect node.head == genesis
  node.hear(line[..1])
  expect node.head == line[2].id and node.anchor == line[3].id
}

// This runs out of time if the search walks down to the gap from every height.
test "an office quickly passes over a long branch whose start is missing" {
  var node = first_office()
  node.hear(branch(genesis, 100_000, proposer: 1)[1..])
  expect node.propose(100_000)[0].parent == genesis
}

test "an office proposes only what's missing, and votes once in a round" {
  var node = first_office()
  expect node.vote(3) is none
  proposed = node.propose(3)
  expect proposed.map(checkpoint => checkpoint.id.height) == [1, 2, 3]
  node.hear(proposed)
  expect node.propose(3).is_empty()
  expect node.vote(3)?.link == Link { source: genesis, target: proposed[2].id }
  node.hear(branch(genesis, 3, proposer: 1))
  expect node.vote(3) is none
}

test "an office extends the longest branch, and votes only at the round's height" {
  (short, long) = (branch(genesis, 1, proposer: 1), branch(genesis, 2, proposer: 2))
  var node = first_office()
  node.hear(short + long)
  expect node.propose(3).map(checkpoint => checkpoint.parent) == [long[1].id]
  expect node.vote(1)?.link.target.height == 1
}

test "an office leaves a longer branch for a justified one, and takes its transfers along" {
  var node = first_office()
  node.receive(:transfer(Lodging { transfer: sale(1, "ada", "bo") }))
  node.hear(node.propose(3))
  other = branch(genesis, 1, proposer: 1)
  node.hear(other)
  node.hear_votes(genesis, other[0].id)
  proposed = node.propose(4)
  expect proposed[0].parent == other[0].id
  expect proposed.map(checkpoint => checkpoint.batch.size) == [1, 0, 0]
}

test "an office that has to give up its branch builds on the highest justified checkpoint left" {
  (ours, theirs) = (branch(genesis, 4, proposer: 1), branch(genesis, 5, proposer: 2))
  var node = first_office()
  node.hear(ours + theirs)
  node.hear_votes(genesis, theirs[4].id)
  node.hear_votes(genesis, ours[0].id)
  node.hear_votes(ours[0].id, ours[3].id)
  expect node.anchor == theirs[4].id

  node.hear_votes(ours[0].id, ours[1].id)
  expect node.head == ours[0].id and node.anchor == ours[3].id
}

test "of two justified checkpoints at one height, an office stays with the first" {
  (ours, theirs) = (branch(genesis, 1, proposer: 1), branch(genesis, 1, proposer: 2))
  (first, second) = each((ours[0].id, theirs[0].id), (theirs[0].id, ours[0].id))
  var node = first_office()
  node.hear(ours + theirs)
  node.hear_votes(genesis, first)
  node.hear_votes(genesis, second)
  expect node.anchor == first
}

test "an office keeps its history when a conflicting one becomes final" {
  (ours, theirs) = (branch(genesis, 2, proposer: 1), branch(genesis, 4, proposer: 2))
  var node = first_office()
  node.hear(ours + theirs)
  node.hear_votes(genesis, ours[0].id)
  node.hear_votes(ours[0].id, ours[1].id)
  node.hear_votes(genesis, theirs[2].id)
  node.hear_votes(theirs[2].id, theirs[3].id)
  expect node.record.standing.finalized.has(theirs[2].id)
  expect node.head == ours[0].id and node.anchor == ours[1].id
}

test "an office that starts afresh builds on the new root, by the weights that are left" {
  var node = first_office()
  node.receive(:transfer(Lodging { transfer: sale(1, "ada", "bo") }))
  node.hear(node.propose(5))
  expect node.vote(5) is not none

  undecided = [Lodging { transfer: sale(2, "ada", "cy") }]
  decided: Decided = Frozen.of(Map())
  node.start_afresh(roster_of([1, 1, 1]).without([1, 2], rounds_before: 5), decided, undecided)
  expect node.head == CheckpointId { height: 5, digest: [0; 32] }
  for round in 6..=7 {
    proposed = node.propose(round)
    expect proposed.size == 1
    node.hear(proposed)
    if node.vote(round) is some(vote) { node.receive(:vote(vote)) }
  }

  expect node.head.height == 6 and node.mill_title() == :owned("cy")
}

test "whatever an office hears, and whenever it's asked, its votes are lawful" (seed: Int) {
  var rng = random.new(seed)
  world = free_for_all(edit rng)
  var messages = world.checkpoints.map(each => Message.checkpoint(each))
    + world.cast.map(each => Message.vote(each))
  rng.shuffle(edit messages)

  var node = Node(roster_of(world.weights), key_of(world.weights.size)), cast = List<Link>()
  for message in messages {
    node.receive(message)
    if node.vote(rng.below(8)) is some(vote) { cast.push(vote.link) }
  }

  expect cast.all(a => cast.all(b => votes.offense(a, b) is none))
}
