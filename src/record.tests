import random
import ./builders { branch, record_of, roster_of, sale, votes_for }
import ./chain { genesis }
import ./generators { free_for_all }
import ./model

test "a checkpoint is final once its direct child is justified from it" {
  line = branch(genesis, 2)
  (first, second) = (line[0].id, line[1].id)
  cast = votes_for([0, 1], genesis, first) + votes_for([0], first, second)
  var record = record_of([1, 1, 1], line, cast)
  expect record.standing.justified.keys() == [first]
  expect not record.standing.finalized.has(first)

  expect record.add_vote(votes_for([2], first, second)[0])
    == [Link { source: first, target: second }]
  expect record.standing.finalized.has(first) and not record.standing.finalized.has(second)
}

test "a link that skips a height justifies its target, but makes nothing final" {
  line = branch(genesis, 3)
  cast = votes_for([0], genesis, line[0].id) + votes_for([0], line[0].id, line[2].id)
  standing = record_of([1], line, cast).standing
  expect standing.justified.keys() == [line[0].id, line[2].id]
  expect not standing.finalized.has(line[0].id)
}

test "a link from an unjustified source, or across branches, counts for nothing" {
  left = branch(genesis, 2, proposer: 0)
  right = branch(genesis, 2, proposer: 1)
  cast = votes_for([0], genesis, left[0].id)
    + votes_for([0], left[0].id, right[1].id)
    + votes_for([0], right[0].id, right[1].id)
  standing = record_of([1], left + right, cast).standing
  expect standing.justified.keys() == [left[0].id]
  expect not standing.finalized.has(left[0].id)
}

test "each final history is listed once, as far as it's final" {
  sales = List.filled_by(4, number => sale(number, "ada", "bo"))
  trunk = Checkpoint(genesis, 0, [sales[0]])
  (left, right) = (Checkpoint(trunk.id, 0, [sales[1]]), Checkpoint(trunk.id, 0, [sales[2]]))
  all = [trunk, left, right, Checkpoint(left.id, 0, [sales[3]]), Checkpoint(right.id, 0, [])]
  record = record_of([1], all, all.flat_map(each => votes_for([0], each.parent, each.id)))
  expect record.final_histories() == [[sales[0], sales[1]], [sales[0], sales[2]]]
}

type Arrival = checkpoint(Checkpoint) | vote(Vote)

test "a record agrees with the model, in any order and with everything sent twice" (seed: Int) {
  var rng = random.new(seed)
  world = free_for_all(edit rng)
  var arrivals = world.checkpoints.map(each => Arrival.checkpoint(each))
    + world.cast.map(each => Arrival.vote(each))
  arrivals += copy arrivals
  rng.shuffle(edit arrivals)

  var record = Record(roster_of(world.weights)), reported = List<Link>()
  for arrival in arrivals {
    reported += match arrival {
      :checkpoint(checkpoint) => record.add_checkpoint(checkpoint)
      :vote(vote) => record.add_vote(vote)
    }
  }

  for checkpoint in world.checkpoints {
    expect record.standing.justified.has(checkpoint.id) == model.is_justified(world, checkpoint.id)
    expect record.standing.finalized.has(checkpoint.id) == model.is_final(world, checkpoint.id)
  }

  for vote in world.cast {
    expect reported.count(link => link == vote.link)
      == if model.justifies(world, vote.link) { 1 } else { 0 }
  }
}
