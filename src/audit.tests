import random
import ./builders { branch, record_of, roster_of, votes_for }
import ./chain { Checkpoint, genesis }
import ./generators { free_for_all }
import ./model { World }

// A record of three equal offices, in which these voters have made `id` final by way of `child`.
fn finalizing(
  voters: [OfficeId],
  line: [Checkpoint],
  id: CheckpointId,
  child: CheckpointId,
) -> Record {
  record_of([1, 1, 1], line, votes_for(voters, genesis, id) + votes_for(voters, id, child))
}

test "a conflict at one height names the third that voted on both sides" {
  (left, right) = (branch(genesis, 2, proposer: 0), branch(genesis, 2, proposer: 2))
  audit = examine(roster_of([1, 1, 1]), [
    finalizing([0, 1], left, left[0].id, left[1].id),
    finalizing([1, 2], right, right[0].id, right[1].id),
  ])

  expect audit.conflict == Conflict { low: left[0].id, high: right[0].id }
  expect audit.accusations.keys() == [1] and audit.accused_weight == 1
  expect audit.accusations[1].offense == :double_vote
}

test "a conflict with no double vote shows a span" {
  (left, right) = (branch(genesis, 2, proposer: 0), branch(genesis, 4, proposer: 2))
  audit = examine(roster_of([1, 1, 1]), [
    finalizing([1, 2], right, right[2].id, right[3].id),
    finalizing([0, 1], left, left[0].id, left[1].id),
  ])

  expect audit.conflict?.low == left[0].id
  expect audit.accusations.keys() == [1]
  expect audit.accusations[1].offense == :spanning_vote
}

// A record in which these voters have backed every link of a line from the genesis.
fn backing(voters: [OfficeId], line: [Checkpoint]) -> Record {
  record_of([1, 1, 1], line, line.flat_map(each => votes_for(voters, each.parent, each.id)))
}

test "of several conflicts, the lowest is reported" {
  (left, right) = (branch(genesis, 4, proposer: 0), branch(genesis, 4, proposer: 2))
  found = examine(roster_of([1, 1, 1]), [backing([0, 1], left), backing([1, 2], right)]).conflict
  expect found?.low == left[0].id and found?.high == right[0].id
}

test "a conflict is shown with the nearest final checkpoint below it" {
  (left, right) = (branch(genesis, 3, proposer: 0), branch(genesis, 5, proposer: 2))
  records = [backing([0, 1], left), finalizing([1, 2], right, right[3].id, right[4].id)]
  found = examine(roster_of([1, 1, 1]), records).conflict
  expect found?.low == left[1].id and found?.high == right[3].id
}

test "a conflict is shown with a rival at its own height, whichever record comes first" {
  (left, right) = (branch(genesis, 4, proposer: 0), branch(genesis, 4, proposer: 2))
  var records = [backing([0, 1], left), finalizing([1, 2], right, right[2].id, right[3].id)]
  if each(false, true) { records.reverse() }
  found = examine(roster_of([1, 1, 1]), records).conflict
  expect found?.low.height == 3 and found?.high.height == 3
}

test "an office that has only fallen behind is no conflict" {
  line = branch(genesis, 4)
  audit = examine(roster_of([1, 1, 1]), [
    finalizing([0, 1], line[..2], line[0].id, line[1].id),
    record_of(
      [1, 1, 1],
      line,
      votes_for([0, 1], genesis, line[0].id)
        + votes_for([0, 1], line[0].id, line[2].id)
        + votes_for([0, 1], line[2].id, line[3].id),
    ),
  ])

  expect audit.conflict is none and audit.accusations.is_empty()
}

test "no records show nothing" {
  expect examine(roster_of([1]), [])
    == Audit { conflict: none, accusations: Map(), accused_weight: 0 }
}

fn expect_model_audit(seed: Int) {
  var rng = random.new(seed)
  world = free_for_all(edit rng)
  parts = List.filled_by(2, _ => world.cast.filter(_ => rng.chance(0.9)))
  records = parts.map(cast => record_of(world.weights, world.checkpoints, cast))
  audit = examine(roster_of(world.weights), records)

  cast = parts[0] + parts[1]
  has_conflict = not model.conflicts(World { ..world, cast }).is_empty()
  expect (audit.conflict is not none) == has_conflict
  if has_conflict { expect 3 * audit.accused_weight >= world.weights.sum() }

  for office in 0..world.weights.size {
    is_guilty = cast.any(a => a.office == office and cast.any(b => model.breaks_a_rule(a, b)))
    expect audit.accusations.has(office) == is_guilty
  }
}

test "the audit finds every conflict and every offender that trying all pairs does" (seed: Int) {
  expect_model_audit(seed)
}

test "the audit finds a conflict that takes votes from both records" { expect_model_audit(65474) }

test "the conflict doesn't depend on which record holds each vote and checkpoint" {
  var conflicts = 0
  for seed in 0..500 {
    var rng = random.new(seed)
    world = free_for_all(edit rng)
    var records = List.filled(rng.between(1, 4), Record(roster_of(world.weights)))
    for checkpoint in world.checkpoints {
      _ = records[rng.below(records.size)].add_checkpoint(checkpoint)
    }

    for vote in world.cast { _ = records[rng.below(records.size)].add_vote(vote) }

    lowest = model.conflicts(world).map(((_, high)) => high.height).min()
    expect examine(roster_of(world.weights), records).conflict?.high.height == lowest
    if lowest is not none { conflicts += 1 }
  }

  expect conflicts >= 10
}
