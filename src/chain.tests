import random
import ./builders { award, branch, sale, tree_of }

// The root until the first expulsion.
pub const genesis = root_at(0)

test "a checkpoint descends from its own branch only" {
  left = branch(genesis, 3, proposer: 0)
  right = branch(left[0].id, 2, proposer: 1)
  tree = tree_of(left + right)
  expect tree.descends_from(left[2].id, genesis)
  expect tree.descends_from(right[1].id, left[0].id)
  expect tree.descends_from(left[1].id, left[1].id)
  expect not tree.descends_from(right[1].id, left[1].id)
  expect not tree.descends_from(left[0].id, left[1].id)
}

test "a checkpoint that arrives before its parent joins the chain when the gap is filled" {
  line = branch(genesis, 3)
  var tree = tree_of([line[2], line[0]])
  expect tree.descendant_at(genesis, 3) is none
  tree.add(line[1])
  expect tree.descendant_at(genesis, 3) == line[2].id
}

test "descent along long branches doesn't depend on the order of arrival" (seed: Int) {
  var rng = random.new(seed)
  trunk = branch(genesis, 40, proposer: 0)
  fork = rng.below(trunk.size)
  limb = branch(trunk[fork].id, 20, proposer: 1)
  var arrivals = trunk + limb
  rng.shuffle(edit arrivals)
  tree = tree_of(arrivals)
  for at, low in trunk {
    expect tree.descends_from(trunk[39].id, low.id)
    expect limb.all(high => tree.descends_from(high.id, low.id) == (at <= fork))
  }
}

test "the choice between two branches doesn't depend on which came first" {
  left = branch(genesis, 2, proposer: 0)
  right = branch(genesis, 2, proposer: 1)
  chosen = tree_of(left + right).descendant_at(genesis, 2)
  expect chosen is not none and chosen == tree_of(right + left).descendant_at(genesis, 2)
  expect tree_of(left + right).descendant_at(left[0].id, 2) == left[1].id
  expect tree_of(left + right).descendant_at(right[0].id, 2) == right[1].id
}

test "in a tie, the branch with the lowest hash is chosen" {
  rivals = List.filled_by(5, proposer => Checkpoint(genesis, proposer, []))
  labels = rivals.map(rival => rival.id.label(Set()))
  expect tree_of(rivals).descendant_at(genesis, 1)?.label(Set()) == labels.min()
}

test "checkpoints that are shown together have different labels, wherever they differ" (
  digest: [u8; 32],
) {
  var shown = Set.of([CheckpointId { height: 1, digest }])
  for at in 0..32 {
    var near = digest
    near[at] ^= 1
    shown.add(CheckpointId { height: 1, digest: near })
  }

  expect Set.of(shown.map(id => id.label(shown))).size == 33
}

test "different batches have different ids" (first: List<Transfer>, second: List<Transfer>) {
  expect (Checkpoint(genesis, 0, first).id == Checkpoint(genesis, 0, second).id)
    == (first == second)
}

test "a checkpoint's hash is of exactly this text" {
  text = concat([
    `[{"height":0,"digest":"AAAAAAAAAAAAAAAAAAAAAAAAAAAAAAAAAAAAAAAAAAA="},3,[`,
    `{"number":7,"parcel":"mill","seller":"ada","buyer":"bo"},`,
    `{"number":8,"parcel":"mill","seller":"","buyer":"cy"}]]`,
  ])
  expect Checkpoint(genesis, 3, [sale(7, "ada", "bo"), award(8, "cy")]).id.digest
    == sha256.sha256(text)
}

// The audit's proof supposes this.
test "different parents give different ids" (first: [u8; 32], second: [u8; 32], height: u8) {
  ids = [first, second].map(digest => Checkpoint(CheckpointId { height, digest }, 0, []).id)
  expect (ids[0] == ids[1]) == (first == second)
}

test "a branch's transfers are listed oldest first, without those of other branches" {
  sales = List.filled_by(4, number => sale(number, "ada", "bo"))
  first = Checkpoint(genesis, 0, [sales[0], sales[1]])
  second = Checkpoint(first.id, 0, [sales[2]])
  tree = tree_of([first, Checkpoint(first.id, 1, [sales[3]]), second])
  expect tree.transfers_between(genesis, second.id) == sales[..3]
  expect tree.transfers_between(first.id, second.id) == [sales[2]]
  expect tree.transfers_between(second.id, second.id).is_empty()
}
