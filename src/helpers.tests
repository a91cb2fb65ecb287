// Helpers that several test files share.
import ./chain { Checkpoint, CheckpointId, Tree }
import ./offices { Office, OfficeId, Roster, Weight }
import ./votes { Link, SigningKey }

// The offices are named o0, o1 and so on.
pub fn roster_of(weights: [Weight]) -> Roster {
  var roster = Roster()
  for id, weight in weights { roster.add(Office { name: "o{id}", weight }) }
  roster
}

// A line of empty checkpoints above `root`. Each proposer makes a different line.
pub fn branch(root: CheckpointId, length: Size, proposer: OfficeId = 0) -> List<Checkpoint> {
  var line = List<Checkpoint>()
  for _ in 0..length {
    line.push(Checkpoint(line.last()?.id else root, proposer, []))
  }

  line
}

pub fn tree_of(checkpoints: [Checkpoint]) -> Tree {
  var tree = Tree()
  for checkpoint in checkpoints { tree.add(checkpoint) }
  tree
}

// A link between made-up checkpoints at these heights. Each fork has different checkpoints.
pub fn link_at(source: Size, target: Size, fork: u8 = 0) -> Link {
  Link {
    source: CheckpointId { height: source, digest: [fork; 32] },
    target: CheckpointId { height: target, digest: [fork; 32] },
  }
}

pub fn key_of(office: OfficeId) -> SigningKey {
  var keys = votes.issue_keys(office + 1)
  keys.remove(office)
}
