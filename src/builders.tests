// Builds the small values that tests start from. The random ones are in generators.tests.
import ./chain { Checkpoint, CheckpointId, Tree }
import ./offices { Office, OfficeId, Quorum, Roster, Weight, two_thirds }
import ./record { Record }
import ./titles { Title, Titles, Transfer }
import ./votes { Link, SigningKey, Vote }

// The offices are named o0, o1 and so on.
pub fn roster_of(weights: [Weight], quorum: Quorum = two_thirds) -> Roster {
  var roster = Roster()
  roster.set_quorum(quorum)
  for id, weight in weights { roster.add(Office { name: "o{id}", weight }) }
  roster
}

// A line of empty checkpoints above `root`. Each proposer makes a different line.
pub fn branch(root: CheckpointId, length: Size, proposer: OfficeId = 0) -> List<Checkpoint> {
  var line = List<Checkpoint>()
  for _ in 0..length {
    line.push(Checkpoint(line.last()?.id else root, proposer, []))
  }

  line
}

pub fn tree_of(checkpoints: [Checkpoint]) -> Tree {
  var tree = Tree(chain.genesis)
  for checkpoint in checkpoints { tree.add(checkpoint) }
  tree
}

// A link between made-up checkpoints at these heights. Each fork has different checkpoints.
pub fn link_at(source: Size, target: Size, fork: u8 = 0) -> Link {
  Link {
    source: CheckpointId { height: source, digest: [fork; 32] },
    target: CheckpointId { height: target, digest: [fork; 32] },
  }
}

pub fn key_of(office: OfficeId) -> SigningKey {
  var keys = votes.issue_keys(office + 1)
  keys.remove(office)
}

// The votes of these offices for one link.
pub fn votes_for(voters: [OfficeId], source: CheckpointId, target: CheckpointId) -> List<Vote> {
  voters.map(office => key_of(office).sign(Link { source, target }))
}

pub fn record_of(weights: [Weight], checkpoints: [Checkpoint], cast: [Vote]) -> Record {
  var record = Record(roster_of(weights))
  for checkpoint in checkpoints { _ = record.add_checkpoint(checkpoint) }
  for vote in cast { _ = record.add_vote(vote) }
  record
}

// A sale of the parcel "mill".
pub fn sale(number: Int, seller: Str, buyer: Str) -> Transfer {
  Transfer { number, parcel: "mill", kind: :sale(seller), buyer }
}

pub fn award(number: Int, claimant: Str) -> Transfer {
  Transfer { number, parcel: "mill", kind: :award, buyer: claimant }
}

// Titles with no parcel but the mill, and nothing decided.
pub fn mill(take title: Title) -> Titles { Titles { owners: Map.of_pairs([("mill", title)]) } }
