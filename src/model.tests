// The spec's sentences on finality, worked out from scratch from the checkpoints and the votes.
import ./chain { CheckpointId, genesis }
import ./helpers { World }
import ./votes { Link }

fn parent_of(world: World, id: CheckpointId) -> CheckpointId? {
  world.checkpoints.first_where(checkpoint => checkpoint.id == id)?.parent
}

fn is_above(world: World, id: CheckpointId, ancestor: CheckpointId) -> Bool {
  parent = parent_of(world, id) else return false
  parent == ancestor or is_above(world, parent, ancestor)
}

pub fn justifies(world: World, link: Link) -> Bool {
  voters = Set.of(world.cast.filter(vote => vote.link == link).map(vote => vote.office))
  3 * voters.keys().sum(office => world.weights[office]) >= 2 * world.weights.sum()
    and is_above(world, link.target, link.source)
    and is_justified(world, link.source)
}

pub fn is_justified(world: World, id: CheckpointId) -> Bool {
  id == genesis or world.cast.any(vote => vote.link.target == id and justifies(world, vote.link))
}

pub fn is_final(world: World, id: CheckpointId) -> Bool {
  world.cast.any(vote => {
    vote.link.source == id
      and parent_of(world, vote.link.target) == id
      and justifies(world, vote.link)
  })
}

// Each pair of final checkpoints on different branches, with the lower one first.
pub fn conflicts(world: World) -> List<(CheckpointId, CheckpointId)> {
  finals = world.checkpoints.map(checkpoint => checkpoint.id).filter(id => is_final(world, id))
  finals.flat_map(high => {
    finals
      .filter(low => low != high and low.height <= high.height and not is_above(world, high, low))
      .map(low => (low, high))
  })
}
