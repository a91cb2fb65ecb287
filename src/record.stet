// One office's record: the checkpoints and votes that it has received, and which checkpoints those
// justify and make final. The answer doesn't depend on the order in which they came.
import ./chain { Checkpoint, CheckpointId, Tree, descends, root_at }
import ./offices { OfficeId, Roster }
import ./tally { Tally, has_voted, is_backed }
import ./titles { Transfer }
import ./votes { Link, Vote }

// Each justified or final checkpoint is kept with the link that made it so. The root needs none.
pub data Standing {
  root: CheckpointId,
  justified: Map<CheckpointId, Link> = Map(),
  finalized: Map<CheckpointId, Link> = Map(),

  // Links that have a quorum, and aren't counted yet. One is parked under its source until that's
  // justified, and then waits for any checkpoint that's missing.
  parked: Map<CheckpointId, List<Link>> = Map(),
  waiting: List<Link> = [],
}

pub type Record {
  pub readonly tree: Tree,
  pub readonly tally: Tally,
  pub readonly standing: Standing,
}
  claim @tree.root == root_at(@tally.roster.rounds_before) and @standing.root == @tree.root
  // Nothing is justified or final without the votes for it, and nothing that has them is left out.
  claim is_earned(@standing, @tree, @tally)
  claim every link: Link {
    if justifies(@standing, @tree, @tally, link) { is_counted(@standing, link) }
  }
  claim is_tracked(@standing, @tally)

pub spec fn is_justified(standing: Standing, id: CheckpointId) -> Bool {
  id == standing.root or standing.justified.has(id)
}

pub spec fn is_final(standing: Standing, id: CheckpointId) -> Bool {
  id == standing.root or standing.finalized.has(id)
}

// A quorum voted for the link, and it leads from a justified checkpoint to a descendant of it.
pub spec fn justifies(standing: Standing, tree: Tree, tally: Tally, link: Link) -> Bool {
  is_backed(tally, link)
    and is_justified(standing, link.source)
    and descends(tree, link.target, link.source)
}

pub spec fn is_direct(link: Link) -> Bool { link.target.height == link.source.height + 1 }

pub spec fn is_earned(standing: Standing, tree: Tree, tally: Tally) -> Bool {
  (every id, link in standing.justified {
    link.target == id and justifies(standing, tree, tally, link)
  })
    and (every id, link in standing.finalized {
      link.source == id and is_direct(link) and justifies(standing, tree, tally, link)
    })
}

// The link's target is justified, and its source is final if the target is its direct child.
pub spec fn is_counted(standing: Standing, link: Link) -> Bool {
  is_justified(standing, link.target) and (not is_direct(link) or is_final(standing, link.source))
}

spec fn is_parked(standing: Standing, link: Link) -> Bool {
  not is_justified(standing, link.source)
    and standing.parked.get(link.source) is some(links)
    and links.has(link)
}

// The links that are parked or waiting have a quorum, and every other that does has been counted.
spec fn is_tracked(standing: Standing, tally: Tally) -> Bool {
  (every link in standing.waiting { is_backed(tally, link) })
    and (every _, links in standing.parked {
      every link in links { is_backed(tally, link) }
    })
    and (every link: Link {
      if is_backed(tally, link) {
        is_parked(standing, link) or standing.waiting.has(link) or is_counted(standing, link)
      }
    })
}

// Whatever was justified or final still is.
pub spec fn keeps_all(later: Standing, earlier: Standing) -> Bool {
  later.root == earlier.root
    and (every id, _ in earlier.justified { later.justified.has(id) })
    and (every id, _ in earlier.finalized { later.finalized.has(id) })
}

// Whatever has become justified or final since `earlier` did so by one of these links.
pub spec fn explains(links: [Link], later: Standing, earlier: Standing) -> Bool {
  (every id, _ in later.justified {
    earlier.justified.has(id) or any link in links { link.target == id }
  })
    and (every id, _ in later.finalized {
      earlier.finalized.has(id) or any link in links { link.source == id and is_direct(link) }
    })
}

pub fn Record.new(take roster: Roster) -> Record {
  require roster.total > 0

  root = root_at(roster.rounds_before)
  Record { tree: Tree(root), tally: Tally(roster), standing: Standing { root } }
}

// Returns the links that now justify their targets, and didn't before.
pub fn Record.add_checkpoint(edit self, take checkpoint: Checkpoint) -> List<Link> {
  claim @tree.checkpoints.has(old checkpoint.id) and identical(@tally, old @tally)
  claim chain.extends(@tree, old @tree) and keeps_all(@standing, old @standing)
  claim every link in result { is_counted(@standing, link) }
  claim explains(result, @standing, old @standing)

  @tree.add(checkpoint)
  proof chain.all_descent_lasts(old @tree, @tree)
  @standing.count_ready_links(@tree, @tally)
}

// Returns the links that now justify their targets, and didn't before.
pub fn Record.add_vote(edit self, vote: Vote) -> List<Link> {
  claim @tally.roster == old @tally.roster

  // A member's vote is kept, and no other vote is added or lost.
  claim if vote.office < @tally.roster.offices.size { @tally.votes.has((vote.office, vote.link)) }
  claim every key: (OfficeId, Link) {
    key == (vote.office, vote.link) or @tally.votes.has(key) == (old @tally).votes.has(key)
  }

  claim identical(@tree, old @tree) and keeps_all(@standing, old @standing)
  claim every link in result { is_counted(@standing, link) }
  claim explains(result, @standing, old @standing)

  had_quorum = @tally.has_quorum(vote.link)
  @tally.add(vote)
  if had_quorum or not @tally.has_quorum(vote.link) { return [] }
  if not @standing.has_justified(vote.link.source) {
    @standing.parked.get_or_insert(vote.link.source, []).push(vote.link)
    return []
  }

  @standing.waiting.push(vote.link)
  @standing.count_ready_links(@tree, @tally)
}

// Takes in all that another record has.
pub fn Record.add_all(edit self, other: Record) {
  require other.tally.roster == @tally.roster
  claim @tally.roster == old @tally.roster
  claim every office: OfficeId, link: Link {
    has_voted(@tally, office, link)
      == (has_voted(old @tally, office, link) or has_voted(other.tally, office, link))
  }

  claim chain.extends(@tree, old @tree) and chain.has_ids(@tree, other.tree)
  claim every id, kept in @tree.checkpoints {
    other.tree.checkpoints.get(id) == kept or (old @tree).checkpoints.get(id) == kept
  }

  @tree.add_all(other.tree)
  proof chain.all_descent_lasts(old @tree, @tree)
  _ = @standing.count_ready_links(@tree, @tally)
  spec tree = @tree
  for _, vote in other.tally.votes {
    invariant identical(@tree, tree) and @tally.roster == old @tally.roster
    invariant every office: OfficeId, link: Link {
      has_voted(@tally, office, link)
        == (has_voted(old @tally, office, link)
          or (has_voted(other.tally, office, link) and not _rest.has((office, link))))
    }

    _ = @add_vote(vote)
  }
}

pub spec fn Record.history_of(self, id: CheckpointId) -> [Transfer] {
  chain.batches(@tree, @tree.root.height, id)
}

// Each of these histories is final, and each final history is one of them or the start of one.
pub spec fn are_final_histories(record: Record, histories: [List<Transfer>]) -> Bool {
  (every history in histories {
    any id, _ in record.standing.finalized { history == record.history_of(id) }
  })
    and (every id, _ in record.standing.finalized {
      any history in histories { record.history_of(id).is_prefix_of(history) }
    })
}

// Returns the transfers of each final history that isn't the start of another.
pub fn Record.final_histories(self) -> List<List<Transfer>> {
  claim are_final_histories(self, result)

  prove every id: CheckpointId, tip: CheckpointId {
    if descends(@tree, tip, id) { @history_of(id).is_prefix_of(@history_of(tip)) }
  } by {
    chain.batches_only_grow(@tree, @tree.root.height, id, tip)
  }

  @final_tips().map(tip => @tree.transfers_between(@tree.root, tip))
}

fn Record.final_tips(self) -> List<CheckpointId> {
  claim every tip in result {
    @standing.finalized.has(tip) and descends(@tree, tip, @tree.root)
  }

  claim every id, _ in @standing.finalized {
    any tip in result { descends(@tree, tip, id) }
  }

  var tips = List<CheckpointId>()
  highest_first = @standing.finalized.keys().sorted_by(id => -id.height)
  for at, id in highest_first {
    invariant every done in highest_first[..at] {
      any tip in tips { descends(@tree, tip, done) }
    }

    proof justified_is_rooted(self, id)
    if not tips.any(tip => @tree.descends_from(tip, id)) { tips.push(id) }
  }

  tips
}

// Counts the waiting links that are ready, which may make others ready in turn, and returns them.
fn Standing.count_ready_links(edit self, tree: Tree, tally: Tally) -> List<Link> {
  proved require is_earned(self, tree, tally) and is_tracked(self, tally)
  claim is_earned(self, tree, tally) and is_tracked(self, tally) and keeps_all(self, old self)
  claim every link in @waiting { not justifies(self, tree, tally, link) }
  claim every link in result { is_counted(self, link) }
  claim explains(result, self, old self)

  var counted = List<Link>()
  loop {
    invariant is_earned(self, tree, tally) and is_tracked(self, tally)

    ready = @waiting.find_where(link => @is_ready(tree, link)) else return counted
    link = @waiting.remove(ready)
    @justified[link.target] = link
    if link.target.height == link.source.height + 1 { @finalized[link.source] = link }
    if @parked.swap_remove(link.target) is some(links) { @waiting += links }
    counted.push(link)
  }
}

fn Standing.is_ready(self, tree: Tree, link: Link) -> Bool {
  @has_justified(link.source) and tree.descends_from(link.target, link.source)
}

fn Standing.has_justified(self, id: CheckpointId) -> Bool { id == @root or @justified.has(id) }

// A record has the whole history of each checkpoint that it justifies.
pub proof fn justified_is_rooted(record: Record, id: CheckpointId) {
  require is_justified(record.standing, id)
  decreases id.height
  claim descends(record.tree, id, record.tree.root)

  if record.standing.justified.get(id) is some(link) {
    justified_is_rooted(record, link.source)
    chain.descent_is_transitive(record.tree, record.tree.root, link.source, id)
  }
}

// So checkpoints that arrive later give it no new ancestors.
pub proof fn ancestry_is_fixed(record: Record, later: Tree, ancestor: CheckpointId) {
  require chain.extends(later, record.tree) and ancestor.height >= later.root.height
  claim every id: CheckpointId {
    if is_justified(record.standing, id) and descends(later, id, ancestor) {
      descends(record.tree, id, ancestor)
    }
  } by {
    justified_is_rooted(record, id)
    chain.descent_is_shared(later, record.tree, id, ancestor)
  }
}
