// Puts the offices' records together. The whole may make a checkpoint final that no part does,
// since each office may have heard only some of a link's votes.
import ./chain { CheckpointId, Tree, descends }
import ./offices { OfficeId, Roster }
import ./record { Record, is_final, is_justified, justifies }
import ./tally { has_voted, includes, weight_for }
import ./votes { Link }

pub spec fn is_recorded(records: [Record], office: OfficeId, link: Link) -> Bool {
  any record in records { has_voted(record.tally, office, link) }
}

spec fn has_only_recorded(tree: Tree, records: [Record]) -> Bool {
  every id, checkpoint in tree.checkpoints {
    any record in records { record.tree.checkpoints.get(id) == checkpoint }
  }
}

// Each vote and checkpoint in `view` is in one of the records.
pub spec fn is_drawn_from(view: Record, roster: Roster, records: [Record]) -> Bool {
  view.tally.roster == roster
    and has_only_recorded(view.tree, records)
    and every office: OfficeId, link: Link {
      if has_voted(view.tally, office, link) { is_recorded(records, office, link) }
    }
}

// `whole` has every vote and checkpoint that `part` has.
pub spec fn covers(whole: Record, part: Record) -> Bool {
  includes(whole.tally, part.tally) and chain.has_ids(whole.tree, part.tree)
}

// The records agree on each checkpoint's parent, as they do unless SHA-256 has a collision.
pub spec fn has_no_collision(records: [Record]) -> Bool {
  every ours in records {
    every theirs in records { chain.agree(ours.tree, theirs.tree) }
  }
}

pub fn combine(roster: Roster, records: [Record]) -> Record {
  require roster.total > 0
  require every record in records { record.tally.roster == roster }
  claim is_drawn_from(result, roster, records)
  claim every record in records { covers(result, record) }

  var whole = Record(roster)
  for at, record in records {
    invariant every done in records[..at] { covers(whole, done) }

    whole.add_all(record)
  }

  whole
}

pub proof fn finality_carries_over(whole: Record, part: Record, id: CheckpointId) {
  require covers(whole, part) and chain.agree(part.tree, whole.tree)
  require is_final(part.standing, id)
  claim is_final(whole.standing, id)

  if part.standing.finalized.get(id) is some(link) { link_carries_over(whole, part, link) }
}

proof fn link_carries_over(whole: Record, part: Record, link: Link) {
  require covers(whole, part) and chain.agree(part.tree, whole.tree)
  require justifies(part.standing, part.tree, part.tally, link)
  decreases link.source.height
  claim justifies(whole.standing, whole.tree, whole.tally, link)

  roster = whole.tally.roster
  prove weight_for(roster, part.tally.votes, link) <= weight_for(roster, whole.tally.votes, link)
  chain.descent_lasts(part.tree, whole.tree, link.target, link.source)
  if part.standing.justified.get(link.source) is some(earlier) {
    link_carries_over(whole, part, earlier)
  }
}
