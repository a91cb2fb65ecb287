// What the offices' records show when they're put together: whether finality conflicts, and who
// broke the voting rules.
part proofs/audit

import ./chain { CheckpointId, descends, genesis }
import ./evidence { Accusation, has_voted, shows_votes }
import ./offices { OfficeId, Roster, weight_of }
import ./record { Record, is_final, justified_is_rooted }
import ./safety
import ./voter { Voter }
import ./votes { Link, clash }

// A checkpoint, and the position of a record in which it's final.
pub data Finality { id: CheckpointId, record: Size }

pub data Conflict { low: Finality, high: Finality }

pub data Audit { conflict: Conflict?, accusations: Map<OfficeId, Accusation>, accused_weight: Int }

// Each checkpoint is final in its record, and the higher one isn't built on the lower.
pub spec fn is_conflict(records: [Record], low: Finality, high: Finality) -> Bool {
  is_final_in(records, low)
    and is_final_in(records, high)
    and low.id.height <= high.id.height
    and not descends(records[high.record].tree, high.id, low.id)
}

spec fn is_final_in(records: [Record], finality: Finality) -> Bool {
  finality.record < records.size and is_final(records[finality.record].standing, finality.id)
}

// The records agree on each checkpoint's parent, as they do unless SHA-256 has a collision.
pub spec fn has_no_collision(records: [Record]) -> Bool {
  every ours in records {
    every theirs in records { chain.agree(ours.tree, theirs.tree) }
  }
}

// If there's any conflict then one is reported, and its higher checkpoint is as low as any.
pub spec fn misses_no_conflict(records: [Record], reported: Conflict?) -> Bool {
  every low: Finality, high: Finality {
    if is_conflict(records, low, high) {
      reported is some(found) and found.high.id.height <= high.id.height
    }
  }
}

pub spec fn is_recorded(records: [Record], office: OfficeId, link: Link) -> Bool {
  any record in records { has_voted(record.tally, office, link) }
}

pub fn examine(roster: Roster, records: [Record]) -> Audit {
  require every record in records { record.tally.roster == roster }

  // If any two final checkpoints conflict, the accused hold at least a third of the weight.
  claim every low: Finality, high: Finality {
    if is_conflict(records, low, high) { 3 * result.accused_weight >= roster.total }
  }

  claim result.accused_weight == weight_of(roster, office => result.accusations.has(office))

  // Every accusation shows two votes by that office, which are in the records.
  claim every office, accusation in result.accusations {
    accusation.first.office == office
      and is_recorded(records, office, accusation.first.link)
      and is_recorded(records, office, accusation.second.link)
  }

  // Nobody whose recorded votes break a rule is let off.
  claim every office: OfficeId, a: Link, b: Link {
    if is_recorded(records, office, a) and is_recorded(records, office, b) and clash(a, b) {
      result.accusations.has(office)
    }
  }

  // A conflict that it reports is a real one, and it reports the lowest whenever there are any.
  claim if result.conflict is some(found) { is_conflict(records, found.low, found.high) }
  claim if has_no_collision(records) { misses_no_conflict(records, result.conflict) }

  combined = evidence.combine(roster, records)
  accusations = evidence.accuse(combined)
  prove every low: Finality, high: Finality {
    if is_conflict(records, low, high) { safety.a_third_offended(combined) }
  } by {
    (ours, theirs) = (records[low.record], records[high.record])
    safety.finality_is_accountable(combined, ours, low.id, theirs, high.id)
  }

  Audit {
    conflict: find_conflict(records),
    accused_weight: weigh(roster, accusations),
    accusations,
  }
}

// An office is never accused if its votes in the records all came from its Voter.
pub proof fn honest_office_is_safe(
  roster: Roster,
  records: [Record],
  office: OfficeId,
  voter: Voter,
) {
  require every record in records { record.tally.roster == roster }
  require every link: Link {
    if is_recorded(records, office, link) { voter.signed.has(link) }
  }

  claim if examine(roster, records) returns audit { not audit.accusations.has(office) }
}

fn weigh(roster: Roster, accusations: Map<OfficeId, Accusation>) -> Int {
  claim result == weight_of(roster, office => accusations.has(office))

  var weight = 0
  for id, office in roster.offices {
    if accusations.has(id) { weight += office.weight }
  }

  weight
}

// Returns the lowest conflict. The final checkpoints are all on one chain exactly if, in order of
// height, each descends from the one before.
fn find_conflict(records: [Record]) -> Conflict? {
  claim if result is some(found) { is_conflict(records, found.low, found.high) }
  claim if has_no_collision(records) { misses_no_conflict(records, result) }

  finals = final_checkpoints(records).sorted_by(finality => finality.id.height)
  for at in 1..finals.size {
    // Those so far are all on one chain, so no conflict lies among them.
    invariant is_line(records, finals, at)

    (low, high) = (finals[at - 1], finals[at])
    if not records[high.record].tree.descends_from(high.id, low.id) {
      proof conflicts_are_past_the_line(records, finals, at)
      return Conflict { low, high }
    }
  }

  proof conflicts_are_past_the_line(records, finals, finals.size)
  none
}

// Lists each final checkpoint once, with the first record that has it.
fn final_checkpoints(records: [Record]) -> List<Finality> {
  claim every finality in result { is_final_in(records, finality) }
  claim every record in records { lists_finals(result, record) }

  var finals = List<Finality>(), seen = Set<CheckpointId>()
  for at, record in records {
    for id, _ in record.standing.finalized {
      if seen.add(id) { finals.push(Finality { id, record: at }) }
    }
  }

  finals
}
