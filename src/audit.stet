// What the offices' records show when they're put together: whether finality conflicts, and who
// broke the voting rules.
part proofs/audit

import ./chain { CheckpointId, Tree, descends }
import ./combined { combine, covers, has_no_collision, is_drawn_from, is_recorded }
import ./evidence { Accusation }
import ./offices { OfficeId, Roster, weight_of }
import ./record { Record, is_final, justified_is_rooted }
import ./safety
import ./votes { Link, clash }

pub data Conflict { low: CheckpointId, high: CheckpointId }

pub data Audit { conflict: Conflict?, accusations: Map<OfficeId, Accusation>, accused_weight: Int }

// The lower checkpoint is final in our record. The higher is final in theirs, and isn't built on
// it.
pub spec fn is_conflict(ours: Record, theirs: Record, pair: Conflict) -> Bool {
  is_final(ours.standing, pair.low)
    and is_final(theirs.standing, pair.high)
    and pair.low.height <= pair.high.height
    and not descends(theirs.tree, pair.high, pair.low)
}

// Between them, the records have the checkpoints and votes that make this a conflict.
pub spec fn shows_conflict(roster: Roster, records: [Record], pair: Conflict) -> Bool {
  any ours: Record, theirs: Record {
    is_drawn_from(ours, roster, records)
      and is_drawn_from(theirs, roster, records)
      and is_conflict(ours, theirs, pair)
  }
}

// If there's any conflict then one is reported, and its higher checkpoint is as low as any.
pub spec fn misses_no_conflict(roster: Roster, records: [Record], reported: Conflict?) -> Bool {
  every pair: Conflict {
    if shows_conflict(roster, records, pair) { is_as_low(reported, pair) }
  }
}

spec fn is_as_low(reported: Conflict?, pair: Conflict) -> Bool {
  reported is some(found) and found.high.height <= pair.high.height
}

pub fn examine(roster: Roster, records: [Record]) -> Audit {
  require every record in records { record.tally.roster == roster }

  // If any two final checkpoints conflict, the accused hold at least a third of the weight.
  claim every pair: Conflict {
    if shows_conflict(roster, records, pair) { 3 * result.accused_weight >= roster.total }
  }

  claim result.accused_weight == weight_of(roster, office => result.accusations.has(office))

  // Every accusation shows two votes by that office, which are in the records.
  claim every office, accusation in result.accusations {
    accusation.first.office == office
      and is_recorded(records, office, accusation.first.link)
      and is_recorded(records, office, accusation.second.link)
  }

  // Nobody whose recorded votes break a rule is let off.
  claim every office: OfficeId, a: Link, b: Link {
    if is_recorded(records, office, a) and is_recorded(records, office, b) and clash(a, b) {
      result.accusations.has(office)
    }
  }

  // A conflict that it reports is a real one, and it reports the lowest whenever there are any.
  claim if result.conflict is some(found) { shows_conflict(roster, records, found) }
  claim if has_no_collision(records) { misses_no_conflict(roster, records, result.conflict) }

  whole = combine(roster, records)
  accusations = evidence.accuse(whole.tally)
  proof conflicts_are_accountable(whole, roster, records)
  proof conflicts_carry_over(whole, roster, records)
  Audit { conflict: find_conflict(whole), accused_weight: weigh(roster, accusations), accusations }
}

fn weigh(roster: Roster, accusations: Map<OfficeId, Accusation>) -> Int {
  claim result == weight_of(roster, office => accusations.has(office))

  var weight = 0
  for id, office in roster.offices {
    if accusations.has(id) { weight += office.weight }
  }

  weight
}

// Returns the lowest conflict. The final checkpoints are all on one chain exactly if, in order of
// height, each descends from the one before.
fn find_conflict(record: Record) -> Conflict? {
  claim if result is some(found) { is_conflict(record, record, found) }
  claim every pair: Conflict {
    if is_conflict(record, record, pair) { is_as_low(result, pair) }
  }

  // No other final checkpoint at or below the higher one is nearer to it than the lower one.
  claim if result is some(found) {
    every id, _ in record.standing.finalized {
      id == found.high or id.height <= found.low.height or id.height > found.high.height
    }
  }

  finals = record.standing.finalized.keys().sorted_by(id => id.height)
  for at in 1..finals.size {
    // Those so far are all on one chain, so no conflict lies among them.
    invariant is_line(record.tree, finals, at)

    (low, high) = (finals[at - 1], finals[at])
    if not record.tree.descends_from(high, low) {
      proof conflicts_are_past_the_line(record, finals, at)

      // A rival at `high`'s own height conflicts with it too, and is nearer than `low`. Otherwise
      // the heights that are shown would depend on which of the two had been recorded first.
      if finals.get(at + 1) is some(rival) and rival.height == high.height {
        return Conflict { low: high, high: rival }
      }

      return Conflict { low, high }
    }
  }

  proof conflicts_are_past_the_line(record, finals, finals.size)
  none
}
