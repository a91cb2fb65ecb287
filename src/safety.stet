// The proof that conflicting finality takes offenses by a third of the weight. Nothing here runs.
import ./chain { CheckpointId, descends }
import ./evidence { is_offender }
import ./offices { OfficeId, Quorum, weight_of }
import ./record { Record, is_final, is_justified, justified_is_rooted }
import ./tally { Tally, has_voted, includes, is_backed, weight_for }
import ./votes { Link, clash }

pub spec fn a_third_offended(tally: Tally) -> Bool {
  3 * weight_of(tally.roster, office => is_offender(tally, office)) >= tally.roster.total
}

proof fn quorum_holds_two_thirds(quorum: Quorum, weight: Int, total: Int) {
  require total >= 0 and quorum.denominator * weight >= quorum.numerator * total
  claim 3 * weight >= 2 * total
}

// Two groups that each hold two-thirds share at least a third, and those offices cast both votes.
proof fn clashing_links(combined: Tally, ours: Tally, a: Link, theirs: Tally, b: Link) {
  require includes(combined, ours) and includes(combined, theirs)
  require is_backed(ours, a) and is_backed(theirs, b) and clash(a, b)
  claim a_third_offended(combined)

  roster = combined.roster
  quorum_holds_two_thirds(roster.quorum, weight_for(roster, ours.votes, a), roster.total)
  quorum_holds_two_thirds(roster.quorum, weight_for(roster, theirs.votes, b), roster.total)
  prove every office in 0..roster.offices.size {
    if has_voted(ours, office, a) and has_voted(theirs, office, b) { is_offender(combined, office) }
  }

  prove weight_for(roster, ours.votes, a) + weight_for(roster, theirs.votes, b)
    <= weight_of(roster, _ => true) + weight_of(roster, office => is_offender(combined, office))
}

// Once `low` is final in our record, whatever their record justifies at that height or above
// descends from it, unless a third of the weight has offended. The two records may be the same.
//
// The proof follows the links that justify `high` down toward the root. If they never land on
// `low`, one of them ends at the height of `low` or of its child, or else spans them both.
pub proof fn finality_is_accountable(
  combined: Tally,
  ours: Record,
  low: CheckpointId,
  theirs: Record,
  high: CheckpointId,
) {
  require includes(combined, ours.tally) and includes(combined, theirs.tally)
  require is_final(ours.standing, low) and is_justified(theirs.standing, high)
  require low.height <= high.height
  decreases high.height
  claim descends(theirs.tree, high, low) or a_third_offended(combined)

  if high != low and theirs.standing.justified.get(high) is some(link) {
    justified_is_rooted(theirs, link.source)
    if link.source.height >= low.height {
      finality_is_accountable(combined, ours, low, theirs, link.source)
      if descends(theirs.tree, link.source, low) {
        chain.descent_is_transitive(theirs.tree, low, link.source, high)
      }
    } else if high.height == low.height {
      clashing_links(combined, ours.tally, ours.standing.justified[low], theirs.tally, link)
    } else {
      clashing_links(combined, ours.tally, ours.standing.finalized[low], theirs.tally, link)
    }
  }
}
