// Audits a run. Its claims carry those of src/audit.stet over to the run's honest offices.
part of simulation

spec fn Simulation.records(self) -> [Record] {
  @nodes.entry_list().map(entry => entry.value.record)
}

// What the honest offices hold between them makes two checkpoints final, and the higher isn't built
// on the lower.
pub spec fn Simulation.has_conflict(self) -> Bool {
  any pair: Conflict { shows_conflict(@roster, @records(), pair) }
}

pub spec fn Simulation.has_no_collision(self) -> Bool { combined.has_no_collision(@records()) }

// Some honest office has received this vote.
pub spec fn Simulation.has_heard(self, office: OfficeId, link: Link) -> Bool {
  any _, node in @nodes { node.record.tally.votes.has((office, link)) }
}

// The colluders hand in no records, so all the evidence is what honest offices received.
pub fn Simulation.audit(self) -> Audit {
  // An honest office is never accused.
  claim every office, _ in result.accusations {
    office < @roster.offices.size and not @nodes.has(office)
  }

  // Every accusation shows two votes that were really sent in that office's name.
  claim every office, accusation in result.accusations {
    accusation.first.office == office
      and was_sent(@network.sent, office, accusation.first.link)
      and was_sent(@network.sent, office, accusation.second.link)
  }

  // An office is accused if any honest offices have heard votes of its that break a rule.
  claim every office: OfficeId, a: Link, b: Link {
    if @has_heard(office, a) and @has_heard(office, b) and clash(a, b) {
      result.accusations.has(office)
    }
  }

  // A conflict names a third of the weight.
  claim result.accused_weight == weight_of(@roster, office => result.accusations.has(office))
  claim if @has_conflict() { 3 * result.accused_weight >= @roster.total }

  // A conflict that it reports is a real one, and it reports the lowest whenever there are any.
  claim if result.conflict is some(found) { shows_conflict(@roster, @records(), found) }
  claim if @has_no_collision() {
    audit.misses_no_conflict(@roster, @records(), result.conflict)
  }

  // All of that covers any conflict between what two honest offices have each seen become final.
  claim every _, ours in @nodes {
    every _, theirs in @nodes {
      every pair: Conflict {
        if is_conflict(ours.record, theirs.record, pair) {
          shows_conflict(@roster, @records(), pair)
        }
      }
    }
  }

  records = @nodes.map((_, node) => node.record)
  findings = audit.examine(@roster, records)
  proof no_honest_offense(self, records)
  proof seen_conflicts_are_shown(self, records)
  prove identical(records[..], @records())
  findings
}
