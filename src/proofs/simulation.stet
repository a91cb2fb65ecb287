// Carries what's known of a run's offices over to the list of their records. Nothing here runs.
part of simulation

spec fn lists_records(simulation: Simulation, records: [Record]) -> Bool {
  records.size == simulation.nodes.size and every at, entry in simulation.nodes.entry_list() {
    identical(records[at], entry.value.record)
  }
}

// A recorded vote was sent, so if it's in an honest office's name, that office's voter signed it.
proof fn no_honest_offense(simulation: Simulation, records: [Record]) {
  require lists_records(simulation, records)
  claim every office: OfficeId, a: Link, b: Link {
    if simulation.nodes.has(office)
        and is_recorded(records, office, a)
        and is_recorded(records, office, b) {
      not clash(a, b)
    }
  } by {
    prove was_sent(simulation.network.sent, office, a)
    prove was_sent(simulation.network.sent, office, b)

    // A voter never signs two links that clash.
    prove simulation.nodes[office].signed().has(a) and simulation.nodes[office].signed().has(b)
  }
}

// An office's own record is drawn from the list.
proof fn seen_conflicts_are_shown(simulation: Simulation, records: [Record]) {
  require lists_records(simulation, records)
  claim every _, ours in simulation.nodes {
    every _, theirs in simulation.nodes {
      every pair: Conflict {
        if is_conflict(ours.record, theirs.record, pair) {
          shows_conflict(simulation.roster, records, pair)
        }
      }
    }
  }

  prove every _, node in simulation.nodes {
    any record in records { identical(record, node.record) }
  }

  prove every _, node in simulation.nodes {
    combined.is_drawn_from(node.record, simulation.roster, records)
  }
}

proof fn history_is_kept(was: Node, now: Node) {
  require chain.extends(now.record.tree, was.record.tree)
    and descends(now.record.tree, now.head, was.head)
  claim every id: CheckpointId {
    if descends(was.record.tree, was.head, id) { descends(now.record.tree, now.head, id) }
  } by {
    chain.descent_lasts(was.record.tree, now.record.tree, was.head, id)
    chain.descent_is_transitive(now.record.tree, id, was.head, now.head)
  }
}
