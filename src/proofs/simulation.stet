// Carries what's known of a run's offices over to the list of their records. Nothing here runs.
part of simulation

spec fn lists_records(simulation: Simulation, records: [Record]) -> Bool {
  records.size == simulation.nodes.size and every at, entry in simulation.nodes.entry_list() {
    identical(records[at], entry.value.record)
  }
}

// A recorded vote was sent, so if it's in an honest office's name, that office's voter signed it.
proof fn no_honest_offense(simulation: Simulation, records: [Record]) {
  require lists_records(simulation, records)
  claim every office: OfficeId, a: Link, b: Link {
    if simulation.nodes.has(office)
        and is_recorded(records, office, a)
        and is_recorded(records, office, b) {
      not clash(a, b)
    }
  } by {
    prove was_sent(simulation.network.sent, office, a)
    prove was_sent(simulation.network.sent, office, b)
    prove simulation.nodes[office].signed().has(a) and simulation.nodes[office].signed().has(b)
  }
}

proof fn conflict_is_in_records(simulation: Simulation, records: [Record]) {
  require lists_records(simulation, records)
  claim if simulation.has_no_collision() { audit.has_no_collision(records) }
  claim if simulation.has_conflict() {
    any low: Finality, high: Finality { is_conflict(records, low, high) }
  }

  prove every ours: Size, theirs: Size, low: CheckpointId, high: CheckpointId {
    if ours < records.size
        and theirs < records.size
        and is_final(records[ours].standing, low)
        and is_final(records[theirs].standing, high)
        and low.height <= high.height
        and not descends(records[theirs].tree, high, low) {
      any a: Finality, b: Finality { is_conflict(records, a, b) }
    }
  } by {
    prove is_conflict(
      records,
      Finality { id: low, record: ours },
      Finality { id: high, record: theirs },
    )
  }
}
