// Holds an inquiry in the middle of a run, and expels the offices that it accuses.
part of simulation

// An audit in the middle of a run. Those that it accused were expelled.
pub type Inquiry {
  pub readonly line: Int,
  pub readonly roster: Roster,  // The one that was in force when it began.
  pub readonly findings: Audit,
  pub readonly disputes: List<Dispute> = [],  // Those that its expulsion left, if it made one.
  records: ProofOnly<List<Record>>,           // What the honest offices held then.
}
  // A conflict names a third of the weight then in force, and is reported exactly when there is
  // one.
  claim @findings.accused_weight == weight_of(@roster, office => @findings.accusations.has(office))
  claim every pair: Conflict {
    if shows_conflict(@roster, @records, pair) { 3 * @findings.accused_weight >= @roster.total }
  }
  claim if @findings.conflict is some(found) { shows_conflict(@roster, @records, found) }
  claim if combined.has_no_collision(@records) {
    audit.misses_no_conflict(@roster, @records, @findings.conflict)
  }

pub spec fn Inquiry.has_conflict(self) -> Bool {
  any pair: Conflict { shows_conflict(@roster, @records, pair) }
}

pub spec fn Inquiry.has_no_collision(self) -> Bool { combined.has_no_collision(@records) }

spec fn is_expelled(inquiries: [Inquiry], office: OfficeId) -> Bool {
  any inquiry in inquiries { inquiry.findings.accusations.has(office) }
}

// `lodged` has all that's been lodged so far.
fn Simulation.inquire(edit self, line: Int, lodged: [Lodging]) {
  // It adds one inquiry, on the records and the roster as they were.
  claim @inquiries.size == (old @inquiries).size + 1
  claim every at, was in old @inquiries { identical(@inquiries[at], was) }
  claim @inquiries.last() is some(held)
    and held.roster == old @roster
    and identical(held.records[..], (old self).records())
    and last Simulation.audit returned found
    and identical(held.findings, found)

  // Just the accused lose their weight, and if there are none, nothing else changes.
  claim @inquiries.last() is some(held)
    and is_without(@roster, old @roster, office => held.findings.accusations.has(office))
  claim if @inquiries.last() is some(held) and held.findings.accusations.is_empty() {
    identical(@nodes, old @nodes)
      and identical(@network, old @network)
      and identical(@opening, old @opening)
      and @roster == old @roster
  }

  claim if @inquiries.last() is some(held) and not held.findings.accusations.is_empty() {
    starts_afresh(@nodes, @round)
      and settles(@opening, old @opening, old @roster, (old self).records(), line)
  }

  var inquiry = Inquiry {
    line,
    roster: @roster,
    findings: @audit(),
    records: proof_only(@records()),
  }

  if not inquiry.findings.accusations.is_empty() {
    @expel(inquiry.findings.accusations.keys(), line, lodged)
    inquiry.disputes = @opening.disputes()
  }

  @inquiries.push(inquiry)
}

// Settles the titles, and starts every honest office afresh from them, without the accused.
fn Simulation.expel(edit self, accused: [OfficeId], line: Int, lodged: [Lodging]) {
  claim is_without(@roster, old @roster, office => accused.has(office))
  claim every office: OfficeId {
    @colluders.has(office) == ((old @colluders).has(office) and not accused.has(office))
  }

  claim @round == old @round and starts_afresh(@nodes, @round)
  claim settles(@opening, old @opening, old @roster, (old self).records(), line)

  records = @nodes.map((_, node) => node.record)
  @opening = settlement.settle_records(@opening, @roster, records, line)
  decided: Decided = Frozen.of(@opening.outcomes)
  undecided = lodged.filter(lodging => not decided.has(lodging.transfer.number))

  @roster = @roster.without(accused, rounds_before: @round)
  @colluders.expel(accused)
  @network.drop_all()
  for _, edit node in @nodes { node.start_afresh(@roster, decided, undecided) }
}

// No office has a batch of its own left, so each has just the opening titles.
spec fn starts_afresh(nodes: Map<OfficeId, Node>, round: Size) -> Bool {
  every _, node in nodes {
    node.head == chain.root_at(round) and node.record.history_of(node.head).is_empty()
  }
}
