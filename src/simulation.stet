// Plays a scenario: runs a node for each honest office, and acts for the colluders.
part proofs/simulation

import ./audit { Audit, Conflict, is_conflict, shows_conflict }
import ./chain { CheckpointId, descends }
import ./colluders { Colluders }
import ./combined { is_recorded }
import ./network { Delivery, Network, Side }
import ./node { Message, Node, is_vote }
import ./offices { OfficeId, Roster, is_without, weight_of }
import ./record { Record }
import ./scenario { Scenario, Step }
import ./settlement { settles }
import ./titles { Dispute, Titles }
import ./votes { Link, clash }

// An audit in the middle of a run. Those that it accused were expelled.
pub type Inquiry {
  pub readonly line: Int,
  pub readonly roster: Roster,  // The one that was in force when it began.
  pub readonly findings: Audit,
  pub readonly disputes: List<Dispute> = [],  // Those that its expulsion left, if it made one.
  records: ProofOnly<List<Record>>,           // What the honest offices held then.
}
  // A conflict names a third of the weight then in force, and is reported exactly when there is
  // one.
  claim @findings.accused_weight == weight_of(@roster, office => @findings.accusations.has(office))
  claim every pair: Conflict {
    if shows_conflict(@roster, @records, pair) { 3 * @findings.accused_weight >= @roster.total }
  }
  claim if @findings.conflict is some(found) { shows_conflict(@roster, @records, found) }
  claim if combined.has_no_collision(@records) {
    audit.misses_no_conflict(@roster, @records, @findings.conflict)
  }

pub spec fn Inquiry.has_conflict(self) -> Bool {
  any pair: Conflict { shows_conflict(@roster, @records, pair) }
}

pub spec fn Inquiry.has_no_collision(self) -> Bool { combined.has_no_collision(@records) }

spec fn is_expelled(inquiries: [Inquiry], office: OfficeId) -> Bool {
  any inquiry in inquiries { inquiry.findings.accusations.has(office) }
}

// Each key is either inside an honest office's node or in `colluders`, and can't be copied. So
// nothing here can vote in an honest office's name.
pub type Simulation {
  pub readonly roster: Roster,
  pub readonly nodes: Map<OfficeId, Node>,
  pub readonly round: Size = 0,
  pub readonly opening: Titles,  // The titles that every office's history starts from.
  pub readonly inquiries: List<Inquiry> = [],
  colluders: Colluders,
  sides: List<Side>,
  network: Network<Message>,
}
  claim every office, node in @nodes {
    node.office == office and node.record.tally.roster == @roster
  }
  claim every office, _ in @nodes { not @colluders.has(office) }
  claim every inquiry in @inquiries { inquiry.roster.quorum == @roster.quorum }
  // No inquiry accuses an honest office, and those that it accuses have no key to vote with.
  claim every office: OfficeId {
    if is_expelled(@inquiries, office) {
      office < @roster.offices.size and not @nodes.has(office) and not @colluders.has(office)
    }
  }
  // Every vote in a record was sent, and one that was sent in an honest office's name is its own.
  claim every _, node in @nodes {
    every key, _ in node.record.tally.votes { was_sent(@network.sent, key.0, key.1) }
  }
  claim every message in @network.sent { is_genuine(@nodes, message) }
  claim every method {
    every office: OfficeId { @nodes.has(office) == (old @nodes).has(office) }
  }
  claim every method except [inquire] { identical(@inquiries, old @inquiries) }
  // Outside an expulsion, no office takes back a final batch, or is swapped for one with another
  // history.
  claim every method except [inquire, expel] {
    @roster == old @roster
      and identical(@opening, old @opening)
      and keeps_histories(@nodes, old @nodes)
  }

spec fn keeps_histories(later: Map<OfficeId, Node>, earlier: Map<OfficeId, Node>) -> Bool {
  every office, was in earlier {
    later.get(office) is some(now)
      and chain.extends(now.record.tree, was.record.tree)
      and every id: CheckpointId {
        if descends(was.record.tree, was.head, id) { descends(now.record.tree, now.head, id) }
      }
  }
}

spec fn was_sent(sent: [Message], office: OfficeId, link: Link) -> Bool {
  any message in sent { is_vote(message, office, link) }
}

spec fn is_genuine(nodes: Map<OfficeId, Node>, message: Message) -> Bool {
  if message is :vote(vote) and nodes.get(vote.office) is some(node) {
    node.signed().has(vote.link)
  } else {
    true
  }
}

// It has the scenario's quorum and roster, less the weight of the expelled, and a node for each of
// its honest offices and no others.
pub spec fn Simulation.is_of(self, scenario: Scenario) -> Bool {
  is_without(@roster, scenario.roster, office => is_expelled(@inquiries, office))
    and every office: OfficeId {
      @nodes.has(office) == (office < @roster.offices.size and not scenario.colluders.has(office))
    }
}

// The same scenario and seed always give the same run.
pub fn play(scenario: Scenario, seed: Int, after_round: fn(Simulation)) -> Simulation {
  claim result.is_of(scenario)

  var simulation = Simulation(scenario, seed)
  for at, step in scenario.steps {
    invariant simulation.is_of(scenario)

    match step {
      :lodge(office, lodging) =>
        simulation.network.send(office, :transfer(lodging.since(simulation.opening)))
      :inquiry(line) => simulation.inquire(line, scenario.steps[..at])
      :loss(percent) => simulation.network.set_loss(percent)
      :partition(sides) => {
        simulation.sides = sides

        // allow(slow-guard): it only runs once for each partition in the scenario
        simulation.network.partition(sides.map(side => scenario.without_colluders(side)))
      }
      :rounds(count) => for _ in 0..count {
        simulation.play_round()
        after_round(simulation)
      }
    }
  }

  simulation
}

spec fn Simulation.records(self) -> [Record] {
  @nodes.entry_list().map(entry => entry.value.record)
}

// What the honest offices hold between them makes two checkpoints final, and the higher isn't built
// on the lower.
pub spec fn Simulation.has_conflict(self) -> Bool {
  any pair: Conflict { shows_conflict(@roster, @records(), pair) }
}

// No two honest offices have different parents for one hash.
pub spec fn Simulation.has_no_collision(self) -> Bool {
  every _, ours in @nodes {
    every _, theirs in @nodes { chain.agree(ours.record.tree, theirs.record.tree) }
  }
}

// Some honest office has received this vote.
pub spec fn Simulation.has_heard(self, office: OfficeId, link: Link) -> Bool {
  any _, node in @nodes { node.record.tally.votes.has((office, link)) }
}

// The colluders hand in no records, so all the evidence is what honest offices received.
pub fn Simulation.audit(self) -> Audit {
  // An honest office is never accused.
  claim every office, _ in result.accusations {
    office < @roster.offices.size and not @nodes.has(office)
  }

  // Every accusation shows two votes that were really sent in that office's name.
  claim every office, accusation in result.accusations {
    accusation.first.office == office
      and was_sent(@network.sent, office, accusation.first.link)
      and was_sent(@network.sent, office, accusation.second.link)
  }

  // An office is accused if any honest offices have heard votes of its that break a rule.
  claim every office: OfficeId, a: Link, b: Link {
    if @has_heard(office, a) and @has_heard(office, b) and clash(a, b) {
      result.accusations.has(office)
    }
  }

  // A conflict names a third of the weight, and is reported exactly when there is one.
  claim result.accused_weight == weight_of(@roster, office => result.accusations.has(office))
  claim if @has_conflict() { 3 * result.accused_weight >= @roster.total }
  claim if result.conflict is not none { @has_conflict() }
  claim if @has_conflict() and @has_no_collision() { result.conflict is not none }

  // The conflict that it reports is a real one, and the lowest, among all the honest offices.
  claim if result.conflict is some(found) { shows_conflict(@roster, @records(), found) }
  claim if @has_no_collision() {
    audit.misses_no_conflict(@roster, @records(), result.conflict)
  }

  // All of that covers any conflict between what two honest offices have each seen become final.
  claim every _, ours in @nodes {
    every _, theirs in @nodes {
      every pair: Conflict {
        if is_conflict(ours.record, theirs.record, pair) {
          shows_conflict(@roster, @records(), pair)
        }
      }
    }
  }

  records = @nodes.map((_, node) => node.record)
  findings = audit.examine(@roster, records)
  proof no_honest_offense(self, records)
  proof seen_conflicts_are_shown(self, records)
  prove identical(records[..], @records())
  prove if @has_no_collision() { combined.has_no_collision(records) }
  findings
}

fn Simulation.new(scenario: Scenario, seed: Int) -> Simulation {
  claim result.is_of(scenario)

  var nodes = Map<OfficeId, Node>(), colluders = Colluders()
  for at, key in take votes.issue_keys(scenario.roster.offices.size) {
    invariant every id: OfficeId {
      nodes.has(id) == (id < at and not scenario.colluders.has(id))
    }

    invariant every id: OfficeId {
      if colluders.has(id) { scenario.colluders.has(id) }
    }

    office = key.office
    if scenario.colluders.has(office) {
      colluders.add(key)
    } else {
      nodes[office] = Node(scenario.roster, key)
    }
  }

  network = Network<Message>.new(scenario.honest_offices(), seed)
  Simulation {
    roster: scenario.roster,
    nodes,
    opening: Titles { owners: scenario.owners },
    colluders,
    sides: [scenario.everyone()],
    network,
  }
}

fn Simulation.inquire(edit self, line: Int, earlier: [Step]) {
  // It adds one inquiry, on the records and the roster as they were.
  claim @inquiries.size == (old @inquiries).size + 1
  claim every at, was in old @inquiries { identical(@inquiries[at], was) }
  claim @inquiries.last() is some(held)
    and held.roster == old @roster
    and identical(held.records[..], (old self).records())
    and last Simulation.audit returned found
    and identical(held.findings, found)

  // Just the accused lose their weight, and if there are none, nothing else changes.
  claim @inquiries.last() is some(held)
    and is_without(@roster, old @roster, office => held.findings.accusations.has(office))
  claim if @inquiries.last() is some(held) and held.findings.accusations.is_empty() {
    identical(@nodes, old @nodes)
      and identical(@network, old @network)
      and identical(@opening, old @opening)
      and @roster == old @roster
  }

  claim if @inquiries.last() is some(held) and not held.findings.accusations.is_empty() {
    starts_afresh(@nodes, @round)
      and settles(@opening, old @opening, old @roster, (old self).records(), line)
  }

  var inquiry = Inquiry {
    line,
    roster: @roster,
    findings: @audit(),
    records: proof_only(@records()),
  }

  if not inquiry.findings.accusations.is_empty() {
    @expel(inquiry.findings.accusations.keys(), line, earlier)
    inquiry.disputes = @opening.disputes()
  }

  @inquiries.push(inquiry)
}

// Settles the titles, and starts every honest office afresh from them, without the accused.
fn Simulation.expel(edit self, accused: [OfficeId], line: Int, earlier: [Step]) {
  claim is_without(@roster, old @roster, office => accused.has(office))
  claim every office: OfficeId {
    @colluders.has(office) == ((old @colluders).has(office) and not accused.has(office))
  }

  claim @round == old @round and starts_afresh(@nodes, @round)
  claim settles(@opening, old @opening, old @roster, (old self).records(), line)

  records = @nodes.map((_, node) => node.record)
  @opening = settlement.settle_records(@opening, @roster, records, line)
  undecided = earlier.filter_map(step => {
    :lodge(_, lodging) = step else return none
    if @opening.outcomes.has(lodging.transfer.number) { none } else { lodging.since(@opening) }
  })

  @roster = @roster.without(accused, since: @round)
  @colluders.expel(accused)
  @network.drop_all()
  for _, edit node in @nodes { node.start_afresh(@roster, undecided) }
}

// No office has a batch of its own left, so each has just the opening titles.
spec fn starts_afresh(nodes: Map<OfficeId, Node>, round: Size) -> Bool {
  every _, node in nodes {
    node.head == chain.root_at(round) and node.record.history_of(node.head).is_empty()
  }
}

fn Simulation.play_round(edit self) {
  @round += 1
  @network.retry()
  @deliver()
  @take_turns_proposing()
  for side in copy @sides {
    invariant keeps_histories(@nodes, old @nodes)

    @vote(side)
  }

  @deliver()
}

// A different office goes first each round. The others only propose if they haven't heard of a
// checkpoint by their turn, so each side of a partition gets one, and a lost message makes a fork.
fn Simulation.take_turns_proposing(edit self) {
  for turn in 0..@nodes.size {
    office = @nodes.key_at((@round - 1 + turn) % @nodes.size)
    proposed = @nodes[office].propose(@round)
    for checkpoint in proposed { @network.send(office, :checkpoint(checkpoint)) }
    @deliver()
  }
}

// The side's honest offices vote, and its colluders back each of their links. The network only
// joins honest offices, so a colluder's vote is passed on by the first that voted for that link.
fn Simulation.vote(edit self, side: Side) {
  var first_voters = Map<Link, OfficeId>()
  for office in side {
    edit node = @nodes.get(office) else continue
    vote = node.vote(@round) else continue
    @network.send(office, :vote(vote))
    _ = first_voters.get_or_insert(vote.link, office)
  }

  for vote in @colluders.back(side, first_voters.keys()) {
    @network.send(first_voters[vote.link], :vote(vote))
  }
}

fn Simulation.deliver(edit self) {
  for delivery in @network.deliver() { @hand_over(delivery) }
}

fn Simulation.hand_over(edit self, delivery: Delivery<Message>) {
  proved require @network.sent.has(delivery.message)
  claim identical(@network.sent, old @network.sent)

  @nodes[delivery.to].receive(delivery.message)
  proof history_is_kept((old @nodes)[delivery.to], @nodes[delivery.to])
}
