// Plays a scenario, round by round, with a node for each honest office and a network between them.
// The parts in simulation/ audit the run and hold its inquiries.
part simulation/audits, simulation/inquiries, proofs/simulation

import ./audit { Audit, Conflict, is_conflict, shows_conflict }
import ./chain { CheckpointId, descends }
import ./colluders { Colluders }
import ./combined { is_recorded }
import ./network { Delivery, Network, Side }
import ./node { Message, Node, is_vote }
import ./offices { OfficeId, Roster, is_without, weight_of }
import ./pool { Decided, Lodging }
import ./record { Record }
import ./scenario { Scenario }
import ./settlement { settles }
import ./titles { Dispute, Titles }
import ./votes { Link, clash }

// Each key is either inside an honest office's node or in `colluders`, and can't be copied. So
// nothing here can vote in an honest office's name.
pub type Simulation {
  pub readonly roster: Roster,
  pub readonly nodes: Map<OfficeId, Node>,
  pub readonly round: Size = 0,
  pub readonly opening: Titles,  // The titles that every office's history starts from.
  pub readonly inquiries: List<Inquiry> = [],
  colluders: Colluders,
  sides: List<Side>,
  network: Network<Message>,
}
  claim every office, node in @nodes {
    node.office == office and node.record.tally.roster == @roster
  }
  claim every office, _ in @nodes { not @colluders.has(office) }
  claim every inquiry in @inquiries { inquiry.roster.quorum == @roster.quorum }
  // No inquiry accuses an honest office, and those that it accuses have no key to vote with.
  claim every office: OfficeId {
    if is_expelled(@inquiries, office) {
      office < @roster.offices.size and not @nodes.has(office) and not @colluders.has(office)
    }
  }
  // Every vote in a record was sent, and one that was sent in an honest office's name is its own.
  claim every _, node in @nodes {
    every key, _ in node.record.tally.votes { was_sent(@network.sent, key.0, key.1) }
  }
  claim every message in @network.sent { is_genuine(@nodes, message) }
  claim every method {
    every office: OfficeId { @nodes.has(office) == (old @nodes).has(office) }
  }
  claim every method except [inquire] { identical(@inquiries, old @inquiries) }
  // Outside an expulsion, no office takes back a final batch, or is swapped for one with another
  // history.
  claim every method except [inquire, expel] {
    @roster == old @roster
      and identical(@opening, old @opening)
      and keeps_histories(@nodes, old @nodes)
  }

spec fn keeps_histories(later: Map<OfficeId, Node>, earlier: Map<OfficeId, Node>) -> Bool {
  every office, was in earlier {
    later.get(office) is some(now)
      and chain.extends(now.record.tree, was.record.tree)
      and every id: CheckpointId {
        if descends(was.record.tree, was.head, id) { descends(now.record.tree, now.head, id) }
      }
  }
}

spec fn was_sent(sent: [Message], office: OfficeId, link: Link) -> Bool {
  any message in sent { is_vote(message, office, link) }
}

spec fn is_genuine(nodes: Map<OfficeId, Node>, message: Message) -> Bool {
  if message is :vote(vote) and nodes.get(vote.office) is some(node) {
    node.signed().has(vote.link)
  } else {
    true
  }
}

// It has the scenario's quorum and roster, less the weight of the expelled, and a node for each of
// its honest offices and no others.
pub spec fn Simulation.is_of(self, scenario: Scenario) -> Bool {
  is_without(@roster, scenario.roster, office => is_expelled(@inquiries, office))
    and every office: OfficeId {
      @nodes.has(office) == (office < @roster.offices.size and not scenario.colluders.has(office))
    }
}

// The same scenario and seed always give the same run.
pub fn play(scenario: Scenario, seed: Int, after_round: fn(Simulation)) -> Simulation {
  claim result.is_of(scenario)

  var simulation = Simulation(scenario, seed)
  for step in scenario.steps {
    invariant simulation.is_of(scenario)

    match step {
      :lodge(office, position) =>
        simulation.network.send(office, :transfer(scenario.lodgings[position]))
      :inquiry(line) => simulation.inquire(line, scenario.lodged_before(line))
      :loss(percent) => simulation.network.set_loss(percent)
      :partition(sides) => {
        simulation.sides = sides

        // allow(slow-guard): it only runs once for each partition in the scenario
        simulation.network.partition(sides.map(side => scenario.without_colluders(side)))
      }
      :rounds(count) => for _ in 0..count {
        simulation.play_round()
        after_round(simulation)
      }
    }
  }

  simulation
}

fn Simulation.new(scenario: Scenario, seed: Int) -> Simulation {
  claim result.is_of(scenario)

  var nodes = Map<OfficeId, Node>(), colluders = Colluders()
  for at, key in take votes.issue_keys(scenario.roster.offices.size) {
    invariant every id: OfficeId {
      nodes.has(id) == (id < at and not scenario.colluders.has(id))
    }

    invariant every id: OfficeId {
      if colluders.has(id) { scenario.colluders.has(id) }
    }

    office = key.office
    if scenario.colluders.has(office) {
      colluders.add(key)
    } else {
      nodes[office] = Node(scenario.roster, key)
    }
  }

  network = Network<Message>.new(scenario.honest_offices(), seed)
  Simulation {
    roster: scenario.roster,
    nodes,
    opening: Titles { owners: scenario.owners },
    colluders,
    sides: [scenario.everyone()],
    network,
  }
}

fn Simulation.play_round(edit self) {
  @round += 1
  @network.retry()
  @deliver()
  @take_turns_proposing()
  for side in copy @sides {
    invariant keeps_histories(@nodes, old @nodes)

    @vote(side)
  }

  @deliver()
}

// A different office goes first each round. The others only propose if they haven't heard of a
// checkpoint by their turn, so each side of a partition gets one, and a lost message makes a fork.
fn Simulation.take_turns_proposing(edit self) {
  for turn in 0..@nodes.size {
    office = @nodes.key_at((@round - 1 + turn) % @nodes.size)
    proposed = @nodes[office].propose(@round)
    for checkpoint in proposed { @network.send(office, :checkpoint(checkpoint)) }
    @deliver()
  }
}

// The side's honest offices vote, and then its colluders.
fn Simulation.vote(edit self, side: Side) {
  var first_voters = Map<Link, OfficeId>()
  for office in side {
    edit node = @nodes.get(office) else continue
    vote = node.vote(@round) else continue
    @network.send(office, :vote(vote))
    _ = first_voters.get_or_insert(vote.link, office)
  }

  @colluders.back(side, first_voters, (voter, vote) => {
    // A colluder's vote is never in an honest office's name.
    prove not @nodes.has(vote.office)
    @network.send(voter, :vote(vote))
  })
}

fn Simulation.deliver(edit self) {
  for delivery in @network.deliver() { @hand_over(delivery) }
}

fn Simulation.hand_over(edit self, delivery: Delivery<Message>) {
  proved require @network.sent.has(delivery.message)
  claim identical(@network.sent, old @network.sent)

  @nodes[delivery.to].receive(delivery.message)
  proof history_is_kept((old @nodes)[delivery.to], @nodes[delivery.to])
}
