// Plays a scenario: runs a node for each honest office, and acts for the colluders.
import ./network { Network, Side }
import ./node { Message, Node }
import ./offices { OfficeId }
import ./scenario { Scenario }
import ./votes { Link, SigningKey }

// Each key is either inside an honest office's node or in `colluder_keys`, and can't be copied. So
// nothing here can vote in an honest office's name.
pub type Simulation {
  pub readonly nodes: Map<OfficeId, Node>,
  pub readonly round: Size = 0,
  colluder_keys: Map<OfficeId, SigningKey>,
  sides: List<Side>,
  network: Network<Message>,
}

// The same scenario and seed always give the same run.
pub fn play(scenario: Scenario, seed: Int, after_round: fn(Simulation)) -> Simulation {
  var simulation = Simulation(scenario, seed)
  for step in scenario.steps {
    match step {
      :lodge(office, transfer) => simulation.network.send(office, :transfer(transfer))
      :loss(percent) => simulation.network.set_loss(percent)
      :partition(sides) => {
        simulation.sides = sides

        // allow(slow-guard): it only runs once for each partition in the scenario
        simulation.network.partition(sides.map(side => scenario.without_colluders(side)))
      }
      :rounds(count) => for _ in 0..count {
        simulation.play_round()
        after_round(simulation)
      }
    }
  }

  simulation
}

fn Simulation.new(scenario: Scenario, seed: Int) -> Simulation {
  var nodes = Map<OfficeId, Node>(), colluder_keys = Map<OfficeId, SigningKey>()
  for key in take votes.issue_keys(scenario.roster.offices.size) {
    office = key.office
    if scenario.colluders.has(office) {
      colluder_keys[office] = key
    } else {
      nodes[office] = Node(scenario.roster, key)
    }
  }

  network = Network<Message>.new(scenario.honest_offices(), seed)
  Simulation { nodes, colluder_keys, sides: [scenario.everyone()], network }
}

fn Simulation.play_round(edit self) {
  @round += 1
  @network.retry()
  @deliver()
  @take_turns_proposing()
  for side in copy @sides { @vote(side) }
  @deliver()
}

// A different office goes first each round. The others only propose if they haven't heard of a
// checkpoint by their turn, so each side of a partition gets one, and a lost message makes a fork.
fn Simulation.take_turns_proposing(edit self) {
  for turn in 0..@nodes.size {
    node = @nodes.value_at((@round - 1 + turn) % @nodes.size)
    for checkpoint in node.propose(@round) { @network.send(node.office, :checkpoint(checkpoint)) }
    @deliver()
  }
}

// The colluders tell each side what it wants to hear. They back every link that an honest office
// there votes for, whatever they've signed before, and hand that office their votes to pass on.
fn Simulation.vote(edit self, side: Side) {
  var first_voters = Map<Link, OfficeId>()
  for office in side {
    edit node = @nodes.get(office) else continue
    vote = node.vote(@round) else continue
    @network.send(office, :vote(vote))
    _ = first_voters.get_or_insert(vote.link, office)
  }

  for office in side {
    key = @colluder_keys.get(office) else continue
    for link, voter in first_voters { @network.send(voter, :vote(key.sign(link))) }
  }
}

fn Simulation.deliver(edit self) {
  for delivery in @network.deliver() { @nodes[delivery.to].receive(delivery.message) }
}
