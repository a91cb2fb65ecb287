import ./chain { genesis }
import ./generators { inquiry_scenario, random_quorum, random_scenario, with_quorum }
import ./titles { Transfer }

data Ending { scenario: Scenario, simulation: Simulation, audit: Audit }

fn ending_of(text: Str, seed: Int = 1) -> Ending {
  plan = scenario.parse(text)
  simulation = play(plan, seed, _ => {})
  found = simulation.audit()
  Ending { scenario: plan, simulation, audit: found }
}

// Who owns the mill, according to each honest office.
fn Ending.owners(self) -> List<Text> {
  @simulation.nodes.map((_, node) => match node.titles(@simulation.opening).owners["mill"] {
    :owned(owner) => owner
    :disputed(claimants, _) => claimants.join(" or ")
  })
}

fn Ending.final_heights(self) -> List<Int> { @simulation.nodes.map((_, node) => node.head.height) }

// Ada sells the mill on each side of a partition.
fn double_sale(north: Int, south: Int, colluder: Int) -> Text {
  """
    office north {north}
    office south {south}
    colluder harbor {colluder}
    parcel mill ada
    rounds 2
    partition north harbor | south harbor
    transfer mill from ada to bo at north
    transfer mill from ada to cy at south
    rounds 3

    """
}

test "a sale is final after two rounds" {
  setup = "office a 1\noffice b 1\noffice c 1\nparcel mill ada\ntransfer mill from ada to bo at c\n"
  expect ending_of("{setup}rounds 1").owners() == ["ada", "ada", "ada"]
  expect ending_of("{setup}rounds 2").owners() == ["bo", "bo", "bo"]
}

test "colluders with exactly a third can make a conflict, and are named" {
  ending = ending_of(double_sale(1, 1, colluder: 1) + each("", "heal\nrounds 3"))
  expect ending.owners() == ["bo", "cy"]
  expect ending.audit.conflict is not none and ending.audit.accusations.keys() == [2]
}

test "colluders with just under a third can't, and are named all the same" {
  split = ending_of(double_sale(100, 100, colluder: 99))
  expect split.owners() == ["ada", "ada"]
  expect split.audit.conflict is none and split.audit.accusations.keys() == [2]
  expect ending_of(double_sale(100, 100, colluder: 99) + "heal\nrounds 2").final_heights() == [6, 6]
}

test "the side without two-thirds takes the other's history when the partition heals" {
  expect ending_of(double_sale(1, 3, colluder: 1)).owners() == ["ada", "cy"]
  expect ending_of(double_sale(1, 3, colluder: 1) + "heal\nrounds 1").owners() == ["cy", "cy"]
}

test "a colluder that has broken no rule isn't accused" {
  ending = ending_of("office a 1\ncolluder b 5\nrounds 4")
  expect ending.final_heights() == [3] and ending.audit.accusations.is_empty()
}

test "nothing is final while every message is lost, and all is once they get through" {
  setup = "office a 1\noffice b 1\nparcel mill ada\nloss 100\ntransfer mill from ada to bo at a\n"
  expect ending_of("{setup}rounds 20").final_heights() == [0, 0]
  expect ending_of("{setup}rounds 20\nloss 0\nrounds 2").owners() == ["bo", "bo"]
}

test "honest offices take turns to propose, and a colluder never does" {
  tree = ending_of(
    "office a 1\ncolluder x 1\noffice b 1\noffice c 1\nrounds 5"
  ).simulation.nodes[0].record.tree
  expect tree.checkpoints.map((_, checkpoint) => checkpoint.proposer) == [0, 2, 3, 0, 2]
}

fn Ending.colluding_weight(self) -> Int {
  @scenario.colluders.keys().sum(office => @scenario.roster.offices[office].weight)
}

// A test that calls this runs twice: on the scenario as it is, and under a random quorum.
fn under_each_quorum(text: Str, seed: Int) -> Text {
  if each(false, true) { with_quorum(random_quorum(seed), text) } else { text }
}

test "in any run, only colluders are accused, and a conflict names a third" (seed: Int) {
  ending = ending_of(under_each_quorum(random_scenario(seed), seed), seed)
  expect ending.audit.accusations.all((office, _) => ending.scenario.colluders.has(office))
  if ending.audit.conflict is not none {
    expect 3 * ending.audit.accused_weight >= ending.scenario.roster.total
    return
  }

  // With no conflict, each office's history is the start of every longer one.
  for _, behind in ending.simulation.nodes {
    for _, ahead in ending.simulation.nodes {
      if behind.head.height <= ahead.head.height {
        expect ahead.record.tree.descends_from(ahead.head, behind.head)
      }
    }
  }
}

test "in any run, no office takes back a transfer that it has treated as final" (seed: Int) {
  plan = scenario.parse(random_scenario(seed) + "\nheal\nloss 0\nrounds 2")
  var settled = Map<OfficeId, List<Transfer>>()
  _ = play(
    plan,
    seed,
    so_far => for office, node in so_far.nodes {
      history = node.record.tree.transfers_between(genesis, node.head)
      if settled.get(office) is some(earlier) {
        expect history.first_items(earlier.size) == earlier
      }

      settled[office] = history
    },
  )
}

test "with under a third colluding, a healed network decides every transfer once" (seed: Int) {
  start = under_each_quorum(random_scenario(seed), seed)
  ending = ending_of(start + "\nheal\nloss 0\nrounds 2", seed)
  if 3 * ending.colluding_weight() >= ending.scenario.roster.total { return }

  lodged = ending.scenario.lodgings.map(lodging => lodging.transfer.number)
  for _, node in ending.simulation.nodes {
    expect node.head.height == ending.simulation.round - 1
    expect node.head == ending.simulation.nodes[0].head
    history = node.record.tree.transfers_between(genesis, node.head)
    expect history.map(sale => sale.number).sorted() == lodged
  }
}

test "the random scenarios reach conflicts, and offenses of both kinds" {
  audits = List.filled_by(300, seed => ending_of(random_scenario(seed), seed).audit)
  offenses = audits.flat_map(found => found.accusations.map((_, accusation) => accusation.offense))
  expect audits.count(found => found.conflict is not none) >= 10
  expect offenses.has(:double_vote) and offenses.has(:spanning_vote)
}

test "an inquiry that accuses nobody changes no later round" (seed: Int) {
  (start, rest) = (random_scenario(seed), "loss 30\nrounds 2\nheal\nrounds 2")
  asked = ending_of("{start}\ninquiry\n{rest}", seed)
  if not asked.simulation.inquiries[0].findings.accusations.is_empty() { return }

  unasked = ending_of("{start}\n{rest}", seed)
  for office, node in asked.simulation.nodes {
    expect node.record == unasked.simulation.nodes[office].record
  }
}

test "an expelled office votes no more, whichever sides name it" {
  sides = each("north harbor | south harbor", "north south | harbor", "north south harbor")
  ending = ending_of(double_sale(1, 1, colluder: 1) + "inquiry\npartition {sides}\nrounds 3")
  for _, node in ending.simulation.nodes { expect node.record.tally.votes_by(2).is_empty() }
}

test "an award that's lodged just before an expulsion reaches every office, whatever the loss" {
  steps = "loss 100\naward mill to cy at south\ninquiry\nrounds 2"
  ending = ending_of(double_sale(2, 1, colluder: 3) + steps)
  (nodes, opening) = (ending.simulation.nodes, ending.simulation.opening)
  expect nodes[0].titles(opening).outcomes.get(11) == :refused(:too_early)
  expect nodes[1].titles(opening).outcomes.get(11) is none
  expect ending.owners() == ["bo or cy", "bo or cy"]
}

test "once under a third is left colluding, a healed network decides every transfer" (seed: Int) {
  start = under_each_quorum(inquiry_scenario(seed), seed)
  ending = ending_of(start + "\ninquiry\nheal\nloss 0\nrounds 2", seed)
  roster = ending.simulation.roster
  colluding = ending.scenario.colluders.keys().sum(office => roster.offices[office].weight)
  if 3 * colluding >= roster.total { return }

  for _, node in ending.simulation.nodes {
    expect node.head.height == ending.simulation.round - 1
    expect node.titles(ending.simulation.opening).outcomes.size == ending.scenario.lodgings.size
  }
}

test "the random inquiries reach repeated conflicts, disputes and awards that take effect" {
  var repeats = 0, disputes = 0, awards = 0
  for seed in 0..200 {
    ending = ending_of(inquiry_scenario(seed), seed)
    (inquiries, outcomes) = (ending.simulation.inquiries, ending.simulation.opening.outcomes)
    if inquiries.count(inquiry => inquiry.findings.conflict is not none) > 1 { repeats += 1 }
    if inquiries.any(inquiry => not inquiry.disputes.is_empty()) { disputes += 1 }
    awards += ending.scenario.lodgings.count(lodging => {
      lodging.transfer.kind is :award and outcomes.get(lodging.transfer.number) == :applied
    })
  }

  expect repeats >= 10 and disputes >= 10 and awards >= 10
}

fn Ending.conflicts_at_inquiries(self) -> Int {
  @simulation.inquiries.count(inquiry => inquiry.findings.conflict is not none)
}

test "the random quorums above two-thirds prevent some conflicts, and not others" {
  var prevented = 0, left = 0
  for seed in 0..100 {
    (quorum, text) = (random_quorum(seed), inquiry_scenario(seed, ratio: 10))
    if 3 * quorum.numerator == 2 * quorum.denominator { continue }
    conflicts = ending_of(with_quorum(quorum, text), seed).conflicts_at_inquiries()
    if conflicts < ending_of("\n{text}", seed).conflicts_at_inquiries() { prevented += 1 }
    if conflicts > 0 { left += 1 }
  }

  expect prevented >= 10 and left >= 10
}
