// These tests run the real main on a simulated machine.
import codec
import server/scenarios { CommandResult, run_command }
import ./chain { Checkpoint, CheckpointId, genesis }
import ./helpers { World, close_scenario, model_breaks_a_rule, random_scenario }
import ./model
import ./offices { OfficeId, Roster }
import ./record { Record }
import ./votes { Vote }

const partition: [u8] = embed "../examples/partition.txt"
const double_sale: [u8] = embed "../examples/double-sale.txt"
const rewrite: [u8] = embed "../examples/rewrite.txt"

fn with_tool(scene: fn()) {
  scenarios.run(main, autostart: false, files: [("partition.txt", partition)], scene)
}

test "a partition of honest offices ends in one set of titles" with scenarios {
  stdout = """
    Final titles at north, east, west, south (checkpoint 6:f7f99e6f)
      mill     bo
      orchard  eve
      - mill from ada to cy (line 13): refused, as ada wasn't the owner

    No final checkpoints conflict.

    No office is accused.

    """
  with_tool(() => {
    expect run_command("partition.txt") == CommandResult { stdout }
  })
}

test "a double sale shows both sets of titles, and the double votes" with scenarios {
  stdout = """
    Final titles at north (checkpoint 3:52087ea1)
      mill     bo
      orchard  eve
      - mill from ada to cy (line 13): not final here

    Final titles at south (checkpoint 3:dca4e45f)
      mill     cy
      orchard  eve
      - mill from ada to bo (line 12): not final here

    CONFLICT: 3:52087ea1 and 3:dca4e45f are both final, on different branches.

    Evidence
      harbor (weight 2) voted twice at height 3
        2:b490b489 -> 3:52087ea1
        2:b490b489 -> 3:dca4e45f
      ridge (weight 2) voted twice at height 3
        2:b490b489 -> 3:52087ea1
        2:b490b489 -> 3:dca4e45f
    The accused hold 4 of the total weight of 10.

    """
  with_tool(() => {
    expect run_command("", input: double_sale) == CommandResult { exit_code: 1, stdout }
  })
}

test "a rewritten history shows the vote that spans another" with scenarios {
  stdout = """
    Final titles at north (checkpoint 1:bb6b31f4)
      mill  bo
      - mill from ada to cy (line 12): not final here

    Final titles at south (checkpoint 3:a7246edc)
      mill  cy
      - mill from ada to bo (line 9): not final here

    CONFLICT: 1:bb6b31f4 and 3:a7246edc are both final, on different branches.

    Evidence
      harbor (weight 1) cast a vote that spans another of its own
        1:bb6b31f4 -> 2:7f53eece
        0:00000000 -> 3:a7246edc
    The accused hold 1 of the total weight of 3.

    """
  with_tool(() => {
    expect run_command("", input: rewrite) == CommandResult { exit_code: 1, stdout }
  })
}

test "a conflict is reported wherever the office on its other branch is listed" with scenarios {
  var offices: List<Text> = ["office a 1", "office b 1"]
  offices.insert(each(0..3), "office c 2")
  input = "{offices.join("\n")}\ncolluder x 2\npartition a b x | c x\nrounds 2"
  with_tool(() => {
    ran = run_command("", input)
    expect ran.exit_code == 1 and ran.stdout.contains("\nCONFLICT: 1:")
    expect ran.stdout.contains("\n  x (weight 2) voted twice at height 1\n")
    expect ran.stdout.ends_with("\nThe accused hold 2 of the total weight of 6.\n")
  })
}

// a, b and x all vote for the second link on their side, but a and b lose each other's votes.
test "a conflict is reported when only the combined records show it" with scenarios {
  input = """
    office a 1
    office b 1
    office c 2
    colluder x 2
    partition a b x | c x
    rounds 1
    loss 50
    rounds 1
    """
  with_tool(() => {
    ran = run_command("--seed 3", input)
    expect ran.stdout.starts_with("Final titles at a, b (checkpoint 0:00000000)\n")
    expect ran.exit_code == 1 and ran.stdout.contains("\nCONFLICT: 1:")
  })
}

// The buyers' names were found by a search, which takes a second or two.
test "evidence shows two different votes, even if their hashes start alike" with scenarios {
  input = """
    office north 1
    office south 1
    colluder harbor 1
    parcel mill ada
    partition north harbor | south harbor
    transfer mill from ada to bo37989 at north
    transfer mill from ada to cy45790 at south
    rounds 2
    """
  stdout = """
    round 1: justified 1:a0a9237b57, final 0:00000000 at north | justified 1:a0a9237b51, final 0:00000000 at south
    round 2: justified 2:ca1854d5, final 1:a0a9237b57 at north | justified 2:02de1ef6, final 1:a0a9237b51 at south

    Final titles at north (checkpoint 1:a0a9237b57)
      mill  bo37989
      - mill from ada to cy45790 (line 7): not final here

    Final titles at south (checkpoint 1:a0a9237b51)
      mill  cy45790
      - mill from ada to bo37989 (line 6): not final here

    CONFLICT: 1:a0a9237b57 and 1:a0a9237b51 are both final, on different branches.

    Evidence
      harbor (weight 1) voted twice at height 1
        0:00000000 -> 1:a0a9237b57
        0:00000000 -> 1:a0a9237b51
    The accused hold 1 of the total weight of 3.

    """
  with_tool(() => {
    expect run_command("--trace", input) == CommandResult { exit_code: 1, stdout }
  })
}

test "a trace shows each side's progress before the report" with scenarios {
  rounds = """
    round 1: justified 1:bb6b31f4, final 0:00000000 at north | justified 0:00000000, final 0:00000000 at south
    round 2: justified 2:7f53eece, final 1:bb6b31f4 at north | justified 0:00000000, final 0:00000000 at south
    round 3: justified 2:7f53eece, final 1:bb6b31f4 at north | justified 3:a7246edc, final 0:00000000 at south
    round 4: justified 2:7f53eece, final 1:bb6b31f4 at north | justified 4:18b5f004, final 3:a7246edc at south
    """
  with_tool(() => {
    expect run_command("--trace", input: rewrite).stdout
      == "{rounds}\n\n{run_command("", input: rewrite).stdout}"
  })
}

test "a scenario needs no parcels or rounds" with scenarios {
  stdout = """
    Final titles at a (checkpoint 0:00000000)

    No final checkpoints conflict.

    No office is accused.

    """
  with_tool(() => {
    expect run_command("", input: "office a 1") == CommandResult { stdout }
  })
}

test "an award that hasn't taken effect is listed with the reason" with scenarios {
  input = "office a 1\nparcel mill ada\naward mill to bo at a\nrounds 2\naward mill to cy at a"
  with_tool(() => {
    expect run_command("", input).stdout.lines()[1..4] == [
      "  mill  ada",
      "  - mill awarded to bo (line 3): refused, as bo wasn't a claimant",
      "  - mill awarded to cy (line 5): not final here",
    ]
  })
}

test "a seed repeats its run, and another seed loses other messages" with scenarios {
  input = "office a 1\noffice b 1\noffice c 1\nloss 30\nrounds 30"
  with_tool(() => {
    expect run_command("--seed 7", input) == run_command("--seed 7", input)
    expect run_command("--seed 7", input) != run_command("--seed 8", input)
  })
}

fn refusal(message: Str) -> CommandResult {
  CommandResult { exit_code: 2, stderr: "finality: {message}\n" }
}

test "bad input exits with 2, and prints no titles" with scenarios {
  with_tool(() => {
    expect run_command("x") == refusal("\"x\": no such file or folder")
    expect run_command("", input: [0xff]) == refusal("the scenario isn't UTF-8")
    expect run_command("") == refusal("the scenario needs at least one honest office")
    expect run_command("", input: "office a 1\nrounds")
      == refusal("line 2: expected `rounds COUNT`")
    expect run_command("--seed x").exit_code == 2
  })
}

test "a damaged scenario is played or refused, and never crashes" (position: u16, byte: u8?) {
  var input = copy double_sale
  at = Int(position) % input.size
  if byte is some(new) { input[at] = new } else { input.truncate(at) }
  plan = scenario.parse(input.utf8_lossy()) catch _ { return }
  played = simulation.play(plan, 1, _ => {})
  expect report.render(plan, played, played.audit()).starts_with("Final titles")
}

// The model below works out what the command should print from the honest offices' records. It
// shares the simulation with the command, but not the audit, the titles or the report.
data Holding { office: OfficeId, head: CheckpointId, record: Record }

// The checkpoints that lead to `id` in this office's record, oldest first.
fn model_history(held: Holding, id: CheckpointId) -> List<Checkpoint> {
  if id == genesis { return [] }
  checkpoint = held.record.tree.checkpoints[id]
  model_history(held, checkpoint.parent) + [checkpoint]
}

fn model_owner(held: Holding) -> Text {
  var owner = "p0"
  for checkpoint in model_history(held, held.head) {
    for sale in checkpoint.batch {
      if sale.seller == owner { owner = sale.buyer }
    }
  }

  owner
}

// All that the honest offices have received between them.
fn model_world(roster: Roster, holdings: [Holding]) -> World {
  checkpoints = holdings.flat_map(held => held.record.tree.checkpoints.values())
  World {
    weights: roster.offices.map(office => office.weight),
    checkpoints: Set.of(checkpoints).keys(),
    cast: Set.of(holdings.flat_map(held => held.record.tally.votes.values())).keys(),
  }
}

// Each way to charge the office that cast these votes, and show two of them.
fn model_charges(cast: [Vote]) -> List<Text> {
  var charges = List<Text>()
  for a in cast {
    for b in cast.filter(other => model_breaks_a_rule(a, other)) {
      charge = if a.link.target.height == b.link.target.height {
        "voted twice at height {a.link.target.height}"
      } else {
        "cast a vote that spans another of its own"
      }

      charges.push("{charge}\n{model_line(a)}{model_line(b)}")
      charges.push("{charge}\n{model_line(b)}{model_line(a)}")
    }
  }

  charges
}

fn model_label(id: CheckpointId) -> Text { "{id.height}:{codec.hex(id.digest[..4])}" }

fn model_line(vote: Vote) -> Text {
  "    {model_label(vote.link.source)} -> {model_label(vote.link.target)}\n"
}

fn expect_titles(sections: [Text], roster: Roster, holdings: [Holding]) {
  groups = holdings.group_by(held => held.head).values()
  expect sections.size == groups.size
  for at, group in groups {
    names = group.map(held => roster.offices[held.office].name).join(", ")
    lines = sections[at].lines()
    expect lines[0] == "Final titles at {names} (checkpoint {model_label(group[0].head)})"
    expect group.all(held => lines[1] == "  mill  {model_owner(held)}")
  }
}

fn expect_conflict(section: Str, exit_code: Int, world: World) {
  conflicts = model.conflicts(world)
  lowest = conflicts.map(((_, high)) => high.height).min() else {
    expect exit_code == 0 and section == "No final checkpoints conflict."
    return
  }

  expect exit_code == 1
  expect conflicts.any(((low, high)) => {
    pair = "{model_label(low)} and {model_label(high)}"
    high.height == lowest and section == "CONFLICT: {pair} are both final, on different branches."
  })
}

fn expect_evidence(section: Str, plan: Scenario, recorded: [Vote]) {
  var accused = 0, weight = 0
  for id, office in plan.roster.offices {
    charges = model_charges(recorded.filter(vote => vote.office == id))
    if charges.is_empty() { continue }
    expect plan.colluders.has(id)
    expect charges.any(charge => {
      section.contains("\n  {office.name} (weight {office.weight}) {charge}")
    })

    accused += 1
    weight += office.weight
  }

  if accused == 0 {
    expect section == "No office is accused.\n"
  } else {
    expect section.lines().size == 3 * accused + 2
    expect section.ends_with("hold {weight} of the total weight of {plan.roster.total}.\n")
  }
}

fn expect_model_report(input: Str, seed: Int) {
  plan = scenario.parse(input)
  played = simulation.play(plan, seed, _ => {})
  holdings =
    played.nodes.map((office, node) => Holding { office, head: node.head, record: node.record })
  world = model_world(plan.roster, holdings)
  ran = run_command("--seed={seed}", input)
  sections: List<Text> = ran.stdout.split_text("\n\n").map(section => "{section}")
  expect_titles(sections[..sections.size - 2], plan.roster, holdings)
  expect_conflict(sections[sections.size - 2], ran.exit_code, world)
  expect_evidence(sections[sections.size - 1], plan, world.cast)
}

test "the command prints what the model does, for any scenario" (seed: Int) with scenarios {
  with_tool(() => expect_model_report(random_scenario(seed), seed))
}

// simulation.tests shows that these seeds reach conflicts, and offenses of both kinds.
test "the command prints what the model does, for scenarios that are known to vary" with scenarios {
  with_tool(() => for seed in 0..300 { expect_model_report(random_scenario(seed), seed) })
}

test "the command prints what the model does, when the last votes are lost" with scenarios {
  with_tool(() => for seed in 0..300 { expect_model_report(close_scenario(seed), seed) })
}
