// These tests run the real main on a simulated machine.
import codec
import server/scenarios { CommandResult, run_command }
import ./chain { CheckpointId, genesis }
import ./helpers {
  World, award_scenario, close_scenario, inquiry_scenario, model_breaks_a_rule, random_quorum,
  random_scenario, with_quorum,
}
import ./model { Book }
import ./offices { OfficeId, Quorum, Weight, two_thirds }
import ./record { Record }
import ./titles { Transfer }
import ./votes { Vote }

const partition: [u8] = embed "../examples/partition.txt"
const double_sale: [u8] = embed "../examples/double-sale.txt"
const rewrite: [u8] = embed "../examples/rewrite.txt"

fn with_tool(scene: fn()) {
  scenarios.run(main, autostart: false, files: [("partition.txt", partition)], scene)
}

test "a partition of honest offices ends in one set of titles" with scenarios {
  stdout = """
    Final titles at north, east, west, south (checkpoint 6:f7f99e6f)
      mill     bo
      orchard  eve
      - mill from ada to cy (line 13): refused, as ada wasn't the owner

    No final checkpoints conflict.

    No office is accused.

    """
  with_tool(() => {
    expect run_command("partition.txt") == CommandResult { stdout }
  })
}

test "a double sale shows both sets of titles, and the double votes" with scenarios {
  stdout = """
    Final titles at north (checkpoint 3:52087ea1)
      mill     bo
      orchard  eve
      - mill from ada to cy (line 13): not final here

    Final titles at south (checkpoint 3:dca4e45f)
      mill     cy
      orchard  eve
      - mill from ada to bo (line 12): not final here

    CONFLICT: 3:52087ea1 and 3:dca4e45f are both final, on different branches.

    Evidence
      harbor (weight 2) voted twice at height 3
        2:b490b489 -> 3:52087ea1
        2:b490b489 -> 3:dca4e45f
      ridge (weight 2) voted twice at height 3
        2:b490b489 -> 3:52087ea1
        2:b490b489 -> 3:dca4e45f
    The accused hold 4 of the total weight of 10.

    """
  with_tool(() => {
    expect run_command("", input: double_sale) == CommandResult { exit_code: 1, stdout }
  })
}

test "a rewritten history shows the vote that spans another" with scenarios {
  stdout = """
    Final titles at north (checkpoint 1:bb6b31f4)
      mill  bo
      - mill from ada to cy (line 12): not final here

    Final titles at south (checkpoint 3:a7246edc)
      mill  cy
      - mill from ada to bo (line 9): not final here

    CONFLICT: 1:bb6b31f4 and 3:a7246edc are both final, on different branches.

    Evidence
      harbor (weight 1) cast a vote that spans another of its own
        1:bb6b31f4 -> 2:7f53eece
        0:00000000 -> 3:a7246edc
    The accused hold 1 of the total weight of 3.

    """
  with_tool(() => {
    expect run_command("", input: rewrite) == CommandResult { exit_code: 1, stdout }
  })
}

test "a conflict is reported wherever the office on its other branch is listed" with scenarios {
  var offices: List<Text> = ["office a 1", "office b 1"]
  offices.insert(each(0..3), "office c 2")
  input = "{offices.join("\n")}\ncolluder x 2\npartition a b x | c x\nrounds 2"
  with_tool(() => {
    ran = run_command("", input)
    expect ran.exit_code == 1 and ran.stdout.contains("\nCONFLICT: 1:")
    expect ran.stdout.contains("\n  x (weight 2) voted twice at height 1\n")
    expect ran.stdout.ends_with("\nThe accused hold 2 of the total weight of 6.\n")
  })
}

// a, b and x all vote for the second link on their side, but a and b lose each other's votes.
test "a conflict is reported when only the combined records show it" with scenarios {
  input = """
    office a 1
    office b 1
    office c 2
    colluder x 2
    partition a b x | c x
    rounds 1
    loss 50
    rounds 1
    """
  with_tool(() => {
    ran = run_command("--seed 3", input)
    expect ran.stdout.starts_with("Final titles at a, b (checkpoint 0:00000000)\n")
    expect ran.exit_code == 1 and ran.stdout.contains("\nCONFLICT: 1:")
  })
}

// The buyers' names were found by a search, which takes a second or two.
test "evidence shows two different votes, even if their hashes start alike" with scenarios {
  input = """
    office north 1
    office south 1
    colluder harbor 1
    parcel mill ada
    partition north harbor | south harbor
    transfer mill from ada to bo37989 at north
    transfer mill from ada to cy45790 at south
    rounds 2
    """
  rounds = """
    round 1: justified 1:a0a9237b57, final 0:00000000 at north | justified 1:a0a9237b51, final 0:00000000 at south
    round 2: justified 2:ca1854d5, final 1:a0a9237b57 at north | justified 2:02de1ef6, final 1:a0a9237b51 at south
    """
  stdout = """
    Final titles at north (checkpoint 1:a0a9237b57)
      mill  bo37989
      - mill from ada to cy45790 (line 7): not final here

    Final titles at south (checkpoint 1:a0a9237b51)
      mill  cy45790
      - mill from ada to bo37989 (line 6): not final here

    CONFLICT: 1:a0a9237b57 and 1:a0a9237b51 are both final, on different branches.

    Evidence
      harbor (weight 1) voted twice at height 1
        0:00000000 -> 1:a0a9237b57
        0:00000000 -> 1:a0a9237b51
    The accused hold 1 of the total weight of 3.

    """
  with_tool(() => {
    expect run_command("", input) == CommandResult { exit_code: 1, stdout }
    expect run_command("--trace", input)
      == CommandResult { exit_code: 1, stdout: "{rounds}\n\n{stdout}" }
  })
}

test "a trace shows each side's progress before the report" with scenarios {
  rounds = """
    round 1: justified 1:bb6b31f4, final 0:00000000 at north | justified 0:00000000, final 0:00000000 at south
    round 2: justified 2:7f53eece, final 1:bb6b31f4 at north | justified 0:00000000, final 0:00000000 at south
    round 3: justified 2:7f53eece, final 1:bb6b31f4 at north | justified 3:a7246edc, final 0:00000000 at south
    round 4: justified 2:7f53eece, final 1:bb6b31f4 at north | justified 4:18b5f004, final 3:a7246edc at south
    """
  with_tool(() => {
    expect run_command("--trace", input: rewrite).stdout
      == "{rounds}\n\n{run_command("", input: rewrite).stdout}"
  })
}

test "a scenario needs no parcels or rounds" with scenarios {
  stdout = """
    Final titles at a (checkpoint 0:00000000)

    No final checkpoints conflict.

    No office is accused.

    """
  with_tool(() => {
    expect run_command("", input: "office a 1") == CommandResult { stdout }
  })
}

test "an award that hasn't taken effect is listed with the reason" with scenarios {
  input = "office a 1\nparcel mill ada\naward mill to bo at a\nrounds 2\naward mill to cy at a"
  with_tool(() => {
    expect run_command("", input).stdout.lines()[1..4] == [
      "  mill  ada",
      "  - mill awarded to bo (line 3): refused, as mill wasn't disputed",
      "  - mill awarded to cy (line 5): not final here",
    ]
  })
}

test "a seed repeats its run, and another seed loses other messages" with scenarios {
  input = "office a 1\noffice b 1\noffice c 1\nloss 30\nrounds 30"
  with_tool(() => {
    expect run_command("--seed 7", input) == run_command("--seed 7", input)
    expect run_command("--seed 7", input) != run_command("--seed 8", input)
  })
}

fn refusal(message: Str) -> CommandResult {
  CommandResult { exit_code: 2, stderr: "finality: {message}\n" }
}

test "bad input exits with 2, and prints no titles" with scenarios {
  with_tool(() => {
    expect run_command("x") == refusal("\"x\": no such file or folder")
    expect run_command("", input: [0xff]) == refusal("the scenario isn't UTF-8")
    expect run_command("") == refusal("the scenario needs at least one honest office")
    expect run_command("", input: "office a 1\nrounds")
      == refusal("line 2: expected `rounds COUNT`")
    expect run_command("--seed x").exit_code == 2
  })
}

test "unseen characters that would lose a sale are bad input" with scenarios {
  (lines, message) = each(
    (
      "parcel mill ada\n# sold\rtransfer mill from ada to bo at a",
      "line 3: a comment can't have U+000D, which looks like the end of a line",
    ),
    (
      "parcel mill ada\ntransfer mill from ada to bo\u{a0} at a\ntransfer mill from bo to cy at a",
      "line 4: bo looks like a name on line 3, but is written with different characters",
    ),
    (
      "parcel mill Jos\u{e9}\ntransfer mill from Jose\u{301} to bo at a",
      "line 3: Jose\u{301} looks like a name on line 2, but is written with different characters",
    ),
  )
  with_tool(() => {
    expect run_command("", input: "office a 1\n{lines}\nrounds 2\n") == refusal(message)
  })
}

test "case and accents tell people apart, and a name is hashed as it's written" with scenarios {
  lines = [
    "office a 1",
    "parcel mill Jos\u{e9}  # Lines may end with CR LF.",
    "transfer mill from Jos\u{e9} to Jose at a",
    "transfer mill from Jose to jose at a",
    "transfer mill from jose to ali\u{200c}reza at a",
    "transfer mill from ali\u{200c}reza to bo at a",
    "rounds 2",
  ]
  stdout = """
    Final titles at a (checkpoint 1:7802a0a7)
      mill  bo

    No final checkpoints conflict.

    No office is accused.

    """
  with_tool(() => {
    expect run_command("", input: "{lines.join("\r\n")}\r\n") == CommandResult { stdout }
  })
}

test "a damaged scenario is played or refused, and never crashes" (position: u16, byte: u8?) {
  var input = copy double_sale
  at = Int(position) % input.size
  if byte is some(new) { input[at] = new } else { input.truncate(at) }
  plan = scenario.parse(input.utf8_lossy()) catch _ { return }
  played = simulation.play(plan, 1, _ => {})
  expect report.render(plan, played, played.audit()).starts_with("Final titles")
}

// The model below works out what the command should print from the honest offices' records. It
// shares the simulation with the command, but not the audit, the titles, the settlement or the
// report.
data Holding { office: OfficeId, head: CheckpointId, record: Record }

fn holdings_after(input: Str, seed: Int) -> List<Holding> {
  played = simulation.play(scenario.parse(input), seed, _ => {})
  played.nodes.map((office, node) => Holding { office, head: node.head, record: node.record })
}

// What the model carries from one expulsion to the next.
data Term { weights: List<Weight>, quorum: Quorum, root: CheckpointId, book: Book }

// All that the honest offices have received between them.
fn model_world(term: Term, holdings: [Holding]) -> World {
  checkpoints = holdings.flat_map(held => held.record.tree.checkpoints.values())
  World {
    weights: term.weights,
    checkpoints: Set.of(checkpoints).keys(),
    cast: Set.of(holdings.flat_map(held => held.record.tally.votes.values())).keys(),
    root: term.root,
    quorum: term.quorum,
  }
}

// Each way to charge the office that cast these votes, and show two of them.
fn model_charges(cast: [Vote]) -> List<Text> {
  var charges = List<Text>()
  for a in cast {
    for b in cast.filter(other => model_breaks_a_rule(a, other)) {
      charge = if a.link.target.height == b.link.target.height {
        "voted twice at height {a.link.target.height}"
      } else {
        "cast a vote that spans another of its own"
      }

      charges.push("{charge}\n{model_line(a)}{model_line(b)}")
      charges.push("{charge}\n{model_line(b)}{model_line(a)}")
    }
  }

  charges
}

fn model_label(id: CheckpointId) -> Text { "{id.height}:{codec.hex(id.digest[..4])}" }

fn model_line(vote: Vote) -> Text {
  "    {model_label(vote.link.source)} -> {model_label(vote.link.target)}\n"
}

fn model_reason(book: Book, award: Transfer) -> Text {
  if book.objections.has((award.number, :undisputed)) { return "{award.parcel} wasn't disputed" }
  if book.objections.has((award.number, :early)) { return "it came before the dispute" }
  "{award.buyer} wasn't a claimant"
}

// The random scenarios' parcels have names of one length, so they need no padding.
fn model_title_lines(plan: Scenario, book: Book) -> List<Text> {
  var lines = book.holders.map((parcel, holders) => {
    if holders is [owner] {
      "  {parcel}  {owner}"
    } else {
      "  {parcel}  (disputed: {holders.join(", ")})"
    }
  })

  for lodging in plan.lodgings {
    lodged = lodging.transfer
    if book.done.has(lodged) { continue }
    (what, why) = if lodged.seller == "" {
      ("awarded to {lodged.buyer}", model_reason(book, lodged))
    } else {
      ("from {lodged.seller} to {lodged.buyer}", "{lodged.seller} wasn't the owner")
    }

    status = if book.decided.has(lodged.number) { "refused, as {why}" } else { "not final here" }
    lines.push("  - {lodged.parcel} {what} (line {lodged.number}): {status}")
  }

  lines
}

fn expect_titles(sections: [Text], plan: Scenario, term: Term, holdings: [Holding]) {
  groups = holdings.group_by(held => held.head).values()
  expect sections.size == groups.size
  for at, group in groups {
    names = group.map(held => plan.roster.offices[held.office].name).join(", ")
    lines = sections[at].lines()
    expect lines[0] == "Final titles at {names} (checkpoint {model_label(group[0].head)})"
    for held in group {
      book = term.book.after(model.history(model_world(term, [held]), held.head))
      expect lines[1..].join("\n") == model_title_lines(plan, book).join("\n")
    }
  }
}

fn expect_conflict(section: Str, world: World) {
  conflicts = model.conflicts(world)
  lowest = conflicts.map(((_, high)) => high.height).min() else {
    expect section == "No final checkpoints conflict."
    return
  }

  expect conflicts.any(((low, high)) => {
    pair = "{model_label(low)} and {model_label(high)}"
    high.height == lowest and section == "CONFLICT: {pair} are both final, on different branches."
  })
}

// Returns the accused.
fn expect_evidence(section: Str, plan: Scenario, world: World) -> List<OfficeId> {
  var accused = List<OfficeId>(), weight = 0
  for id, office in plan.roster.offices {
    charges = model_charges(world.cast.filter(vote => vote.office == id))
    if charges.is_empty() { continue }
    expect plan.colluders.has(id) and world.weights[id] > 0
    expect charges.any(charge => {
      section.contains("\n  {office.name} (weight {office.weight}) {charge}")
    })

    accused.push(id)
    weight += office.weight
  }

  if accused.is_empty() {
    expect section == "No office is accused.\n"
  } else {
    expect section.lines().size == 3 * accused.size + 2
    expect section.ends_with("hold {weight} of the total weight of {world.weights.sum()}.\n")
  }

  expect 3 * weight >= world.weights.sum() or model.conflicts(world).is_empty()
  accused
}

// Each buyer is a holder afterwards or sold the parcel on, and each new holder was a buyer.
fn expect_no_sale_lost_or_invented(before: Book, endings: [Book], settled: Book) {
  sales = endings.flat_map(ending => ending.done[before.done.size..].list())
  for sale in sales {
    expect settled.holders[sale.parcel].has(sale.buyer)
      or sales.any(
        next => next != sale and next.parcel == sale.parcel and next.seller == sale.buyer
      )
  }

  for parcel, holders in settled.holders {
    expect holders == before.holders[parcel]
      or holders.all(holder => sales.any(sale => sale.parcel == parcel and sale.buyer == holder))
  }
}

// Checks the block of the inquiry that follows these lines, and makes its expulsion, if any.
fn expect_inquiry(section: Str, earlier: [Str], seed: Int, edit term: Term) {
  input = earlier.join("\n")
  plan = scenario.parse(input)
  world = model_world(term, holdings_after(input, seed))
  lines = section.lines()
  end = lines.find_where(line => line.starts_with("Expelled")) else lines.size
  expect lines[0] == "Inquiry at line {earlier.size + 1}"
  expect_conflict(lines[1], world)
  accused = expect_evidence("{lines[2..end].join("\n")}\n", plan, world)
  if accused.is_empty() {
    expect lines.size == 3
    return
  }

  endings = term.book.after_each_final_history(world)
  settled = term.book.settled(endings, line: earlier.size + 1)
  expect_no_sale_lost_or_invented(term.book, endings, settled)
  term.book = settled
  term.root.height = plan.steps.sum(step => if step is :rounds(count) { count } else { 0 })
  for office in accused { term.weights[office] = 0 }

  names = accused.map(office => plan.roster.offices[office].name).join(", ")
  var expected = "Expelled: {names}. The total weight is now {term.weights.sum()}."
  for parcel, holders in term.book.holders {
    if holders.size > 1 { expected.add("\nDisputed: {parcel} ({holders.join(", ")})") }
  }

  expect lines[end..].join("\n") == expected
}

// The model is told the quorum, so that it doesn't depend on how that line is read.
fn expect_model_report(input: Str, seed: Int, quorum: Quorum = two_thirds) {
  plan = scenario.parse(input)
  ran = run_command("--seed={seed}", input)
  var sections: List<Text> = ran.stdout.split_text("\n\n").map(section => "{section}")
  var term = Term {
    weights: plan.roster.offices.map(office => office.weight),
    quorum,
    root: genesis,
    book: Book { holders: Map.of(plan.owners.keys(), parcel => (parcel, ["p0"])) },
  }

  lines = input.lines()
  for at, line in lines {
    if line == "inquiry" {
      expect_inquiry(sections.remove(0), lines[..at], seed, edit term)
    }
  }

  holdings = holdings_after(input, seed)
  world = model_world(term, holdings)
  expect_titles(sections[..sections.size - 2], plan, term, holdings)
  expect_conflict(sections[sections.size - 2], world)
  _ = expect_evidence(sections[sections.size - 1], plan, world)

  // Every line that says whether there's a conflict has been checked by now.
  expect ran.exit_code == if ran.stdout.contains("\nCONFLICT: ") { 1 } else { 0 }
}

test "the command prints what the model does, for any scenario" (seed: Int) with scenarios {
  with_tool(() => expect_model_report(random_scenario(seed), seed))
}

// simulation.tests shows that these seeds reach conflicts, and offenses of both kinds.
test "the command prints what the model does, for scenarios that are known to vary" with scenarios {
  with_tool(() => for seed in 0..300 { expect_model_report(random_scenario(seed), seed) })
}

test "the command prints what the model does, when the last votes are lost" with scenarios {
  with_tool(() => for seed in 0..300 { expect_model_report(close_scenario(seed), seed) })
}

test "the command prints what the model does, with inquiries and awards" (seed: Int)
    with scenarios {
  with_tool(() => expect_model_report(inquiry_scenario(seed), seed))
}

// simulation.tests shows that these seeds reach repeated conflicts, disputes and awards.
test "the command prints what the model does, for inquiries that are known to vary" with scenarios {
  with_tool(() => for seed in 0..200 { expect_model_report(inquiry_scenario(seed), seed) })
}

fn expect_model_reports_under_quorum(seed: Int) {
  quorum = random_quorum(seed)
  for input in [random_scenario(seed), inquiry_scenario(seed, ratio: 10)] {
    expect_model_report(with_quorum(quorum, input), seed, quorum)
  }
}

test "the command prints what the model does, under any quorum" (seed: Int) with scenarios {
  with_tool(() => expect_model_reports_under_quorum(seed))
}

// simulation.tests shows that these quorums prevent some conflicts, and not others.
test "the command prints what the model does, for quorums that are known to vary" with scenarios {
  with_tool(() => for seed in 0..100 { expect_model_reports_under_quorum(seed) })
}

test "the command prints what the model does, with early and rival awards" (seed: Int)
    with scenarios {
  with_tool(() => expect_model_report(award_scenario(seed), seed))
}

// This goes by the disputes that the inquiries list, and not by the model.
test "an award only ends a dispute that the court could see, and no refusal belies an inquiry" (
  seed: Int,
) {
  start = each(inquiry_scenario(seed), award_scenario(seed))
  plan = scenario.parse(start + "\nheal\nloss 0\nrounds 2")
  played = simulation.play(plan, seed, _ => {})
  printed = report.render(plan, played, played.audit())
  expulsions = played.inquiries.filter(held => not held.findings.accusations.is_empty())
  for lodging in plan.lodgings {
    award = lodging.transfer
    if not award.is_award() { continue }
    listed = expulsions.last_where(held => held.line < award.number)?.disputes else []
    seen = listed.filter(dispute => dispute.parcel == award.parcel)
    is_for_claimant = seen.any(dispute => dispute.claimants.has(award.buyer))
    label = "(line {award.number}): "
    if not printed.contains(label) { expect is_for_claimant }
    if printed.contains("{label}refused, as {award.buyer} wasn't a claimant") {
      expect not seen.is_empty() and not is_for_claimant
    }

    if printed.contains("{label}refused, as it came before the dispute") {
      later = expulsions.filter(held => held.line > award.number).flat_map(held => held.disputes)
      expect later.any(dispute => dispute.parcel == award.parcel)
    }
  }
}
