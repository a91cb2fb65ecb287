// These tests run the real main on a simulated machine.
import server/scenarios { CommandResult, run_command }
import ./generators {
  award_scenario, close_scenario, inquiry_scenario, random_quorum, random_scenario, with_quorum,
}
import ./model
import ./tool { refusal, with_tool }

const partition: [u8] = embed "../examples/partition.txt"
const double_sale: [u8] = embed "../examples/double-sale.txt"
const rewrite: [u8] = embed "../examples/rewrite.txt"

test "a partition of honest offices ends in one set of titles" with scenarios {
  stdout = """
    Final titles at north, east, west, south (checkpoint 6:f7f99e6f)
      mill     bo
      orchard  eve
      - mill from ada to cy (line 13): refused, as ada wasn't the owner

    No final checkpoints conflict.

    No office is accused.

    """
  with_tool(files: [("partition.txt", partition)], () => {
    expect run_command("partition.txt") == CommandResult { stdout }
  })
}

test "a double sale shows both sets of titles, and the double votes" with scenarios {
  stdout = """
    Final titles at north (checkpoint 3:52087ea1)
      mill     bo
      orchard  eve
      - mill from ada to cy (line 13): not final here

    Final titles at south (checkpoint 3:dca4e45f)
      mill     cy
      orchard  eve
      - mill from ada to bo (line 12): not final here

    CONFLICT: 3:52087ea1 and 3:dca4e45f are both final, on different branches.

    Evidence
      harbor (weight 2) voted twice at height 3
        2:b490b489 -> 3:52087ea1
        2:b490b489 -> 3:dca4e45f
      ridge (weight 2) voted twice at height 3
        2:b490b489 -> 3:52087ea1
        2:b490b489 -> 3:dca4e45f
    The accused hold 4 of the total weight of 10.

    """
  with_tool(() => {
    expect run_command("", input: double_sale) == CommandResult { exit_code: 1, stdout }
  })
}

test "a rewritten history shows the vote that spans another" with scenarios {
  stdout = """
    Final titles at north (checkpoint 1:bb6b31f4)
      mill  bo
      - mill from ada to cy (line 12): not final here

    Final titles at south (checkpoint 3:a7246edc)
      mill  cy
      - mill from ada to bo (line 9): not final here

    CONFLICT: 1:bb6b31f4 and 3:a7246edc are both final, on different branches.

    Evidence
      harbor (weight 1) cast a vote that spans another of its own
        1:bb6b31f4 -> 2:7f53eece
        0:00000000 -> 3:a7246edc
    The accused hold 1 of the total weight of 3.

    """
  with_tool(() => {
    expect run_command("", input: rewrite) == CommandResult { exit_code: 1, stdout }
  })
}

test "a conflict is reported wherever the office on its other branch is listed" with scenarios {
  var offices: List<Text> = ["office a 1", "office b 1"]
  offices.insert(each(0..3), "office c 2")
  input = "{offices.join("\n")}\ncolluder x 2\npartition a b x | c x\nrounds 2"
  with_tool(() => {
    ran = run_command("", input)
    expect ran.exit_code == 1 and ran.stdout.contains("\nCONFLICT: 1:")
    expect ran.stdout.contains("\n  x (weight 2) voted twice at height 1\n")
    expect ran.stdout.ends_with("\nThe accused hold 2 of the total weight of 6.\n")
  })
}

// a, b and x all vote for the second link on their side, but a and b lose each other's votes.
test "a conflict is reported when only the combined records show it" with scenarios {
  input = """
    office a 1
    office b 1
    office c 2
    colluder x 2
    partition a b x | c x
    rounds 1
    loss 50
    rounds 1
    """
  with_tool(() => {
    ran = run_command("--seed 3", input)
    expect ran.stdout.starts_with("Final titles at a, b (checkpoint 0:00000000)\n")
    expect ran.exit_code == 1 and ran.stdout.contains("\nCONFLICT: 1:")
  })
}

// The buyers' names were found by a search, which takes a second or two.
test "evidence shows two different votes, even if their hashes start alike" with scenarios {
  input = """
    office north 1
    office south 1
    colluder harbor 1
    parcel mill ada
    partition north harbor | south harbor
    transfer mill from ada to bo37989 at north
    transfer mill from ada to cy45790 at south
    rounds 2
    """
  rounds = """
    round 1: justified 1:a0a9237b57, final 0:00000000 at north | justified 1:a0a9237b51, final 0:00000000 at south
    round 2: justified 2:ca1854d5, final 1:a0a9237b57 at north | justified 2:02de1ef6, final 1:a0a9237b51 at south
    """
  stdout = """
    Final titles at north (checkpoint 1:a0a9237b57)
      mill  bo37989
      - mill from ada to cy45790 (line 7): not final here

    Final titles at south (checkpoint 1:a0a9237b51)
      mill  cy45790
      - mill from ada to bo37989 (line 6): not final here

    CONFLICT: 1:a0a9237b57 and 1:a0a9237b51 are both final, on different branches.

    Evidence
      harbor (weight 1) voted twice at height 1
        0:00000000 -> 1:a0a9237b57
        0:00000000 -> 1:a0a9237b51
    The accused hold 1 of the total weight of 3.

    """
  with_tool(() => {
    expect run_command("", input) == CommandResult { exit_code: 1, stdout }
    expect run_command("--trace", input)
      == CommandResult { exit_code: 1, stdout: "{rounds}\n\n{stdout}" }
  })
}

test "a trace shows each side's progress before the report" with scenarios {
  rounds = """
    round 1: justified 1:bb6b31f4, final 0:00000000 at north | justified 0:00000000, final 0:00000000 at south
    round 2: justified 2:7f53eece, final 1:bb6b31f4 at north | justified 0:00000000, final 0:00000000 at south
    round 3: justified 2:7f53eece, final 1:bb6b31f4 at north | justified 3:a7246edc, final 0:00000000 at south
    round 4: justified 2:7f53eece, final 1:bb6b31f4 at north | justified 4:18b5f004, final 3:a7246edc at south
    """
  with_tool(() => {
    expect run_command("--trace", input: rewrite).stdout
      == "{rounds}\n\n{run_command("", input: rewrite).stdout}"
  })
}

test "a scenario needs no parcels or rounds" with scenarios {
  stdout = """
    Final titles at a (checkpoint 0:00000000)

    No final checkpoints conflict.

    No office is accused.

    """
  with_tool(() => {
    expect run_command("", input: "office a 1") == CommandResult { stdout }
  })
}

test "an award that hasn't taken effect is listed with the reason" with scenarios {
  input = "office a 1\nparcel mill ada\naward mill to bo at a\nrounds 2\naward mill to cy at a"
  with_tool(() => {
    expect run_command("", input).stdout.lines()[1..4] == [
      "  mill  ada",
      "  - mill awarded to bo (line 3): refused, as mill wasn't disputed",
      "  - mill awarded to cy (line 5): not final here",
    ]
  })
}

test "a seed repeats its run, and another seed loses other messages" with scenarios {
  input = "office a 1\noffice b 1\noffice c 1\nloss 30\nrounds 30"
  with_tool(() => {
    expect run_command("--seed 7", input) == run_command("--seed 7", input)
    expect run_command("--seed 7", input) != run_command("--seed 8", input)
  })
}

test "bad input exits with 2, and prints no titles" with scenarios {
  with_tool(() => {
    expect run_command("x") == refusal("\"x\": no such file or folder")
    expect run_command("", input: [0xff]) == refusal("the scenario isn't UTF-8")
    expect run_command("") == refusal("the scenario needs at least one honest office")
    expect run_command("", input: "office a 1\nrounds")
      == refusal("line 2: expected `rounds COUNT`")
    expect run_command("--seed x").exit_code == 2
  })
}

test "unseen characters that would lose a sale are bad input" with scenarios {
  (lines, message) = each(
    (
      "parcel mill ada\n# sold\rtransfer mill from ada to bo at a",
      "line 3: a comment can't have U+000D, which looks like the end of a line",
    ),
    (
      "parcel mill ada\ntransfer mill from ada to bo\u{a0} at a\ntransfer mill from bo to cy at a",
      "line 4: bo looks like a name on line 3, but is written with different characters",
    ),
    (
      "parcel mill Jos\u{e9}\ntransfer mill from Jose\u{301} to bo at a",
      "line 3: Jose\u{301} looks like a name on line 2, but is written with different characters",
    ),
  )
  with_tool(() => {
    expect run_command("", input: "office a 1\n{lines}\nrounds 2\n") == refusal(message)
  })
}

test "case and accents tell people apart, and a name is hashed as it's written" with scenarios {
  lines = [
    "office a 1",
    "parcel mill Jos\u{e9}  # Lines may end with CR LF.",
    "transfer mill from Jos\u{e9} to Jose at a",
    "transfer mill from Jose to jose at a",
    "transfer mill from jose to ali\u{200c}reza at a",
    "transfer mill from ali\u{200c}reza to bo at a",
    "rounds 2",
  ]
  stdout = """
    Final titles at a (checkpoint 1:7802a0a7)
      mill  bo

    No final checkpoints conflict.

    No office is accused.

    """
  with_tool(() => {
    expect run_command("", input: "{lines.join("\r\n")}\r\n") == CommandResult { stdout }
  })
}

test "a damaged scenario is played or refused, and never crashes" (position: u16, byte: u8?) {
  var input = copy double_sale
  at = Int(position) % input.size
  if byte is some(new) { input[at] = new } else { input.truncate(at) }
  plan = scenario.parse(input.utf8_lossy()) catch _ { return }
  played = simulation.play(plan, 1, _ => {})
  expect report.render(plan, played, played.audit()).starts_with("Final titles")
}

test "the command prints what the model does, for any scenario" (seed: Int) with scenarios {
  with_tool(() => model.expect_report(random_scenario(seed), seed))
}

// simulation.tests shows that these seeds reach conflicts, and offenses of both kinds.
test "the command prints what the model does, for scenarios that are known to vary" with scenarios {
  with_tool(() => for seed in 0..300 { model.expect_report(random_scenario(seed), seed) })
}

test "the command prints what the model does, when the last votes are lost" with scenarios {
  with_tool(() => for seed in 0..300 { model.expect_report(close_scenario(seed), seed) })
}

test "the command prints what the model does, with inquiries and awards" (seed: Int)
    with scenarios {
  with_tool(() => model.expect_report(inquiry_scenario(seed), seed))
}

// simulation.tests shows that these seeds reach repeated conflicts, disputes and awards.
test "the command prints what the model does, for inquiries that are known to vary" with scenarios {
  with_tool(() => for seed in 0..200 { model.expect_report(inquiry_scenario(seed), seed) })
}

fn expect_model_reports_under_quorum(seed: Int) {
  quorum = random_quorum(seed)
  for input in [random_scenario(seed), inquiry_scenario(seed, ratio: 10)] {
    model.expect_report(with_quorum(quorum, input), seed, quorum)
  }
}

test "the command prints what the model does, under any quorum" (seed: Int) with scenarios {
  with_tool(() => expect_model_reports_under_quorum(seed))
}

// simulation.tests shows that these quorums prevent some conflicts, and not others.
test "the command prints what the model does, for quorums that are known to vary" with scenarios {
  with_tool(() => for seed in 0..100 { expect_model_reports_under_quorum(seed) })
}

test "the command prints what the model does, with early and rival awards" (seed: Int)
    with scenarios {
  with_tool(() => model.expect_report(award_scenario(seed), seed))
}

// This goes by the disputes that the inquiries list, and not by the model.
test "an award only ends a dispute that the court could see, and no refusal belies an inquiry" (
  seed: Int,
) {
  start = each(inquiry_scenario(seed), award_scenario(seed))
  plan = scenario.parse(start + "\nheal\nloss 0\nrounds 2")
  played = simulation.play(plan, seed, _ => {})
  printed = report.render(plan, played, played.audit())
  expulsions = played.inquiries.filter(held => not held.findings.accusations.is_empty())
  for lodging in plan.lodgings {
    award = lodging.transfer
    if award.kind is not :award { continue }
    listed = expulsions.last_where(held => held.line < award.number)?.disputes else []
    seen = listed.filter(dispute => dispute.parcel == award.parcel)
    is_for_claimant = seen.any(dispute => dispute.claimants.has(award.buyer))
    label = "(line {award.number}): "
    if not printed.contains(label) { expect is_for_claimant }
    if printed.contains("{label}refused, as {award.buyer} wasn't a claimant") {
      expect not seen.is_empty() and not is_for_claimant
    }

    if printed.contains("{label}refused, as it came before the dispute") {
      later = expulsions.filter(held => held.line > award.number).flat_map(held => held.disputes)
      expect later.any(dispute => dispute.parcel == award.parcel)
    }
  }
}
