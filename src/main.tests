// These tests run the real main on a simulated machine.
import server/scenarios { CommandResult, run_command }

const partition: [u8] = embed "../examples/partition.txt"
const double_sale: [u8] = embed "../examples/double-sale.txt"
const rewrite: [u8] = embed "../examples/rewrite.txt"

fn with_tool(scene: fn()) {
  scenarios.run(main, autostart: false, files: [("partition.txt", partition)], scene)
}

test "a partition of honest offices ends in one set of titles" with scenarios {
  stdout = """
    Final titles at north, east, west, south (checkpoint 6:f7f99e6f)
      mill     bo
      orchard  eve
      - mill from ada to cy (line 13): refused, as ada wasn't the owner

    No final checkpoints conflict.

    No office is accused.

    """
  with_tool(() => {
    expect run_command("partition.txt") == CommandResult { stdout }
  })
}

test "a double sale shows both sets of titles, and the double votes" with scenarios {
  stdout = """
    Final titles at north (checkpoint 3:52087ea1)
      mill     bo
      orchard  eve
      - mill from ada to cy (line 13): not final here

    Final titles at south (checkpoint 3:dca4e45f)
      mill     cy
      orchard  eve
      - mill from ada to bo (line 12): not final here

    CONFLICT: 3:52087ea1 and 3:dca4e45f are both final, on different branches.

    Evidence
      harbor (weight 2) voted twice at height 3
        2:b490b489 -> 3:52087ea1
        2:b490b489 -> 3:dca4e45f
      ridge (weight 2) voted twice at height 3
        2:b490b489 -> 3:52087ea1
        2:b490b489 -> 3:dca4e45f
    The accused hold 4 of the total weight of 10.

    """
  with_tool(() => {
    expect run_command("", input: double_sale) == CommandResult { exit_code: 1, stdout }
  })
}

test "a rewritten history shows the vote that spans another" with scenarios {
  stdout = """
    Final titles at north (checkpoint 1:bb6b31f4)
      mill  bo
      - mill from ada to cy (line 12): not final here

    Final titles at south (checkpoint 3:a7246edc)
      mill  cy
      - mill from ada to bo (line 9): not final here

    CONFLICT: 1:bb6b31f4 and 3:a7246edc are both final, on different branches.

    Evidence
      harbor (weight 1) cast a vote that spans another of its own
        1:bb6b31f4 -> 2:7f53eece
        0:00000000 -> 3:a7246edc
    The accused hold 1 of the total weight of 3.

    """
  with_tool(() => {
    expect run_command("", input: rewrite) == CommandResult { exit_code: 1, stdout }
  })
}

test "a trace shows each side's progress before the report" with scenarios {
  rounds = """
    round 1: justified 1:bb6b31f4, final 0:00000000 at north | justified 0:00000000, final 0:00000000 at south
    round 2: justified 2:7f53eece, final 1:bb6b31f4 at north | justified 0:00000000, final 0:00000000 at south
    round 3: justified 2:7f53eece, final 1:bb6b31f4 at north | justified 3:a7246edc, final 0:00000000 at south
    round 4: justified 2:7f53eece, final 1:bb6b31f4 at north | justified 4:18b5f004, final 3:a7246edc at south
    """
  with_tool(() => {
    expect run_command("--trace", input: rewrite).stdout
      == "{rounds}\n\n{run_command("", input: rewrite).stdout}"
  })
}

test "a scenario needs no parcels or rounds" with scenarios {
  stdout = """
    Final titles at a (checkpoint 0:00000000)

    No final checkpoints conflict.

    No office is accused.

    """
  with_tool(() => {
    expect run_command("", input: "office a 1") == CommandResult { stdout }
  })
}

test "a seed repeats its run, and another seed loses other messages" with scenarios {
  input = "office a 1\noffice b 1\noffice c 1\nloss 30\nrounds 30"
  with_tool(() => {
    expect run_command("--seed 7", input) == run_command("--seed 7", input)
    expect run_command("--seed 7", input) != run_command("--seed 8", input)
  })
}

fn refusal(message: Str) -> CommandResult {
  CommandResult { exit_code: 2, stderr: "finality: {message}\n" }
}

test "bad input exits with 2, and prints no titles" with scenarios {
  with_tool(() => {
    expect run_command("x") == refusal("\"x\": no such file or folder")
    expect run_command("", input: [0xff]) == refusal("the scenario isn't UTF-8")
    expect run_command("") == refusal("the scenario needs at least one honest office")
    expect run_command("", input: "office a 1\nrounds")
      == refusal("line 2: expected `rounds COUNT`")
    expect run_command("--seed x").exit_code == 2
  })
}

test "a damaged scenario is played or refused, and never crashes" (position: u16, byte: u8?) {
  var input = copy double_sale
  at = Int(position) % input.size
  if byte is some(new) { input[at] = new } else { input.truncate(at) }
  plan = scenario.parse(input.utf8_lossy()) catch _ { return }
  played = simulation.play(plan, 1, _ => {})
  findings = audit.examine(plan.roster, played.nodes.map((_, node) => node.record))
  expect report.render(plan, played, findings).starts_with("Final titles")
}
