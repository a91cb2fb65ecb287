// The transfers of one parcel that one office takes are decided in the order of their lines.
import server/scenarios { CommandResult, run_command }
import ./generators { inquiry_scenario, line_of_sales }
import ./scenario
import ./simulation
import ./titles { Transfer }
import ./tool { with_tool }

test "a sale waits for an earlier one that a partition holds back" with scenarios {
  input = """
    office north 2
    office south 1
    parcel mill ada
    partition north | south
    transfer mill from ada to bo at south
    heal
    transfer mill from bo to cy at south
    partition north | south
    rounds 2
    heal
    rounds 2
    """
  stdout = """
    round 1: justified 1:443b7284, final 0:00000000 at north | justified 0:00000000, final 0:00000000 at south
    round 2: justified 2:83591028, final 1:443b7284 at north | justified 0:00000000, final 0:00000000 at south
    round 3: justified 3:ab46aedc, final 2:83591028 at north, south
    round 4: justified 4:e45fbb3f, final 3:ab46aedc at north, south

    Final titles at north, south (checkpoint 3:ab46aedc)
      mill  cy

    No final checkpoints conflict.

    No office is accused.

    """
  with_tool(() => {
    expect run_command("--trace", input) == CommandResult { stdout }
  })
}

test "a sale doesn't wait for another parcel's, or another office's" with scenarios {
  input = """
    office north 2
    office south 1
    parcel mill ada
    parcel orchard dev
    loss 100
    transfer mill from ada to bo at south
    loss 0
    transfer mill from bo to cy at south
    transfer mill from cy to fay at south
    transfer orchard from dev to eve at south
    transfer mill from bo to gil at north
    loss 100
    rounds 2
    """
  stdout = """
    Final titles at north (checkpoint 1:dab6b486)
      mill     ada
      orchard  eve
      - mill from ada to bo (line 6): not final here
      - mill from bo to cy (line 8): not final here
      - mill from cy to fay (line 9): not final here
      - mill from bo to gil (line 11): refused, as bo wasn't the owner

    Final titles at south (checkpoint 0:00000000)
      mill     ada
      orchard  dev
      - mill from ada to bo (line 6): not final here
      - mill from bo to cy (line 8): not final here
      - mill from cy to fay (line 9): not final here
      - orchard from dev to eve (line 10): not final here
      - mill from bo to gil (line 11): not final here

    No final checkpoints conflict.

    No office is accused.

    """
  with_tool(() => { expect run_command("", input) == CommandResult { stdout } })
}

test "a sale waits for an earlier one that mild loss delays" with scenarios {
  input = """
    office a 1
    office b 1
    office c 1
    office d 1
    parcel mill ada
    loss 20
    transfer mill from ada to bo at b
    transfer mill from bo to cy at b
    rounds 20
    """
  with_tool(() => {
    expect run_command("--seed 39", input).stdout.lines()[1..3] == ["  mill  cy", ""]
  })
}

test "under mild loss, offices that lag still have the sales in order" with scenarios {
  input = """
    office a 1
    office b 1
    office c 1
    office d 1
    parcel mill ada
    loss 20
    transfer mill from ada to bo at b
    transfer mill from bo to cy at b
    rounds 6
    """
  stdout = """
    round 1: justified 1:443b7284, final 0:00000000 at a, b, c, d
    round 2: justified 1:443b7284, final 0:00000000 at a, b, c, d
    round 3: justified 1:443b7284, final 0:00000000 at a, c | justified 3:17d3675b, final 0:00000000 at b, d
    round 4: justified 4:20b44504, final 3:17d3675b at a, b, c, d
    round 5: justified 4:20b44504, final 3:17d3675b at a, b, c | justified 5:49ee4f9e, final 4:20b44504 at d
    round 6: justified 6:35421ae0, final 5:49ee4f9e at a, b, d | justified 5:49ee4f9e, final 4:20b44504 at c

    Final titles at a, b, d (checkpoint 5:49ee4f9e)
      mill  cy

    Final titles at c (checkpoint 4:20b44504)
      mill  cy

    No final checkpoints conflict.

    No office is accused.

    """
  with_tool(() => {
    expect run_command("--trace --seed 39", input) == CommandResult { stdout }
  })
}

test "a sale doesn't wait for one that an expulsion found decided" with scenarios {
  input = """
    office a 1
    office b 1
    colluder x 1
    parcel mill ada
    parcel barn kit
    partition a x | b x
    transfer mill from ada to bo at a
    transfer barn from kit to lee at b
    rounds 2
    transfer mill from bo to cy at a
    inquiry
    heal
    transfer barn from lee to max at b
    transfer mill from cy to dev at a
    rounds 2
    """
  stdout = """
    round 1: justified 1:b5660ec5, final 0:00000000 at a | justified 1:4fe8b024, final 0:00000000 at b
    round 2: justified 2:4cc74365, final 1:b5660ec5 at a | justified 2:bca709d7, final 1:4fe8b024 at b
    round 3: justified 3:d37dbca8, final 2:00000000 at a, b
    round 4: justified 4:7b6616c7, final 3:d37dbca8 at a, b

    Inquiry at line 11
    CONFLICT: 1:b5660ec5 and 1:4fe8b024 are both final, on different branches.
    Evidence
      x (weight 1) voted twice at height 1
        0:00000000 -> 1:b5660ec5
        0:00000000 -> 1:4fe8b024
    The accused hold 1 of the total weight of 3.
    Expelled: x. The total weight is now 2.

    Final titles at a, b (checkpoint 3:d37dbca8)
      mill  dev
      barn  max

    No final checkpoints conflict.

    No office is accused.

    """
  with_tool(() => {
    expect run_command("--trace", input) == CommandResult { exit_code: 1, stdout }
  })
}

// README.md lists both of these among the limits.
test "sales at different offices can be decided out of order, and one lodged twice counts twice"
    with scenarios {
  input = """
    office a 2
    office b 1
    parcel mill ada
    parcel barn kit
    partition a | b
    transfer mill from ada to bo at a
    transfer mill from ada to bo at b
    transfer mill from bo to ada at a
    transfer barn from kit to lee at b
    transfer barn from lee to max at a
    rounds 2
    heal
    rounds 2
    """
  stdout = """
    Final titles at a, b (checkpoint 3:1ae0eab0)
      mill  bo
      barn  lee
      - barn from lee to max (line 10): refused, as lee wasn't the owner

    No final checkpoints conflict.

    No office is accused.

    """
  with_tool(() => { expect run_command("", input) == CommandResult { stdout } })
}

test "a line of good sales at one office reaches its last buyer, whatever the network does" (
  seed: Int,
) {
  text = line_of_sales(seed, has_colluder: each(false, true)) + "\ninquiry\nheal\nloss 0\nrounds 2"
  played = simulation.play(scenario.parse(text), seed, _ => {})
  for _, node in played.nodes {
    expect node.titles(played.opening).owners["mill"] == :owned("p8")
  }
}

test "every branch has an office's transfers of a parcel in order, and skips none" (seed: Int) {
  text = each(line_of_sales(seed, has_colluder: true), inquiry_scenario(seed))
  (plan, lines) = (scenario.parse(text), text.lines())
  queues = plan.lodgings.map(lodging => lodging.transfer).group_by(transfer => {
    office = lines[transfer.number - 1].words().last() else panic("a transfer's line is blank")
    "{transfer.parcel} at {office}"
  })

  _ = simulation.play(plan, seed, so_far => {
    for _, queue in queues { expect_in_order(queue, so_far) }
  })
}

fn expect_in_order(queue: [Transfer], played: simulation.Simulation) {
  undecided = queue.filter(transfer => not played.opening.outcomes.has(transfer.number))
  for _, node in played.nodes {
    tree = node.record.tree
    for tip in tree.checkpoints.keys().filter(id => tree.descends_from(id, tree.root)) {
      taken = tree.transfers_between(tree.root, tip).filter(transfer => queue.has(transfer))
      expect taken == undecided.first_items(taken.size)
    }
  }
}
