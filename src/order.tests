// The transfers of one parcel that one office takes are decided in the order of their lines.
import server/scenarios { CommandResult, run_command }
import ./main

fn with_tool(scene: fn()) { scenarios.run(main.main, autostart: false, scene) }

test "a sale waits for an earlier one that a partition holds back" with scenarios {
  input = """
    office north 2
    office south 1
    parcel mill ada
    partition north | south
    transfer mill from ada to bo at south
    heal
    transfer mill from bo to cy at south
    partition north | south
    rounds 2
    heal
    rounds 2
    """
  stdout = """
    round 1: justified 1:443b7284, final 0:00000000 at north | justified 0:00000000, final 0:00000000 at south
    round 2: justified 2:83591028, final 1:443b7284 at north | justified 0:00000000, final 0:00000000 at south
    round 3: justified 3:ab46aedc, final 2:83591028 at north, south
    round 4: justified 4:e45fbb3f, final 3:ab46aedc at north, south

    Final titles at north, south (checkpoint 3:ab46aedc)
      mill  cy

    No final checkpoints conflict.

    No office is accused.

    """
  with_tool(() => {
    expect run_command("--trace", input) == CommandResult { stdout }
  })
}

test "a sale doesn't wait for another parcel's, or another office's" with scenarios {
  input = """
    office north 2
    office south 1
    parcel mill ada
    parcel orchard dev
    loss 100
    transfer mill from ada to bo at south
    loss 0
    transfer mill from bo to cy at south
    transfer mill from cy to fay at south
    transfer orchard from dev to eve at south
    transfer mill from bo to gil at north
    loss 100
    rounds 2
    """
  stdout = """
    Final titles at north (checkpoint 1:dab6b486)
      mill     ada
      orchard  eve
      - mill from ada to bo (line 6): not final here
      - mill from bo to cy (line 8): not final here
      - mill from cy to fay (line 9): not final here
      - mill from bo to gil (line 11): refused, as bo wasn't the owner

    Final titles at south (checkpoint 0:00000000)
      mill     ada
      orchard  dev
      - mill from ada to bo (line 6): not final here
      - mill from bo to cy (line 8): not final here
      - mill from cy to fay (line 9): not final here
      - orchard from dev to eve (line 10): not final here
      - mill from bo to gil (line 11): not final here

    No final checkpoints conflict.

    No office is accused.

    """
  with_tool(() => { expect run_command("", input) == CommandResult { stdout } })
}

test "a sale waits for an earlier one that mild loss delays" with scenarios {
  input = """
    office a 1
    office b 1
    office c 1
    office d 1
    parcel mill ada
    loss 20
    transfer mill from ada to bo at b
    transfer mill from bo to cy at b
    rounds 20
    """
  with_tool(() => {
    expect run_command("--seed 39", input).stdout.lines()[1..3] == ["  mill  cy", ""]
  })
}
