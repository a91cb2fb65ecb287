// A scenario's own quorum, through the real main on a simulated machine.
import server/scenarios { CommandResult, run_command }
import ./generators { inquiry_scenario, random_scenario }
import ./tool { refusal, with_tool }

test "two of three offices fall short of three-quarters" with scenarios {
  input = """
    quorum 3/4
    office north 1
    office south 1
    office east 1
    parcel mill ada
    partition north south | east
    transfer mill from ada to bo at north
    rounds 2
    heal
    rounds 2
    """
  stdout = """
    round 1: justified 0:00000000, final 0:00000000 at north, south, east
    round 2: justified 0:00000000, final 0:00000000 at north, south, east
    round 3: justified 3:3131a547, final 0:00000000 at north, south, east
    round 4: justified 4:809fb42b, final 3:3131a547 at north, south, east

    Final titles at north, south, east (checkpoint 3:3131a547)
      mill  bo

    No final checkpoints conflict.

    No office is accused.

    """
  with_tool(() => {
    expect run_command("--trace", input) == CommandResult { stdout }
  })
}

test "an inquiry goes by the quorum, and finds no conflict where each side falls short"
    with scenarios {
  input = """
    office north 3
    office south 3
    colluder harbor 2
    colluder ridge 2
    quorum 3/4
    parcel mill ada
    partition north harbor ridge | south harbor ridge
    transfer mill from ada to bo at north
    transfer mill from ada to cy at south
    rounds 2
    inquiry
    """
  stdout = """
    Inquiry at line 11
    No final checkpoints conflict.
    Evidence
      harbor (weight 2) voted twice at height 1
        0:00000000 -> 1:e552c508
        0:00000000 -> 1:396daed0
      ridge (weight 2) voted twice at height 1
        0:00000000 -> 1:e552c508
        0:00000000 -> 1:396daed0
    The accused hold 4 of the total weight of 10.
    Expelled: harbor, ridge. The total weight is now 6.

    Final titles at north, south (checkpoint 2:00000000)
      mill  ada
      - mill from ada to bo (line 8): not final here
      - mill from ada to cy (line 9): not final here

    No final checkpoints conflict.

    No office is accused.

    """
  with_tool(() => { expect run_command("", input) == CommandResult { stdout } })
}

test "exactly the quorum is enough, and it needn't be in lowest terms" with scenarios {
  input = """
    office north 3
    office south 3
    colluder harbor 2
    colluder ridge 2
    quorum 70/100
    parcel mill ada
    partition north harbor ridge | south harbor ridge
    transfer mill from ada to bo at north
    transfer mill from ada to cy at south
    rounds 2
    """
  stdout = """
    Final titles at north (checkpoint 1:e552c508)
      mill  bo
      - mill from ada to cy (line 9): not final here

    Final titles at south (checkpoint 1:396daed0)
      mill  cy
      - mill from ada to bo (line 8): not final here

    CONFLICT: 1:e552c508 and 1:396daed0 are both final, on different branches.

    Evidence
      harbor (weight 2) voted twice at height 1
        0:00000000 -> 1:e552c508
        0:00000000 -> 1:396daed0
      ridge (weight 2) voted twice at height 1
        0:00000000 -> 1:e552c508
        0:00000000 -> 1:396daed0
    The accused hold 4 of the total weight of 10.

    """
  with_tool(() => {
    expect run_command("", input) == CommandResult { exit_code: 1, stdout }
  })
}

test "after an expulsion, a quorum of the whole needs all who remain" with scenarios {
  input = """
    office north 3
    office south 1
    colluder harbor 1
    parcel mill ada
    quorum 1/1
    partition north harbor | south harbor
    transfer mill from ada to bo at north
    rounds 1
    inquiry
    rounds 2
    heal
    rounds 2
    """
  stdout = """
    round 1: justified 0:00000000, final 0:00000000 at north, south
    round 2: justified 1:00000000, final 1:00000000 at north, south
    round 3: justified 1:00000000, final 1:00000000 at north, south
    round 4: justified 4:2b6fa7a8, final 1:00000000 at north, south
    round 5: justified 5:ab08386c, final 4:2b6fa7a8 at north, south

    Inquiry at line 9
    No final checkpoints conflict.
    Evidence
      harbor (weight 1) voted twice at height 1
        0:00000000 -> 1:b5660ec5
        0:00000000 -> 1:cfbf0562
    The accused hold 1 of the total weight of 5.
    Expelled: harbor. The total weight is now 4.

    Final titles at north, south (checkpoint 4:2b6fa7a8)
      mill  bo

    No final checkpoints conflict.

    No office is accused.

    """
  with_tool(() => {
    expect run_command("--trace", input) == CommandResult { stdout }
  })
}

test "nothing is rounded, however large the weights" with scenarios {
  input = """
    quorum 750/1000
    office north 5999999999999999999
    office south 2000000000000000000
    office east 1
    parcel mill ada
    transfer mill from ada to bo at north
    partition north | south east
    rounds 2
    partition north east | south
    rounds 2
    """
  stdout = """
    round 1: justified 0:00000000, final 0:00000000 at north, south, east
    round 2: justified 0:00000000, final 0:00000000 at north, south, east
    round 3: justified 3:d0f5cc8e, final 0:00000000 at north, east | justified 0:00000000, final 0:00000000 at south
    round 4: justified 4:c057116e, final 3:d0f5cc8e at north, east | justified 0:00000000, final 0:00000000 at south

    Final titles at north, east (checkpoint 3:d0f5cc8e)
      mill  bo

    Final titles at south (checkpoint 0:00000000)
      mill  ada
      - mill from ada to bo (line 6): not final here

    No final checkpoints conflict.

    No office is accused.

    """
  with_tool(() => {
    expect run_command("--trace", input) == CommandResult { stdout }
  })
}

test "a quorum that's too large, repeated or late is bad input" with scenarios {
  with_tool(() => {
    expect run_command("--trace", input: "office north 1\nquorum 5/4\nrounds 1\n")
      == refusal("line 2: a quorum can't be more than the whole")
    expect run_command("--trace", input: "quorum 3/4\noffice north 1\nquorum 3/4\nrounds 1\n")
      == refusal("line 3: there's already a quorum")
    expect run_command("--trace", input: "office north 1\nparcel mill ada\nrounds 1\nquorum 3/4\n")
      == refusal("line 4: the quorum has to come before the first step")
  })
}

// If this were played, each side would finalize its own history, and only a fifth would be accused.
test "a quorum under which a conflict could name less than a third is bad input" with scenarios {
  input = """
    office north 2
    office south 2
    colluder harbor 1
    quorum 3/5
    partition north harbor | south harbor
    rounds 2
    """
  why = "a conflict could name less than a third of the weight"
  with_tool(() => {
    expect run_command("--trace", input)
      == refusal("line 4: a quorum has to be at least 2/3, or {why}")
  })
}

test "a quorum of two-thirds gives the same answer as a blank line" (seed: Int) with scenarios {
  args = "--trace --seed={seed}"
  with_tool(
    () => for rest in [random_scenario(seed), inquiry_scenario(seed)] {
      expect run_command(args, input: "quorum 2/3\n{rest}") == run_command(args, input: "\n{rest}")
    }
  )
}
