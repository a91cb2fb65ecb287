// Inquiries and awards, through the real main on a simulated machine.
import server/scenarios { CommandResult, run_command }
import ./tool { refusal, with_tool }

const award_example: [u8] = embed "../examples/award.txt"

test "an inquiry expels the culprits, and a disputed parcel can't be sold" with scenarios {
  input = """
    office north 3
    office south 3
    colluder harbor 2
    colluder ridge 2
    parcel mill ada
    parcel orchard dev
    partition north harbor ridge | south harbor ridge
    transfer mill from ada to cy at north
    transfer mill from ada to bo at south
    transfer orchard from dev to eve at south
    rounds 2
    inquiry
    heal
    transfer mill from bo to fay at south
    transfer orchard from eve to gus at north
    rounds 2
    """
  stdout = """
    Inquiry at line 12
    CONFLICT: 1:7aa488d8 and 1:7269eab4 are both final, on different branches.
    Evidence
      harbor (weight 2) voted twice at height 1
        0:00000000 -> 1:7aa488d8
        0:00000000 -> 1:7269eab4
      ridge (weight 2) voted twice at height 1
        0:00000000 -> 1:7aa488d8
        0:00000000 -> 1:7269eab4
    The accused hold 4 of the total weight of 10.
    Expelled: harbor, ridge. The total weight is now 6.
    Disputed: mill (bo, cy)

    Final titles at north, south (checkpoint 3:de005592)
      mill     (disputed: bo, cy)
      orchard  gus
      - mill from bo to fay (line 14): refused, as bo wasn't the owner

    No final checkpoints conflict.

    No office is accused.

    """
  with_tool(() => {
    expect run_command("", input) == CommandResult { exit_code: 1, stdout }
  })
}

test "only the first award to a claimant takes effect" with scenarios {
  input = """
    office north 3
    office south 3
    colluder harbor 2
    colluder ridge 2
    parcel mill ada
    parcel orchard dev
    partition north harbor ridge | south harbor ridge
    transfer mill from ada to cy at north
    transfer mill from ada to bo at south
    transfer orchard from dev to eve at south
    rounds 2
    inquiry
    heal
    award mill to ada at north
    award mill to cy at south
    award mill to bo at north
    transfer mill from cy to fay at north
    award orchard to eve at north
    rounds 2
    award mill to cy at north
    """
  stdout = """
    Inquiry at line 12
    CONFLICT: 1:7aa488d8 and 1:7269eab4 are both final, on different branches.
    Evidence
      harbor (weight 2) voted twice at height 1
        0:00000000 -> 1:7aa488d8
        0:00000000 -> 1:7269eab4
      ridge (weight 2) voted twice at height 1
        0:00000000 -> 1:7aa488d8
        0:00000000 -> 1:7269eab4
    The accused hold 4 of the total weight of 10.
    Expelled: harbor, ridge. The total weight is now 6.
    Disputed: mill (bo, cy)

    Final titles at north, south (checkpoint 3:7c3dfd87)
      mill     fay
      orchard  eve
      - mill awarded to ada (line 14): refused, as ada wasn't a claimant
      - mill awarded to bo (line 16): refused, as mill wasn't disputed
      - orchard awarded to eve (line 18): refused, as orchard wasn't disputed
      - mill awarded to cy (line 20): not final here

    No final checkpoints conflict.

    No office is accused.

    """
  with_tool(() => {
    expect run_command("", input) == CommandResult { exit_code: 1, stdout }
  })
}

test "an award from before a dispute doesn't end it" with scenarios {
  input = """
    office a 1
    office b 1
    colluder x 1
    parcel mill ada
    partition a x | b x
    transfer mill from ada to bo at a
    transfer mill from ada to cy at b
    rounds 2
    award mill to bo at a
    inquiry
    heal
    award mill to cy at a
    rounds 2
    """
  stdout = """
    Inquiry at line 10
    CONFLICT: 1:6172446c and 1:e209df1f are both final, on different branches.
    Evidence
      x (weight 1) voted twice at height 1
        0:00000000 -> 1:6172446c
        0:00000000 -> 1:e209df1f
    The accused hold 1 of the total weight of 3.
    Expelled: x. The total weight is now 2.
    Disputed: mill (bo, cy)

    Final titles at a, b (checkpoint 3:69ad12e1)
      mill  cy
      - mill awarded to bo (line 9): refused, as it came before the dispute

    No final checkpoints conflict.

    No office is accused.

    """
  with_tool(() => {
    expect run_command("", input) == CommandResult { exit_code: 1, stdout }
  })
}

test "an inquiry that leaves a disputed parcel as it was opens no new dispute" with scenarios {
  input = """
    office a 1
    office b 1
    colluder x 9
    colluder y 1
    parcel mill ada
    partition a x | b x
    transfer mill from ada to bo at a
    transfer mill from ada to cy at b
    rounds 2
    award mill to ada at a
    inquiry
    partition a y | b y
    rounds 2
    award mill to ada at a
    award mill to cy at a
    inquiry
    heal
    award mill to bo at b
    transfer mill from cy to dev at a
    rounds 2
    """
  stdout = """
    Inquiry at line 11
    CONFLICT: 1:b5660ec5 and 1:f5aaebbc are both final, on different branches.
    Evidence
      x (weight 9) voted twice at height 1
        0:00000000 -> 1:b5660ec5
        0:00000000 -> 1:f5aaebbc
    The accused hold 9 of the total weight of 12.
    Expelled: x. The total weight is now 3.
    Disputed: mill (bo, cy)

    Inquiry at line 16
    CONFLICT: 3:0aed0392 and 3:9d1e0568 are both final, on different branches.
    Evidence
      y (weight 1) voted twice at height 3
        2:00000000 -> 3:0aed0392
        2:00000000 -> 3:9d1e0568
    The accused hold 1 of the total weight of 3.
    Expelled: y. The total weight is now 2.
    Disputed: mill (bo, cy)

    Final titles at a, b (checkpoint 5:35aadd8c)
      mill  dev
      - mill awarded to ada (line 10): refused, as it came before the dispute
      - mill awarded to ada (line 14): refused, as ada wasn't a claimant
      - mill awarded to bo (line 18): refused, as mill wasn't disputed

    No final checkpoints conflict.

    No office is accused.

    """
  with_tool(() => {
    expect run_command("", input) == CommandResult { exit_code: 1, stdout }
  })
}

test "an inquiry that accuses nobody changes nothing" with scenarios {
  input = """
    office north 2
    office south 1
    parcel mill ada
    partition north | south
    transfer mill from ada to bo at north
    transfer mill from ada to cy at south
    rounds 2
    inquiry
    rounds 1
    """
  stdout = """
    round 1: justified 1:8271528a, final 0:00000000 at north | justified 0:00000000, final 0:00000000 at south
    round 2: justified 2:d341c1c4, final 1:8271528a at north | justified 0:00000000, final 0:00000000 at south
    round 3: justified 3:e6561843, final 2:d341c1c4 at north | justified 0:00000000, final 0:00000000 at south

    Inquiry at line 8
    No final checkpoints conflict.
    No office is accused.

    Final titles at north (checkpoint 2:d341c1c4)
      mill  bo
      - mill from ada to cy (line 6): not final here

    Final titles at south (checkpoint 0:00000000)
      mill  ada
      - mill from ada to bo (line 5): not final here
      - mill from ada to cy (line 6): not final here

    No final checkpoints conflict.

    No office is accused.

    """
  with_tool(() => {
    expect run_command("--trace", input) == CommandResult { stdout }
  })
}

test "an expulsion needs no conflict, and hands every office the undecided transfers"
    with scenarios {
  input = """
    colluder harbor 3
    office north 2
    office south 1
    parcel mill ada
    parcel orchard dev
    partition north harbor | south harbor
    transfer mill from ada to bo at south
    transfer mill from ada to cy at north
    transfer orchard from dev to eve at south
    rounds 1
    inquiry
    rounds 1
    partition north | south harbor
    rounds 1
    """
  stdout = """
    round 1: justified 1:f5aaebbc, final 0:00000000 at north | justified 1:097ccda3, final 0:00000000 at south
    round 2: justified 2:dd40840a, final 1:00000000 at north | justified 1:00000000, final 1:00000000 at south
    round 3: justified 3:c8378a7a, final 2:dd40840a at north | justified 1:00000000, final 1:00000000 at south

    Inquiry at line 11
    No final checkpoints conflict.
    Evidence
      harbor (weight 3) voted twice at height 1
        0:00000000 -> 1:f5aaebbc
        0:00000000 -> 1:097ccda3
    The accused hold 3 of the total weight of 6.
    Expelled: harbor. The total weight is now 3.

    Final titles at north (checkpoint 2:dd40840a)
      mill     bo
      orchard  eve
      - mill from ada to cy (line 8): refused, as ada wasn't the owner

    Final titles at south (checkpoint 1:00000000)
      mill     ada
      orchard  dev
      - mill from ada to bo (line 7): not final here
      - mill from ada to cy (line 8): not final here
      - orchard from dev to eve (line 9): not final here

    No final checkpoints conflict.

    No office is accused.

    """
  with_tool(() => {
    expect run_command("--trace", input) == CommandResult { stdout }
  })
}

test "each parcel is settled by its own deeds" with scenarios {
  input = """
    office north 1
    office south 1
    colluder harbor 1
    parcel mill ada
    parcel orchard dev
    parcel weir ida
    parcel barn kit
    transfer weir from ida to jo at north
    transfer barn from kit to lee at north
    transfer barn from lee to kit at north
    rounds 2
    partition north harbor | south harbor
    transfer mill from ada to bo at north
    transfer mill from bo to cy at north
    transfer mill from ada to cy at south
    transfer orchard from dev to eve at north
    transfer orchard from eve to dev at north
    transfer orchard from dev to fay at south
    transfer weir from jo to max at south
    transfer weir from max to ned at north
    rounds 2
    inquiry
    heal
    rounds 2
    """
  stdout = """
    Inquiry at line 22
    CONFLICT: 3:988eccdb and 3:35012697 are both final, on different branches.
    Evidence
      harbor (weight 1) voted twice at height 3
        2:21a458d1 -> 3:988eccdb
        2:21a458d1 -> 3:35012697
    The accused hold 1 of the total weight of 3.
    Expelled: harbor. The total weight is now 2.
    Disputed: orchard (dev, fay)

    Final titles at north, south (checkpoint 5:2897b7eb)
      mill     cy
      orchard  (disputed: dev, fay)
      weir     max
      barn     kit
      - weir from max to ned (line 20): refused, as max wasn't the owner

    No final checkpoints conflict.

    No office is accused.

    """
  with_tool(() => {
    expect run_command("", input) == CommandResult { exit_code: 1, stdout }
  })
}

test "a second conflict is judged by the weight that's left" with scenarios {
  input = """
    office north 2
    office south 2
    colluder harbor 6
    colluder ridge 2
    parcel mill ada
    partition north harbor | south harbor
    transfer mill from ada to bo at north
    transfer mill from ada to cy at south
    rounds 2
    inquiry
    partition north ridge | south
    award mill to bo at north
    transfer mill from bo to dev at north
    rounds 2
    partition north | south ridge
    award mill to cy at south
    rounds 2
    inquiry
    inquiry
    """
  stdout = """
    Inquiry at line 10
    CONFLICT: 1:b5660ec5 and 1:f5aaebbc are both final, on different branches.
    Evidence
      harbor (weight 6) voted twice at height 1
        0:00000000 -> 1:b5660ec5
        0:00000000 -> 1:f5aaebbc
    The accused hold 6 of the total weight of 12.
    Expelled: harbor. The total weight is now 6.
    Disputed: mill (bo, cy)

    Inquiry at line 18
    CONFLICT: 3:0f63f56f and 5:dade1dbb are both final, on different branches.
    Evidence
      ridge (weight 2) cast a vote that spans another of its own
        3:0f63f56f -> 4:51bb1995
        2:00000000 -> 5:dade1dbb
    The accused hold 2 of the total weight of 6.
    Expelled: ridge. The total weight is now 4.
    Disputed: mill (cy, dev)

    Inquiry at line 19
    No final checkpoints conflict.
    No office is accused.

    Final titles at north, south (checkpoint 6:00000000)
      mill  (disputed: cy, dev)

    No final checkpoints conflict.

    No office is accused.

    """
  with_tool(() => {
    expect run_command("", input) == CommandResult { exit_code: 1, stdout }
  })
}

test "three final histories make three claimants, in byte order" with scenarios {
  input = """
    office north 1
    office south 1
    office east 1
    colluder harbor 3
    parcel mill ada
    partition north harbor | south harbor | east harbor
    transfer mill from ada to cy at north
    transfer mill from ada to Dev at south
    transfer mill from ada to bo at east
    rounds 2
    inquiry
    heal
    transfer mill from bo to eve at east
    rounds 2
    """
  stdout = """
    Inquiry at line 11
    CONFLICT: 1:45f8877c and 1:0802eb9b are both final, on different branches.
    Evidence
      harbor (weight 3) voted twice at height 1
        0:00000000 -> 1:81cb2aff
        0:00000000 -> 1:45f8877c
    The accused hold 3 of the total weight of 6.
    Expelled: harbor. The total weight is now 3.
    Disputed: mill (Dev, bo, cy)

    Final titles at north, south, east (checkpoint 3:2dc09b8b)
      mill  (disputed: Dev, bo, cy)
      - mill from bo to eve (line 13): refused, as bo wasn't the owner

    No final checkpoints conflict.

    No office is accused.

    """
  with_tool(() => {
    expect run_command("", input) == CommandResult { exit_code: 1, stdout }
  })
}

test "rival awards open a new dispute, which needs an award of its own" with scenarios {
  input = """
    office a 1
    office b 1
    colluder x 9
    colluder y 1
    parcel mill ada
    partition a x | b x
    transfer mill from ada to bo at a
    transfer mill from ada to cy at b
    rounds 2
    inquiry
    partition a y | b y
    award mill to bo at a
    award mill to cy at b
    heal
    award mill to ada at a
    partition a y | b y
    rounds 2
    award mill to bo at a
    inquiry
    heal
    award mill to cy at b
    rounds 2
    """
  stdout = """
    Inquiry at line 10
    CONFLICT: 1:b5660ec5 and 1:f5aaebbc are both final, on different branches.
    Evidence
      x (weight 9) voted twice at height 1
        0:00000000 -> 1:b5660ec5
        0:00000000 -> 1:f5aaebbc
    The accused hold 9 of the total weight of 12.
    Expelled: x. The total weight is now 3.
    Disputed: mill (bo, cy)

    Inquiry at line 19
    CONFLICT: 3:9b973444 and 3:8a1b3d0e are both final, on different branches.
    Evidence
      y (weight 1) voted twice at height 3
        2:00000000 -> 3:9b973444
        2:00000000 -> 3:8a1b3d0e
    The accused hold 1 of the total weight of 3.
    Expelled: y. The total weight is now 2.
    Disputed: mill (bo, cy)

    Final titles at a, b (checkpoint 5:0891a4fc)
      mill  cy
      - mill awarded to ada (line 15): refused, as mill wasn't disputed
      - mill awarded to bo (line 18): refused, as it came before the dispute

    No final checkpoints conflict.

    No office is accused.

    """
  with_tool(() => {
    expect run_command("", input) == CommandResult { exit_code: 1, stdout }
  })
}

test "an inquiry settles a history that only the combined records make final" with scenarios {
  input = """
    office a 1
    office b 1
    office c 2
    colluder x 2
    parcel mill ada
    partition a b x | c x
    transfer mill from ada to bo at a
    transfer mill from ada to cy at c
    rounds 1
    loss 50
    rounds 1
    inquiry
    """
  stdout = """
    Inquiry at line 12
    CONFLICT: 1:b5660ec5 and 1:8757683d are both final, on different branches.
    Evidence
      x (weight 2) voted twice at height 1
        0:00000000 -> 1:b5660ec5
        0:00000000 -> 1:8757683d
    The accused hold 2 of the total weight of 6.
    Expelled: x. The total weight is now 4.
    Disputed: mill (bo, cy)

    Final titles at a, b, c (checkpoint 2:00000000)
      mill  (disputed: bo, cy)

    No final checkpoints conflict.

    No office is accused.

    """
  with_tool(() => {
    expect run_command("--seed 1", input) == CommandResult { exit_code: 1, stdout }
  })
}

test "a bad award after an inquiry prints nothing but the mistake" with scenarios {
  input = "office north 1\nparcel mill ada\ninquiry\naward barn to bo at north"
  with_tool(() => {
    expect run_command("", input) == refusal("line 4: there's no parcel named barn")
  })
}

test "the example goes from a double sale to an award" with scenarios {
  with_tool(() => {
    ran = run_command("", input: award_example)
    expect ran.exit_code == 1 and ran.stdout.contains("\nDisputed: mill (bo, cy)\n")
    expect ran.stdout.contains("north, south (checkpoint 5:e0bfeb63)\n  mill     cy\n")
  })
}

test "an inquiry tells checkpoints apart, even if their hashes start alike" with scenarios {
  input = """
    office north 1
    office south 1
    colluder harbor 1
    parcel mill ada
    partition north harbor | south harbor
    transfer mill from ada to bo37989 at north
    transfer mill from ada to cy45790 at south
    rounds 2
    inquiry
    """
  with_tool(() => {
    expect run_command("", input).stdout.contains("\nCONFLICT: 1:a0a9237b57 and 1:a0a9237b51 ")
  })
}
