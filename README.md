# Finality with named culprits

`finality` simulates land offices that make batches of title changes final by weighted votes, while
the network splits and some offices collude. It prints the final titles, and for each office that
broke a voting rule, the two votes that show it.

Offices vote for links between checkpoints in a branching chain. Two-thirds of the weight on one
link from a justified ancestor *justifies* a checkpoint. It's *final* once its direct child is
justified from it, which settles its batch and all those before it. It's an offense to cast two
different votes at one height, or a vote that starts below and ends above another of your own.

## Running it
Build it with `stet build`, which writes tmp/main.

    $ tmp/main examples/rewrite.txt
    Final titles at north (checkpoint 1:bb6b31f4)
      mill  bo
      - mill from ada to cy (line 12): not final here

    Final titles at south (checkpoint 3:a7246edc)
      mill  cy
      - mill from ada to bo (line 9): not final here

    CONFLICT: 1:bb6b31f4 and 3:a7246edc are both final, on different branches.

    Evidence
      harbor (weight 1) cast a vote that spans another of its own
        1:bb6b31f4 -> 2:7f53eece
        0:00000000 -> 3:a7246edc
    The accused hold 1 of the total weight of 3.

A checkpoint is shown as its height and the start of its hash. examples/ also has a double sale, and
a partition that honest offices come through. With no file, the scenario is read from standard
input. `--trace` shows each round, and `--seed N` changes which messages are lost and the order of
the rest. The exit code is 0 if no final checkpoints conflict, 1 if some do, and 2 for bad input.

## Scenarios
Offices, colluders and parcels come first, and the other lines then happen in order. A name is one
word, and a word that starts with `#` begins a comment.

| Line | Meaning |
|-|-|
| `office NAME WEIGHT` | An honest office. There has to be at least one. |
| `colluder NAME WEIGHT` | An office that backs every link that an honest office on any of its sides votes for. |
| `parcel NAME OWNER` | A title at the start. |
| `transfer PARCEL from SELLER to BUYER at OFFICE` | Lodges a sale at an honest office. |
| `partition A B \| C D` | Splits the network into any number of sides. An honest office is on exactly one, and a colluder on as many as you like. |
| `heal` | Joins the network again. What the partition held back is sent in the next round. |
| `loss PERCENT` | From now on, each copy of a message has this chance of being lost, and is tried again each round. |
| `rounds COUNT` | Runs that many rounds. In round N, offices propose and vote for a checkpoint at height N. |

Every office keeps every vote, so memory grows with the rounds times the square of the offices. Ten
offices take about 2 s and 0.6 GB for 10,000 rounds, and a hundred take 6 s and 2.2 GB for 500.

## What's proved
These hold for any weights, and for any checkpoints and votes in any order.
- **A conflict names a third.** If two checkpoints are final, in one record or in two, and the higher
  isn't built on the lower, the audit accuses offices with at least a third of the weight
  (src/audit.stet, with the argument in src/safety.stet). A conflict that it reports is a real one.
- **Evidence is real.** Each accusation has two votes by the accused office, which are in the records
  and are the offense that it names (src/evidence.stet).
- **An honest office is never accused,** provided that nobody else can vote in its name: its voter
  never signs two votes that are an offense (src/voter.stet).
- **A record justifies and finalizes exactly what the rules say,** counting each office once for a
  link (src/record.stet, src/tally.stet).
- **An office's titles come only from a final checkpoint's batch and those before it,** and that
  history only ever grows at the end (src/node.stet).
- **A transfer changes a title exactly when the seller is the owner** and the transfer hasn't been
  decided before (src/titles.stet).

Signatures are simulated. The compiler checks that only an office's key can make its votes, that a
key can't be copied, and that only src/simulation.stet issues keys. That it issues them once isn't
proved.

## What's only tested
- That the audit prints a conflict whenever there is one. The accusations don't depend on that.
- That offices make progress: with under a third colluding, two rounds on a healed network with no
  loss decide every transfer. This is tried on random scenarios, as are the first three rules above
  from end to end.
- That a history's transfers are all applied, and in order.
- The choice of branch, the network, reading scenarios and the printed report.
