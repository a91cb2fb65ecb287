# Finality with named culprits

`finality` simulates land offices that make batches of title changes final by weighted votes, while
the network splits and some offices collude. It prints the final titles, and for each office that
broke a voting rule, the two votes that show it. An inquiry expels those offices, and settles the
titles.

Offices vote for links between checkpoints in a branching chain. A *quorum* is two-thirds of the
weight, unless the scenario sets its own. A quorum on one link from a justified ancestor *justifies*
a checkpoint. It's *final* once its direct child is justified from it, which settles its batch and
all those before it. It's an offense to cast two different votes at one height, or a vote that
starts below and ends above another of your own.

## Running it
Build it with `stet build`, which writes tmp/main.

    $ tmp/main examples/rewrite.txt
    Final titles at north (checkpoint 1:bb6b31f4)
      mill  bo
      - mill from ada to cy (line 12): not final here

    Final titles at south (checkpoint 3:a7246edc)
      mill  cy
      - mill from ada to bo (line 9): not final here

    CONFLICT: 1:bb6b31f4 and 3:a7246edc are both final, on different branches.

    Evidence
      harbor (weight 1) cast a vote that spans another of its own
        1:bb6b31f4 -> 2:7f53eece
        0:00000000 -> 3:a7246edc
    The accused hold 1 of the total weight of 3.

A checkpoint is shown as its height and the start of its hash, with more digits if another in the
report, or on that line of a trace, starts the same way.

examples/ also has a double sale, and a partition that honest offices come through. With no file,
the scenario is read from standard input. `--trace` shows each round, and `--seed N` changes which
messages are lost and the order of the rest. The exit code is 0 if no final checkpoints conflict, 1
if any inquiry or the closing audit finds that some do, and 2 for bad input. If the report or the
trace can't be written, it says so on standard error and exits with 101. A closed pipe ends it
quietly, with 141.

## Scenarios
Offices, colluders, parcels and the quorum come first, in any order, and the other lines then happen
in order. A name is one word, and a word that starts with `#` begins a comment.

| Line | Meaning |
|-|-|
| `office NAME WEIGHT` | An honest office. There has to be at least one. |
| `colluder NAME WEIGHT` | An office that backs every link that an honest office on any of its sides votes for. It hands its vote to one such office, whatever the loss. |
| `parcel NAME OWNER` | A title at the start. |
| `quorum N/D` | The share of the total weight that a link needs, such as `3/4`. Without this line, it's `2/3`. |
| `transfer PARCEL from SELLER to BUYER at OFFICE` | Lodges a sale at an honest office. |
| `partition A B \| C D` | Splits the network into any number of sides. An honest office is on exactly one, and a colluder on as many as you like. |
| `heal` | Joins the network again. What the partition held back is sent in the next round. |
| `loss PERCENT` | From now on, each copy of a message has this chance of being lost, and is tried again each round. |
| `rounds COUNT` | Runs that many rounds. In round N, offices propose and vote for a checkpoint at height N. |
| `inquiry` | Audits the honest offices' combined records, whatever the partition or loss. If anyone is accused, it expels them and settles the titles. |
| `award PARCEL to NAME at OFFICE` | Lodges a court's ruling. It's a transfer that takes effect exactly when the parcel is then disputed, this line follows the inquiry that opened the dispute, and NAME is a claimant. |

Characters that can't be seen are bad input in two places:
- A comment can't hold U+000B, U+000C, U+0085, U+2028, U+2029, or a CR that isn't part of CR LF.
- A person's name can't differ from an earlier one if they match once both lose their Unicode spaces
  and default-ignorable characters, and are then put in NFC. Case and accents tell people apart, and
  names are printed and hashed as written.

Transfers of one parcel that are lodged at one office, awards included, are decided in the order of
their lines. A proposer leaves one out of its batch until each earlier one is in that batch, is in
the history that it builds on, or was decided before an expulsion. Nothing else waits.

A quorum's N and D are whole numbers from 1 to 1000, with no spaces around the slash, and needn't be
in lowest terms. Exactly that share is enough, and nothing is rounded. It holds at every office and
in every audit, and after an expulsion it's the same share of the weight that remains.

**A quorum has to be at least two-thirds,** and at most the whole. A smaller majority, such as 3/5,
would let a conflict name less than a third of the weight. A quorum outside that range is bad input,
as is a second `quorum` line, or one that follows a step.

Every office keeps every vote, so memory grows with the rounds times the square of the offices. Ten
offices take about 1 s and 0.6 GB for 10,000 rounds, and a hundred take 3 s and 2.2 GB for 500. Each
`partition` line retries all that's held back, so 10,000 of them with no `heal` take about 7 s.
Each `inquiry` rereads all the records since the last expulsion, so one after each of 3,000 rounds
takes about 4 s with three offices, and that grows with the square of the rounds.

## Inquiries and awards
An inquiry that accuses nobody changes nothing. Otherwise, with or without a conflict:

1. **The accused are expelled.** They vote no more, and their weight leaves the total.
2. **Each parcel is settled.** Every history that's final in the combined records gives a list of the
   transfers that took effect on it, in that order, each known by its line. A list that's the start
   of a longer one is dropped, and the last buyers in the rest are the claimants. One claimant owns
   the parcel, several make it disputed, and with none it stays as it was. A disputed parcel has no
   owner, so its sales are refused until an award.
3. **What those histories decided stays decided.** A transfer is done if it took effect in any of
   them. Every honest office gets the undecided ones, and other messages on their way are dropped.
4. **Every honest office starts afresh** with those titles, from a final checkpoint whose height is
   the rounds so far and whose hash is all zeros. Round numbers, turns, the partition and the loss
   carry on. Later audits cover only what follows.

A later inquiry opens a new dispute only if its histories moved the parcel and left several
claimants. A refused award gives the first of these reasons that held when it was decided, in any
history that decided it:
- `refused, as mill wasn't disputed`
- `refused, as it came before the dispute`
- `refused, as cy wasn't a claimant`

Three rules bend for this, and no further:
- An office never takes back its history, except that an expulsion replaces it.
- Titles come only from final batches, but after an expulsion those may be of several histories.
- Only its owner can sell a parcel, but an award of a disputed one needs no seller.

examples/award.txt goes from a double sale to an award:

    # After a double sale, an inquiry expels the colluders, and a court awards the mill to Cy.
    office north 3
    office south 3
    colluder harbor 2
    colluder ridge 2
    parcel mill ada
    parcel orchard dev

    transfer orchard from dev to eve at north
    rounds 2
    partition north harbor ridge | south harbor ridge
    transfer mill from ada to bo at north
    transfer mill from ada to cy at south
    rounds 2

    inquiry
    heal
    transfer mill from bo to fay at south  # Refused, since the mill has no owner yet.
    award mill to cy at north
    rounds 2

It prints this, and exits with 1:

    Inquiry at line 16
    CONFLICT: 3:52087ea1 and 3:dca4e45f are both final, on different branches.
    Evidence
      harbor (weight 2) voted twice at height 3
        2:b490b489 -> 3:52087ea1
        2:b490b489 -> 3:dca4e45f
      ridge (weight 2) voted twice at height 3
        2:b490b489 -> 3:52087ea1
        2:b490b489 -> 3:dca4e45f
    The accused hold 4 of the total weight of 10.
    Expelled: harbor, ridge. The total weight is now 6.
    Disputed: mill (bo, cy)

    Final titles at north, south (checkpoint 5:e0bfeb63)
      mill     cy
      orchard  eve
      - mill from bo to fay (line 18): refused, as bo wasn't the owner

    No final checkpoints conflict.

    No office is accused.

## Limits
- **Sales lodged at different offices can be decided out of order.** If Bo's sale to Cy overtakes
  Ada's to Bo, it's refused for good.
- **A sale lodged twice can take effect twice, after a buy-back,** since it's two transfers.
- **Someone who sold on can remain a claimant, if the histories differ earlier.** If Ada's sale to Bo
  is lodged on both sides of a conflict, and Bo sells on to Cy on one, Bo is a claimant beside Cy.
- **Steady loss can stop finality,** as with 30 offices at `loss 40`.
- **With colluders and heavy loss, memory grows with the cube of the offices.**

## What's proved
These hold for any scenario and seed, whatever its weights, its quorum and the order of its messages.
They don't rule out a crash, or running out of memory.

**The proofs about titles begin at the batches, and stop short of the report.** It's only tested that
a run starts with the scenario's owners, that batches hold just the transfers that were lodged, and
that the report prints the right titles, disputes and reasons.

**The quorum** (src/simulation.stet, src/tally.stet):
- **A run has one quorum,** the scenario's, at every office and in every audit. A link meets it
  exactly when its voters hold at least that share of the weight then in force.

**Every audit,** at an inquiry or at the end (src/simulation.stet, src/audit.stet):
- **An honest office is never accused or expelled.**
- **Evidence is real.** Each accusation has two votes that were sent in the accused office's name,
  and are the offense that it names. An office is accused whenever honest offices hold two such
  votes between them.
- **A conflict names a third.** If the honest offices' combined records make two checkpoints final,
  and the higher isn't built on the lower, the accused hold at least a third of the weight then in
  force (src/safety.stet). That's so even if no single office saw either become final.
- **A conflict is found exactly when those records have one.** Of several, it's the lowest, going by
  the higher of its two checkpoints. The exit code is 1 if any audit finds one, and otherwise 0,
  unless output was lost (src/main.stet). This rule assumes that no two checkpoints have the same
  SHA-256 hash.

**An inquiry** (src/simulation.stet, src/settlement.stet):
- **Just the accused lose their weight,** and they can't vote again. If nobody is accused, the
  offices, their titles and the network are as they were.
- **An expulsion settles each parcel by step 2 above,** from just the histories that are final in
  the combined records. Each transfer that they decided stays decided. Handing on the undecided
  ones, and dropping the other messages, are only tested.
- **It loses no final sale and invents none.** Whoever got a parcel in one of those histories is its
  owner or a claimant afterwards, or sold it on in one. If a title changes, its new owner, or each
  claimant, owned the parcel at the end of one of them.
- **A dispute only changes if one of those histories has an award to a claimant,** whose line follows
  the inquiry that opened it.
- **A transfer that they only refused keeps a reason that one of them gave.** That it's the first in
  the list above is only tested.
- **All honest offices leave an expulsion with the same titles,** and at the same checkpoint.

**An honest office** (src/node.stet):
- **It justifies and finalizes exactly what the rules say,** from all the checkpoints and votes that
  it has received. It counts each office once for a link (src/record.stet).
- **Its history ends at a final checkpoint, and no round takes any of it back.** The history grows as
  soon as the office sees a checkpoint that extends it become final. That nothing between the rounds
  replaces it, apart from an expulsion, is only tested.
- **Its titles come from that history alone,** by applying each transfer, in order, to the starting
  titles. A transfer takes effect exactly when it hasn't been decided before, and is either a sale
  by the owner or an award that follows the parcel's dispute and is to a claimant. Otherwise it's
  refused for a reason that's true (src/titles.stet). The order of the reasons is only tested.
- **It only votes from the highest justified checkpoint that extends its history,** for a descendant
  at the round's height.

**The command** (src/main.stet):
- **A run that exits with 0 or 1 has written its whole report,** and any trace that it printed.

Signatures are simulated. The compiler checks that only an office's key can make its votes, that a
key can't be copied, and that only src/simulation.stet issues keys. For a colluder, that's all that
ties a vote in its name to it.

## What's only tested
Besides the gaps that are named above:
- Reading scenarios, including their quorum, which offices collude, the refusal of unseen characters
  and the line that each award and inquiry is known by, and playing each of their lines.
- The printed text. On random scenarios, the command's inquiries, titles, conflict, evidence and exit
  code are compared with a plain model's. The count of digits that tells a checkpoint's hash from a
  list of others is proved. That the list has all the report's checkpoints is only tested.
- That offices propose and vote at all, and so make progress: with under a third colluding, two
  rounds on a healed network with no loss decide every transfer. This is tried on random scenarios.
- That proposals and votes go to the longest branch, and the lowest hash in a tie. Only the search
  for that branch is proved.
- That one office's transfers of a parcel are decided in order. This is tried on every branch of
  random runs.
- Which transfers go into a batch, whose turn it is to propose, and the choice between justified
  checkpoints at one height.
- That a conflict's higher checkpoint is shown with the nearest final one at or below it. Only the
  search for that one is proved.
- That time grows in step with the rounds, for a few offices, through partitions and loss
  (test/long-runs.sh).
- That rival checkpoints with large batches don't multiply a run's memory (test/memory.sh).
- That lost output gives a warning (test/lost-output.sh).
- That a checkpoint's hash covers its parent and its batch.
- That the network delivers, loses and holds back messages as the scenario says, and what the
  colluders do. It's proved only that the network never makes up or alters a message.
