# Finality with named culprits

A land registry wants its district offices to answer for any rewritten history. `finality` simulates
those offices as they vote to make batches of title changes final, while the network splits and some
of them collude. You describe what happens in a *scenario*, and it prints who owns each parcel. If an
office broke a voting rule, it also prints the two votes that show it. A scenario can then hold an
inquiry, which expels the culprits and settles the titles.

## A first run
Build the program with `stet build`, which writes tmp/main. In this scenario, the network splits in
two, and Ada sells her mill on both sides:

    $ cat examples/double-sale.txt
    # Two colluding offices vote on both sides of a partition, so Ada's mill is sold twice.
    office north 3
    office south 3
    colluder harbor 2
    colluder ridge 2
    parcel mill ada
    parcel orchard dev

    transfer orchard from dev to eve at north
    rounds 2
    partition north harbor ridge | south harbor ridge
    transfer mill from ada to bo at north
    transfer mill from ada to cy at south
    rounds 2

Each honest office ends up with a different owner for the mill. The report shows both, and names the
offices that made it possible:

    $ tmp/main examples/double-sale.txt
    Final titles at north (checkpoint 3:52087ea1)
      mill     bo
      orchard  eve
      - mill from ada to cy (line 13): not final here

    Final titles at south (checkpoint 3:dca4e45f)
      mill     cy
      orchard  eve
      - mill from ada to bo (line 12): not final here

    CONFLICT: 3:52087ea1 and 3:dca4e45f are both final, on different branches.

    Evidence
      harbor (weight 2) voted twice at height 3
        2:b490b489 -> 3:52087ea1
        2:b490b489 -> 3:dca4e45f
      ridge (weight 2) voted twice at height 3
        2:b490b489 -> 3:52087ea1
        2:b490b489 -> 3:dca4e45f
    The accused hold 4 of the total weight of 10.

The other scenarios in examples/ show a partition that honest offices come through, a history that's
rewritten, and an inquiry that's followed by a court's award.

## How the offices vote
Each batch of transfers goes into a *checkpoint*, which is built on an earlier one, so the
checkpoints form a chain that can branch. A report shows a checkpoint as its height in that chain and
the start of its hash, as in `3:52087ea1`. It gives more digits if another checkpoint in the report,
or on that line of a trace, starts the same way.

An office votes for a *link* from one checkpoint to a later one, and its vote counts by its weight. A
*quorum* is two-thirds of the total weight, unless the scenario sets its own. The first checkpoint is
*justified* from the start, and a quorum on one link from a justified ancestor justifies another. A
checkpoint is *final* once its direct child is justified from it. That decides the transfers in its
batch and in all those before it, which make up its *history*. A sale takes effect if its seller then
owns the parcel, and is otherwise refused for good.

Two final checkpoints *conflict* if they're on different branches. That can only happen if offices
break one of two voting rules. It's an offense to cast two different votes at one height, or to cast
a vote that starts below and ends above another of your own. An *audit* at the end of each run
combines the honest offices' records of the checkpoints and votes that they received, and looks there
for conflicts and offenses.

## The command
    tmp/main [SCENARIO] [--seed N] [--trace]

With no file, the scenario is read from standard input. `--trace` shows what's justified and final
after each round. `--seed N` changes which messages are lost, and the order of the rest.

| Exit code | Meaning |
|-|-|
| 0 | No final checkpoints conflict. |
| 1 | An inquiry or the closing audit found a conflict. |
| 2 | The input is bad. |
| 101 | The report or the trace couldn't be written. The program says so on standard error. |
| 141 | The output was a pipe that closed, which ends the program quietly. |

## Writing a scenario
Offices, colluders, parcels and the quorum come first, in any order. The other lines are steps, which
then happen in order. A name is one word, and a word that starts with `#` begins a comment. Weights
are whole numbers from 1, and their total has to fit in 63 bits.

| Line | Meaning |
|-|-|
| `office NAME WEIGHT` | An honest office. There has to be at least one. |
| `colluder NAME WEIGHT` | An office that backs every link that an honest office on any of its sides votes for. It hands its vote to one such office, whatever the loss. |
| `parcel NAME OWNER` | A title at the start. |
| `quorum N/D` | The share of the total weight that a link needs, such as `3/4`. Without this line, it's `2/3`. |
| `transfer PARCEL from SELLER to BUYER at OFFICE` | Lodges a sale at an honest office. |
| `partition A B \| C D` | Splits the network into any number of sides. An honest office is on exactly one, and a colluder on as many as you like. |
| `heal` | Joins the network again. What the partition held back is sent in the next round. |
| `loss PERCENT` | From now on, each copy of a message has this chance of being lost, and is tried again each round. |
| `rounds COUNT` | Runs that many rounds. In round N, offices propose and vote for a checkpoint at height N. |
| `inquiry` | Audits the honest offices' combined records, whatever the partition or loss. If anyone is accused, it expels them and settles the titles. |
| `award PARCEL to NAME at OFFICE` | Lodges a court's ruling. It's a transfer that takes effect exactly when the parcel is then disputed, this line follows the inquiry that opened the dispute, and NAME is a claimant. |

### The quorum
N and D are whole numbers from 1 to 1000, with no spaces around the slash, and needn't be in lowest
terms. Exactly that share is enough, and nothing is rounded. It holds at every office and in every
audit, and after an expulsion it's the same share of the weight that remains.

A quorum has to be at least two-thirds, and at most the whole. A smaller majority, such as 3/5, would
let a conflict name less than a third of the weight. A quorum outside that range is bad input, as is
a second `quorum` line, or one that follows a step.

### Characters that can't be seen
These are bad input in three places:
- A name can't hold a control character.
- A comment can't hold U+000B, U+000C, U+0085, U+2028, U+2029, or a CR that isn't part of CR LF.
- A person's name can't differ from an earlier one if they match once both lose their Unicode spaces
  and default-ignorable characters, and are then put in NFC. Case and accents tell people apart, and
  names are printed and hashed as written.

The names of offices and parcels are compared byte for byte, even if they look alike.

## The order of transfers
Transfers of one parcel that are lodged at one office, awards included, are decided in the order of
their lines. An office that proposes a batch leaves one out until each earlier one is in that batch,
is in the history that it builds on, or was decided before an expulsion. Nothing else waits.

## Inquiries and awards
An office never takes back its final history by itself, so a conflict lasts until an `inquiry` line
settles it. An inquiry that accuses nobody changes nothing. Otherwise it does four things, whether or
not it found a conflict:

1. **The accused are expelled.** They vote no more, and their weight leaves the total.
2. **Each parcel is settled.** Every history that's final in the combined records gives a list of the
   transfers that took effect on it, in that order, each known by its line. A list that's the start
   of a longer one is dropped, and the last buyers in the rest are the claimants. One claimant owns
   the parcel, several make it disputed, and with none it stays as it was.
3. **What those histories decided stays decided.** A transfer is done if it took effect in any of
   them. Every honest office gets all the undecided ones that have been lodged so far, and other
   messages on their way are dropped.
4. **Every honest office starts afresh** with those titles, in place of its own history. It starts
   from a final checkpoint whose height is the rounds so far and whose hash is all zeros. Round
   numbers, turns, the partition and the loss carry on. Later audits cover only what follows.

A disputed parcel has no owner, so its sales are refused until a court's `award` gives it to one of
the claimants. An award needs no seller, and goes into a batch like any other transfer. A later
inquiry opens a new dispute only if its histories moved the parcel and left several claimants.

A refused award gives the first of these reasons that held when it was decided, in any history that
decided it:
- `refused, as mill wasn't disputed`
- `refused, as it came before the dispute`
- `refused, as cy wasn't a claimant`

This scenario carries on from the double sale above:

    $ cat examples/award.txt
    # After a double sale, an inquiry expels the colluders, and a court awards the mill to Cy.
    office north 3
    office south 3
    colluder harbor 2
    colluder ridge 2
    parcel mill ada
    parcel orchard dev

    transfer orchard from dev to eve at north
    rounds 2
    partition north harbor ridge | south harbor ridge
    transfer mill from ada to bo at north
    transfer mill from ada to cy at south
    rounds 2

    inquiry
    heal
    transfer mill from bo to fay at south  # Refused, since the mill has no owner yet.
    award mill to cy at north
    rounds 2

The offices now agree, but the exit code is still 1, since the inquiry found a conflict:

    $ tmp/main examples/award.txt
    Inquiry at line 16
    CONFLICT: 3:52087ea1 and 3:dca4e45f are both final, on different branches.
    Evidence
      harbor (weight 2) voted twice at height 3
        2:b490b489 -> 3:52087ea1
        2:b490b489 -> 3:dca4e45f
      ridge (weight 2) voted twice at height 3
        2:b490b489 -> 3:52087ea1
        2:b490b489 -> 3:dca4e45f
    The accused hold 4 of the total weight of 10.
    Expelled: harbor, ridge. The total weight is now 6.
    Disputed: mill (bo, cy)

    Final titles at north, south (checkpoint 5:e0bfeb63)
      mill     cy
      orchard  eve
      - mill from bo to fay (line 18): refused, as bo wasn't the owner

    No final checkpoints conflict.

    No office is accused.

## Limits
Some outcomes may surprise you:
- **Sales lodged at different offices can be decided out of order.** If Bo's sale to Cy overtakes
  Ada's to Bo, it's refused for good.
- **A sale lodged twice can take effect twice, after a buy-back,** since it's two transfers.
- **Someone who sold on can remain a claimant, if the histories differ earlier.** If Ada's sale to Bo
  is lodged on both sides of a conflict, and Bo sells on to Cy on one, Bo is a claimant beside Cy.
- **Steady loss can stop finality,** as with 30 offices at `loss 40`.

Large runs can take a lot of time or memory:
- **Memory grows with the rounds times the square of the offices,** since every office keeps every
  vote. Ten offices take about 1 s and 0.6 GB for 10,000 rounds, and a hundred take 3 s and 2.2 GB
  for 500.
- **With colluders and heavy loss, memory grows with the cube of the offices.**
- **Each `partition` line retries all that's held back,** so 10,000 of them with no `heal` take about
  7 s.
- **Each `inquiry` rereads all the records since the last expulsion.** One after each of 3,000 rounds
  takes about 4 s with three offices, and that grows with the square of the rounds.

## What's proved
These hold for any scenario and seed, whatever its weights, its quorum and the order of its messages.
They don't rule out a crash, or running out of memory. The proofs about titles begin at the batches,
and stop short of the report. The next section lists all that's only tested.

**The quorum** (src/simulation.stet, src/tally.stet):
- **A run has one quorum,** the scenario's, at every office and in every audit. A link meets it
  exactly when its voters hold at least that share of the weight then in force.

**Every audit,** at an inquiry or at the end (src/simulation/audits.stet, src/audit.stet):
- **An honest office is never accused or expelled.**
- **Evidence is real.** Each accusation has two votes that were sent in the accused office's name,
  and are the offense that it names. An office is accused whenever honest offices hold two such
  votes between them.
- **A conflict names a third.** If the honest offices' combined records make two checkpoints final,
  and the higher isn't built on the lower, the accused hold at least a third of the weight then in
  force (src/safety.stet). That's so even if no single office saw either become final.
- **A conflict is found exactly when those records have one.** Of several, it's the lowest, going by
  the higher of its two checkpoints. The exit code is 1 if any audit finds one, and otherwise 0,
  unless output was lost (src/main.stet). This rule assumes that no two checkpoints have the same
  SHA-256 hash.

**An inquiry** (src/simulation/inquiries.stet, src/settlement.stet):
- **Just the accused lose their weight,** and they can't vote again. If nobody is accused, the
  offices, their titles and the network are as they were.
- **An expulsion settles each parcel by step 2 above,** from just the histories that are final in
  the combined records. Each transfer that they decided stays decided.
- **It loses no final sale and invents none.** Whoever got a parcel in one of those histories is its
  owner or a claimant afterwards, or sold it on in one. If a title changes, its new owner, or each
  claimant, owned the parcel at the end of one of them.
- **A dispute only changes if one of those histories has an award to a claimant,** whose line follows
  the inquiry that opened it.
- **A transfer that they only refused keeps a reason that one of them gave.**
- **All honest offices leave an expulsion with the same titles,** and at the same checkpoint.

**An honest office** (src/node.stet):
- **It justifies and finalizes exactly what the rules say,** from all the checkpoints and votes that
  it has received. It counts each office once for a link (src/record.stet).
- **Its history ends at a final checkpoint, and no round takes any of it back.** The history grows as
  soon as the office sees a checkpoint that extends it become final.
- **Its titles come from that history alone,** by applying each transfer, in order, to the starting
  titles. A transfer takes effect exactly when it hasn't been decided before, and is either a sale
  by the owner or an award that follows the parcel's dispute and is to a claimant. Otherwise it's
  refused for a reason that's true (src/titles.stet).
- **It only votes from the highest justified checkpoint that extends its history,** for a descendant
  at the round's height.

**The network and the command** (src/network.stet, src/main.stet):
- **The network never makes up or alters a message.**
- **A run that exits with 0 or 1 has written its whole report,** and any trace that it printed.

Three searches are proved to give the right answer for what they're given. They find the longest
branch, the nearest final checkpoint at or below a conflict's higher one, and the count of digits
that tells a hash from a list of others.

Signatures are simulated. The compiler checks that only an office's key can make its votes, that a
key can't be copied, and that only the simulation issues keys. For a colluder, that's all that ties a
vote in its name to it.

## What's only tested
**Reading and playing a scenario:**
- A scenario is read as it's written. That includes its quorum, which offices collude, the refusal of
  unseen characters, and the line that each award and inquiry is known by.
- A run starts with the scenario's owners, and plays each of its lines.
- The network delivers, loses and holds back messages as the scenario says, and the colluders act as
  it says.

**The offices:**
- Offices propose and vote at all, and so make progress. With under a third colluding, two rounds on
  a healed network with no loss decide every transfer. This is tried on random scenarios.
- Offices take turns to propose, and choose rightly between justified checkpoints at one height.
- Proposals and votes go to the longest branch, and to the lowest hash in a tie.
- A batch holds just transfers that were lodged, and the right ones among those.
- One office's transfers of a parcel are decided in order. This is tried on every branch of random
  runs.
- A checkpoint's hash covers its parent and its batch.
- Nothing between the rounds replaces an office's history, apart from an expulsion.
- An expulsion hands on the undecided transfers, and drops the other messages.

**The report:**
- It prints the right titles, disputes and reasons. On random scenarios, the command's inquiries,
  titles, conflict, evidence and exit code are compared with a plain model's.
- A refusal gives the first of the reasons that held, within one history and among several.
- A conflict's higher checkpoint is shown with the nearest final one at or below it.
- Each hash has enough digits to tell it from all the others in the report.

**The built program:**
- A conflict among 30 offices over 2,000 parcels is reported and settled (test/large-conflict.sh).
- Time grows in step with the rounds, for a few offices, through partitions and loss
  (test/long-runs.sh).
- Rival checkpoints with large batches don't multiply a run's memory (test/memory.sh).
- Lost output gives a warning (test/lost-output.sh).

## Working on it
`stet prove --thorough` checks the proofs, and `stet test --thorough --scripts` runs all the tests.
NOTES.md lists the rules that a change has to keep.

src/main.stet reads a scenario, has src/simulation.stet play it, and prints what src/report.stet
makes of the run. The rules that an honest office follows start at src/node.stet, and what the
colluders do is in src/colluders.stet. The tests share four files in src/: model.tests is the plain
model, generators.tests draws random inputs, builders.tests makes small values, and tool.tests runs
the command.
