# Reviews

## 2027-01-07, at f6dd525
One bug, in what a run costs. I found no wrong title, accusation, conflict or exit code.

### Tried
- 14,000 random scenarios with quorums, partitions, loss, inquiries, awards and huge weights. Half
  had a loss of only 0 or 100. There the trace, hashes, titles, expulsions and exit code matched a
  separate model of the whole run, apart from 59 that I left out as the order of messages decides
  a tie. In all of them, no honest office was accused, and each conflict named at least 2q - 1 of
  the weight. In the lossy half, a healed network with under a third colluding decided every transfer.
- Quorums at each edge and malformed ones, a total weight of 2^63 - 1, keywords as names, odd
  Unicode, a byte order mark, CR LF, a folder as the file, a full disk, and the report as input.
- 40,000 rounds under loss, catching up after a long partition, 100 offices, and 200,000 parcels.

### Bug: with colluders and heavy loss, memory grows with the cube of the offices
    { seq -f 'office h%g 1' 0 69; seq -f 'colluder c%g 1' 0 29; echo 'loss 90'; echo 'rounds 500'; } | tmp/main

**The right answer** is a report, in seconds and a few GB. README.md says, with no exception, that
memory grows with the rounds times the square of the offices, and that a hundred take 3 s and 2.2 GB
for 500 rounds.

**The program** had printed nothing after 99 s, when it reached 12 GB and I stopped it. At `loss 50`
it took 10 s and 5.5 GB. With only 100 rounds, twice the offices take over six times the memory:

| Honest | Colluders | Loss | Time | Memory |
|-|-|-|-|-|
| 14 | 6 | 90 | 0.1 s | 0.08 GB |
| 28 | 12 | 90 | 1.4 s | 0.5 GB |
| 56 | 24 | 90 | 14 s | 3.4 GB |
| 70 | 30 | 90 | 28 s | 6.4 GB |
| 100 | 0 | 90 | 9.5 s | 1.4 GB |
| 70 | 30 | 0 | 0.2 s | 0.3 GB |

### Known gaps, for the owner to decide
README.md or NOTES.md names each of these. I tried them, and each could hurt a user. A `;` stands for
a new line.

1. **A quorum over a half but under two-thirds is refused,** though the ticket allows it. `quorum 3/5`
   and `quorum 666/1000` exit with 2, so those charters can't be played. Allowing them would break
   SPEC.md's promise of a third. This is NOTES.md's open question.
2. **A sale that's lodged twice can take effect twice,** even with no colluder. Here Ada buys the mill
   back, and the delayed copy gives it to Bo again, with no line in the report. That's worse than
   README.md's example of this limit.
   `office a 2; office b 1; parcel mill ada; partition a | b; transfer mill from ada to bo at a;
   transfer mill from ada to bo at b; transfer mill from bo to ada at a; rounds 2; heal; rounds 2`
3. **An award from before a dispute beats the court's ruling on it.** Bo gets the mill, and the ruling
   is "refused, as cy wasn't a claimant", though the same report lists Cy as one.
   `office a 1; office b 1; colluder x 1; parcel mill ada; partition a x | b x;
   transfer mill from ada to bo at a; transfer mill from ada to cy at b; rounds 2;
   award mill to bo at a; inquiry; heal; award mill to cy at a; rounds 2`
4. **A good sale is refused for good if the one before it was delayed.** Bo keeps a mill that he sold.
   `office a 2; office b 1; parcel mill ada; partition a | b; transfer mill from ada to bo at b;
   transfer mill from bo to cy at a; rounds 2; heal; rounds 2`
5. **Names that look alike differ.** With the accent encoded in two ways, the report shows José as the
   owner, and his sale as "refused, as José wasn't the owner".
6. **Many inquiries or partitions are slow.** With three offices, an inquiry after each of 10,000
   rounds took 67 s, and a `partition` line before each of 20,000 took 32 s.

## 2027-01-07, a second look, at ab49bc0
The code is as it was for the review above, so its bug and gaps are still open. There are two more
bugs: a report that's lost with no warning, and the memory that transfers take. I found no title,
accusation or conflict that breaks a stated rule. I didn't check what README.md calls proved.

### Tried
- About 3,000 random scenarios of a few offices, with long spells of partition, loss up to 100,
  inquiries and streams of transfers, each at two lengths. None panicked. I ran seven of the worst
  at 32,000 rounds a spell. Six grew about in step with the rounds, and I stopped one at 70 s.
- Up to 100,000 transfers, among 10 to 100 offices, with and without loss. Catching up under loss.
  A hundred offices that are each cut off (52 s for 400 rounds), and 10,000 colluders (31 s for 20).
- Settling a parcel that was bought back, sold to its own owner, or refused in just one history.
- No-break and zero-width spaces, direction marks, a lone CR, `#` in a name, UTF-16, no parcels, a
  scenario given twice, and examples/award.txt cut short at every byte.
- A link, a FIFO, a closed standard input, extreme seeds, each example with and without `--trace`,
  and each example with its output on a full disk.

### Bug: if there's a conflict, a report that can't be written is lost with no warning
    tmp/main examples/double-sale.txt > /dev/full

**The right answer** is a message that the report wasn't written. The titles and the evidence are
what the run is for. With no conflict, as in examples/partition.txt, the program does say "The
program couldn't write its standard output", and exits with 101.

**The program** printed nothing on standard error and exited with 1, just as it does when the report
is saved. So do examples/award.txt and examples/rewrite.txt. The loss goes unmentioned in just the
runs that prove a conflict.

### Bug: under heavy loss, memory grows with the transfers times the square of the offices
    { seq -f 'office h%g 1' 0 99; seq -f 'parcel p%g ada' 10000; echo 'loss 90'
      seq -f 'transfer p%g from ada to bo at h0' 10000; echo 'rounds 20'; } | tmp/main

**The right answer** is a report, in a GB or two. README.md puts memory down to the rounds and the
offices alone, and gives 2.2 GB for a hundred offices and 500 rounds. This is 20 rounds, from a file
of half a MB. Unlike the bug in the review above, it needs no colluder.

**The program** took 20 s and 14.6 GB. With 20,000 transfers, I stopped it at 17 GB. For 20 rounds:

| Offices | Transfers | Loss | Time | Memory |
|-|-|-|-|-|
| 25 | 10,000 | 90 | 1.4 s | 1.1 GB |
| 50 | 10,000 | 90 | 4.7 s | 3.8 GB |
| 100 | 10,000 | 90 | 20 s | 14.6 GB |
| 100 | 10,000 | 70 | 5.2 s | 4.4 GB |
| 100 | 10,000 | 0 | 1.5 s | 0.6 GB |
| 100 | 0 | 90 | 0.4 s | 0.2 GB |

### Known gaps, for the owner to decide
Each of these keeps to README.md and NOTES.md, but could hurt a user. The numbers carry on from above.

7. **Someone who sold a parcel on can still be a claimant, with no sale lodged twice.** README.md
   warns of this only for a sale that is. Here both histories have Ada's one sale to Cy, and one has
   Cy's sale to Dev. As the other has an earlier sale and buy-back, the mill is disputed between Cy
   and Dev, and the award gives it back to Cy.
   `office a 1; office b 1; colluder x 1; parcel mill ada; partition a x | b x;
   transfer mill from ada to bo at a; transfer mill from bo to ada at a; rounds 2; heal;
   transfer mill from ada to cy at a; partition a x | b x; transfer mill from cy to dev at b;
   rounds 2; inquiry; heal; award mill to cy at a; rounds 2`
8. **Gap 4 needs no partition.** Two sales that are lodged in order at one office can be decided out
   of order under mild loss. Here Cy's purchase is refused for good with `--seed 39`, and with 43 of
   the first 1,000 seeds.
   `office a 1; office b 1; office c 1; office d 1; parcel mill ada; loss 20;
   transfer mill from ada to bo at b; transfer mill from bo to cy at b; rounds 20`
9. **Steady loss can stop all finality,** though every lost message is tried again. README.md promises
   progress only with no loss. With 30 honest offices at `loss 40`, one sale was still "not final
   here" after 1,000 rounds, for each of ten seeds. At `loss 30` it was final for all ten.
10. **Gap 5 covers characters that can't be seen.** A no-break space that's pasted after `bo` becomes
    part of the name, so his next sale is "refused, as bo wasn't the owner". And a comment that ends
    with a lone CR or U+2028 hides the transfer after it, with no line in the report.
