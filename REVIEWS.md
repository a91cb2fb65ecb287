# Reviews

## 2027-01-07, at f6dd525
One bug, in what a run costs. I found no wrong title, accusation, conflict or exit code.

### Tried
- 14,000 random scenarios with quorums, partitions, loss, inquiries, awards and huge weights. Half
  had a loss of only 0 or 100. There the trace, hashes, titles, expulsions and exit code matched a
  separate model of the whole run, apart from 59 that I left out as the order of messages decides
  a tie. In all of them, no honest office was accused, and each conflict named at least 2q - 1 of
  the weight. In the lossy half, a healed network with under a third colluding decided every transfer.
- Quorums at each edge and malformed ones, a total weight of 2^63 - 1, keywords as names, odd
  Unicode, a byte order mark, CR LF, a folder as the file, a full disk, and the report as input.
- 40,000 rounds under loss, catching up after a long partition, 100 offices, and 200,000 parcels.

### Bug: with colluders and heavy loss, memory grows with the cube of the offices
    { seq -f 'office h%g 1' 0 69; seq -f 'colluder c%g 1' 0 29; echo 'loss 90'; echo 'rounds 500'; } | tmp/main

**The right answer** is a report, in seconds and a few GB. README.md says, with no exception, that
memory grows with the rounds times the square of the offices, and that a hundred take 3 s and 2.2 GB
for 500 rounds.

**The program** had printed nothing after 99 s, when it reached 12 GB and I stopped it. At `loss 50`
it took 10 s and 5.5 GB. With only 100 rounds, twice the offices take over six times the memory:

| Honest | Colluders | Loss | Time | Memory |
|-|-|-|-|-|
| 14 | 6 | 90 | 0.1 s | 0.08 GB |
| 28 | 12 | 90 | 1.4 s | 0.5 GB |
| 56 | 24 | 90 | 14 s | 3.4 GB |
| 70 | 30 | 90 | 28 s | 6.4 GB |
| 100 | 0 | 90 | 9.5 s | 1.4 GB |
| 70 | 30 | 0 | 0.2 s | 0.3 GB |

### Known gaps, for the owner to decide
README.md or NOTES.md names each of these. I tried them, and each could hurt a user. A `;` stands for
a new line.

1. **A quorum over a half but under two-thirds is refused,** though the ticket allows it. `quorum 3/5`
   and `quorum 666/1000` exit with 2, so those charters can't be played. Allowing them would break
   SPEC.md's promise of a third. This is NOTES.md's open question.
2. **A sale that's lodged twice can take effect twice,** even with no colluder. Here Ada buys the mill
   back, and the delayed copy gives it to Bo again, with no line in the report. That's worse than
   README.md's example of this limit.
   `office a 2; office b 1; parcel mill ada; partition a | b; transfer mill from ada to bo at a;
   transfer mill from ada to bo at b; transfer mill from bo to ada at a; rounds 2; heal; rounds 2`
3. **An award from before a dispute beats the court's ruling on it.** Bo gets the mill, and the ruling
   is "refused, as cy wasn't a claimant", though the same report lists Cy as one.
   `office a 1; office b 1; colluder x 1; parcel mill ada; partition a x | b x;
   transfer mill from ada to bo at a; transfer mill from ada to cy at b; rounds 2;
   award mill to bo at a; inquiry; heal; award mill to cy at a; rounds 2`
4. **A good sale is refused for good if the one before it was delayed.** Bo keeps a mill that he sold.
   `office a 2; office b 1; parcel mill ada; partition a | b; transfer mill from ada to bo at b;
   transfer mill from bo to cy at a; rounds 2; heal; rounds 2`
5. **Names that look alike differ.** With the accent encoded in two ways, the report shows José as the
   owner, and his sale as "refused, as José wasn't the owner".
6. **Many inquiries or partitions are slow.** With three offices, an inquiry after each of 10,000
   rounds took 67 s, and a `partition` line before each of 20,000 took 32 s.
