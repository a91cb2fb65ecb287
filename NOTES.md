# Notes

## Open questions
- **Real signatures.** The spec asks for proof of who voted, but names no signature scheme. Here a
  signature is simulated: inside the program, only the holder of an office's key can make a vote in
  its name. Printed evidence therefore can't be verified by an outsider.
- **After a conflict.** The spec doesn't say which history wins, or what an offense costs. Here each
  office keeps the history that it first saw become final, and an accused office keeps its weight.
- **Which conflict to show.** If 1a and 2a are final, and so is 4b on another branch from the
  genesis, 2a and 4b are printed. 1a conflicts with 4b too, and would show better how much was
  rewritten.
- **Colluders and loss.** A colluder's vote always reaches one honest office that voted for the same
  link. So colluders can make a conflict at `loss 100`, with no partition. That copy could be lost
  like any other.
- **A resale that overtakes its sale.** If a partition delays Ada's sale to Bo, Bo's later sale to Cy
  is refused for good, and Bo ends up as the owner. It could wait for the first sale instead.
- **Spelling.** Names are compared byte for byte, so José's sale is refused if the accent was typed
  another way than in the title. They could be normalized first.

## Rules that must always hold
1. An honest office is never accused.
2. Every accusation shows two votes that the office really cast, and that break a voting rule.
3. If conflicting checkpoints both become final, the combined records name offices that hold at
   least a third of the weight.
4. A checkpoint is justified exactly when two-thirds of the weight voted for one link to it from a
   justified ancestor. It's final exactly when its direct child is justified from it.
5. Titles come only from final batches.
6. An office never takes back a batch that it has treated as final.
7. A parcel only changes hands when its owner is the seller, and no transfer takes effect twice.

## Other rules
- Exactly two-thirds is enough. Weights are whole numbers from 1, and their total fits in 63 bits.
- A vote's height is its target's. The same vote sent twice is no offense.
- The audit reads only the honest offices' records, and checks them once, at the end. It combines
  them first, so it can report a conflict that no office has heard enough votes to see. An office's
  titles go by its own record.
- An offender is accused even if no conflict came of it, with one pair of votes however many it cast.
  It's the lowest pair, going by the higher vote. A colluder that broke no rule isn't accused.
- A conflict is printed whenever there is one. If there are several, it's the lowest, going by the
  higher of its two checkpoints. That's shown with the nearest final checkpoint at or below it.
- Honest offices take turns to propose first. A later one proposes only if it has heard of no
  checkpoint for the round on its branch. Colluders only vote: they don't propose or pass on messages.
- An office builds on the highest justified checkpoint that extends its final history, and in a tie,
  the first that it saw justified. It takes the longest branch from there, and the lowest hash in a
  tie.
- A batch has its transfers in the order of their lines. One whose seller isn't the owner at that
  point is refused for good, even if the sale to that seller was only delayed.
- A transfer on a branch that's given up goes into a later batch.
- Sellers don't sign transfers. The office that takes one is trusted to have checked who lodged it.
