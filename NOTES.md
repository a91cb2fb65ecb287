# Notes

## Open questions
- **Real signatures.** The spec asks for proof of who voted, but names no signature scheme. Here a
  signature is simulated: inside the program, only the holder of an office's key can make a vote in
  its name. Printed evidence therefore can't be verified by an outsider.
- **After a conflict.** The spec doesn't say which history wins, or what an offense costs. Here each
  office keeps the history that it first saw become final, and an accused office keeps its weight.

## Rules that must always hold
1. An honest office is never accused.
2. Every accusation shows two votes that the office really cast, and that break a voting rule.
3. If conflicting checkpoints both become final, the combined records name offices that hold at
   least a third of the weight.
4. A checkpoint is justified exactly when two-thirds of the weight voted for one link to it from a
   justified ancestor. It's final exactly when its direct child is justified from it.
5. Titles come only from final batches.
6. An office never takes back a batch that it has treated as final.
7. A parcel only changes hands when its owner is the seller, and no transfer takes effect twice.
