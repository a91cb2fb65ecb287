# Notes

## Rules that must always hold
1. An honest office is never accused or expelled.
2. Every accusation shows two votes that the office really cast, and that break a voting rule.
3. If conflicting checkpoints both become final, before or after an expulsion, the combined records
   name offices that hold at least a third of the weight then in force.
4. A checkpoint is justified exactly when the run's quorum of the weight in force voted for one link
   to it from a justified ancestor. It's final exactly when its direct child is justified from it.
   The one that the offices start from, at first or after an expulsion, needs no votes.
5. Titles come only from final batches. After an expulsion, those may be of several histories.
6. An office never takes back a batch that it has treated as final, except that an expulsion replaces
   its history.
7. A transfer only takes effect when the parcel's owner is the seller, or when it's an award under
   rule 10. No transfer takes effect twice.
8. An inquiry loses no final sale and invents none: the buyer is the owner or a claimant afterwards,
   or sold the parcel on in a final batch.
9. All honest offices leave an expulsion with the same titles.
10. A disputed parcel gets an owner only through a final award to one of its claimants. An award
    never ends a dispute that opened after it was lodged.
11. A run has one quorum, at every office and in every audit, before and after an expulsion. It's
    two-thirds unless the scenario sets it, so `quorum 2/3` gives the same answer as a blank line.
12. In every history, transfers of one parcel that were lodged at one office are decided in the order
    of their lines, whatever the loss or partition.
13. A run that exits with 0 or 1 has written its whole report.
14. Every reason for a refusal is true.

## Other rules
- Weights are whole numbers from 1, and their total fits in 63 bits.
- A vote's height is its target's. The same vote sent twice is no offense.
- The audit reads only the honest offices' records, at each inquiry and at the end. It combines them
  first, so it can report a conflict that no office has heard enough votes to see. An office's titles
  go by its own record, starting from those that the last expulsion settled.
- Until an inquiry expels someone, each office keeps the history that it first saw become final, and
  an accused office keeps its weight.
- An expulsion hands every honest office each undecided transfer that's been lodged so far, even one
  that was lodged since the last round.
- A vote from before an expulsion is never held against an office after it.
- An offender is accused even if no conflict came of it, with one pair of votes however many it cast.
  It's the lowest pair, going by the higher vote. A colluder that broke no rule isn't accused.
- A conflict is printed whenever there is one. If there are several, it's the lowest, going by the
  higher of its two checkpoints. That's shown with the nearest final checkpoint at or below it.
- Honest offices take turns to propose first. A later one proposes only if it has heard of no
  checkpoint for the round on its branch. Colluders only vote: they don't propose or pass on messages.
- An office builds on the highest justified checkpoint that extends its final history, and in a tie,
  the first that it saw justified. It takes the longest branch from there, and the lowest hash in a
  tie.
- A batch has its transfers in the order of their lines. One whose seller isn't the owner at that
  point is refused for good.
- Reasons from several histories are only merged by an expulsion. Until then, each office's section
  of the report gives the reason from its own history.
- A transfer on a branch that's given up goes into a later batch.
- The names of offices and parcels are compared byte for byte, even if they look alike.
- Sellers don't sign transfers. The office that takes one is trusted to have checked who lodged it.
