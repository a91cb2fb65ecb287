# Notes

## Rules that must always hold
1. An honest office is never accused or expelled.
2. Every accusation shows two votes that the office really cast, and that break a voting rule.
3. If conflicting checkpoints both become final, before or after an expulsion, the combined records
   name offices that hold at least a third of the weight then in force.
4. A run has one quorum, at every office and in every audit, which is two-thirds unless the scenario
   sets it. A checkpoint is justified exactly when that share of the weight in force voted for one
   link to it from a justified ancestor. It's final exactly when its direct child is justified from
   it. The one that the offices start from, at first or after an expulsion, needs no votes.
5. Titles come only from final batches, and an office never takes back a batch that it has treated as
   final, even if a conflicting one becomes final too. Only an expulsion replaces its history. All
   honest offices then leave with the same titles, which may come from several final histories.
6. A transfer only takes effect if it's a sale by the parcel's owner, or an award of a disputed parcel
   to one of its claimants that was lodged after the dispute opened. Only such an award gives a
   disputed parcel an owner. No transfer takes effect twice, and every reason for a refusal is true.
7. An inquiry loses no final sale and invents none: the buyer is the owner or a claimant afterwards,
   or sold the parcel on in a final batch.
8. In every history, transfers of one parcel that were lodged at one office are decided in the order
   of their lines, whatever the loss or partition.
9. A run that exits with 0 or 1 has written its whole report.

## Other rules
- A vote's height is its target's.
- An offender is shown with one pair of votes, however many it cast. It's the lowest pair, going by
  the higher vote.
- A different honest office proposes first in each round. A later one proposes only if it has heard
  of no checkpoint for the round on its branch. Colluders don't propose or pass on messages.
- Of several justified checkpoints at the greatest height, an office builds on the first that it saw
  justified.
- A batch has its transfers in the order of their lines. A transfer on a branch that's given up goes
  into a later batch.
- Reasons for a refusal from several histories are only merged by an expulsion. Until then, each
  office's section of the report gives the reason from its own history.
- Sellers don't sign transfers. The office that takes one is trusted to have checked who lodged it.
