// The transfers that an office has heard of, and that aren't in a final batch yet.
import ./titles { Transfer }

// `settled` has the numbers of the final ones, since news of a transfer can come after its batch.
pub type Pool { waiting: Map<Int, Transfer> = Map(), settled: Set<Int> = Set() }

pub fn Pool.new() -> Pool { Pool {} }

pub fn Pool.add(edit self, transfer: Transfer) {
  if not @settled.has(transfer.number) { @waiting[transfer.number] = transfer }
}

pub fn Pool.settle(edit self, transfers: [Transfer]) {
  for transfer in transfers {
    @settled.add(transfer.number)
    @waiting.swap_remove(transfer.number)
  }
}

// Returns the waiting transfers that aren't among `included`, in the order that they were lodged.
// So a transfer on a branch that was given up goes into a new batch.
pub fn Pool.next_batch(self, included: [Transfer]) -> List<Transfer> {
  claim every at in 1..result.size { result[at - 1].number <= result[at].number }

  numbers = Set.of(included.map(transfer => transfer.number))
  @waiting.values()
    .filter(transfer => not numbers.has(transfer.number))
    .sorted_by(transfer => transfer.number)
}
