// The transfers that an office has heard of, and which of them its branch still lacks.
import ./chain { CheckpointId, Tree, genesis }
import ./titles { Transfer }

pub type Pool {
  tip: CheckpointId,
  heard: Set<Int> = Set(),
  included: Map<Int, Int> = Map(),      // How often each number comes up on the way to `tip`.
  waiting: Map<Int, Transfer> = Map(),  // Those that are heard of, and aren't included.
}

pub fn Pool.new(root: CheckpointId = genesis) -> Pool { Pool { tip: root } }

// News of a transfer can come after its batch.
pub fn Pool.add(edit self, transfer: Transfer) {
  @heard.add(transfer.number)
  @recount(transfer, 0)
}

// Returns the transfers that aren't in the history of `tip`, in the order that they were lodged. So
// a transfer on a branch that was given up goes into a new batch.
pub fn Pool.next_batch(edit self, tree: Tree, tip: CheckpointId) -> List<Transfer> {
  claim every at in 1..result.size { result[at - 1].number <= result[at].number }

  @move_to(tree, tip)
  @waiting.values().sorted_by(transfer => transfer.number)
}

// Only walks back to where the two branches meet. The tree has to have the history of both.
fn Pool.move_to(edit self, tree: Tree, tip: CheckpointId) {
  var leaving = replace(edit @tip, tip), joining = tip
  while leaving != joining {
    if leaving.height > joining.height {
      for transfer in tree.checkpoints[leaving].batch { @recount(transfer, -1) }
      leaving = tree.checkpoints[leaving].parent
    } else {
      for transfer in tree.checkpoints[joining].batch { @recount(transfer, 1) }
      joining = tree.checkpoints[joining].parent
    }
  }
}

fn Pool.recount(edit self, transfer: Transfer, change: Int) {
  edit count = @included.get_or_insert(transfer.number, 0)
  count += change
  if count == 0 and @heard.has(transfer.number) {
    @waiting[transfer.number] = transfer
  } else {
    @waiting.swap_remove(transfer.number)
  }
}
