// The transfers that an office has heard of, and which of them can go into its next batch.
import ./chain { CheckpointId, Tree }
import ./titles { Outcome, Transfer }

// News of a transfer. It has to wait for `previous`, the number of the last transfer of that parcel
// that was lodged at the same office. Only the transfer goes into a batch, and so into a hash.
pub data Lodging { transfer: Transfer, previous: Int? = none }

// The transfers that were decided before the last expulsion, by number. They never come up in a
// batch again, so nothing waits for them. All the offices share one copy.
pub type Decided = Frozen<Map<Int, Outcome>>

// Each transfer is known by its number.
pub type Pool {
  tip: CheckpointId,
  decided: Decided,
  heard: Map<Int, Lodging> = Map(),
  next: Map<Int, Int> = Map(),      // The one that waits for each, if that's been heard of.
  included: Map<Int, Int> = Map(),  // How often each comes up on the way to `tip`.
  ready: Set<Int> = Set(),          // Heard of and not included, with nothing left to wait for.
}

pub fn Pool.new(root: CheckpointId, take decided: Decided) -> Pool { Pool { tip: root, decided } }

// News of a transfer can come after its batch.
pub fn Pool.add(edit self, lodging: Lodging) {
  number = lodging.transfer.number
  is_decided = lodging.previous is some(earlier) and @decided.has(earlier)
  previous = if is_decided { none } else { lodging.previous }
  @heard[number] = Lodging { transfer: lodging.transfer, previous }
  if previous is some(awaited) { @next[awaited] = number }
  @refresh(number)
}

// Returns the transfers that aren't in the history of `tip`, in the order that they were lodged. So
// a transfer on a branch that was given up goes into a new batch. One is left out until its
// previous one is in that history or this batch, and until then it costs no time here.
pub fn Pool.next_batch(edit self, tree: Tree, tip: CheckpointId) -> List<Transfer> {
  claim every at in 1..result.size { result[at - 1].number <= result[at].number }

  @move_to(tree, tip)
  var batch = List<Transfer>(), numbers = @ready.keys()
  while numbers.pop() is some(number) {
    batch.push(@heard[number].transfer)
    if @next.get(number) is some(next) and not @is_included(next) { numbers.push(next) }
  }

  batch.sort_by(transfer => transfer.number)
  batch
}

// Only walks back to where the two branches meet. The tree has to have the history of both.
fn Pool.move_to(edit self, tree: Tree, tip: CheckpointId) {
  var leaving = replace(edit @tip, tip), joining = tip
  while leaving != joining {
    if leaving.height > joining.height {
      for transfer in tree.checkpoints[leaving].batch.value { @recount(transfer.number, -1) }
      leaving = tree.checkpoints[leaving].parent
    } else {
      for transfer in tree.checkpoints[joining].batch.value { @recount(transfer.number, 1) }
      joining = tree.checkpoints[joining].parent
    }
  }
}

fn Pool.recount(edit self, number: Int, change: Int) {
  @included.get_or_insert(number, 0) += change
  @refresh(number)
  if @next.get(number) is some(next) { @refresh(next) }
}

fn Pool.refresh(edit self, number: Int) {
  lodging = @heard.get(number) else return
  has_to_wait = lodging.previous is some(previous) and not @is_included(previous)
  if has_to_wait or @is_included(number) { @ready.swap_remove(number) } else { @ready.add(number) }
}

fn Pool.is_included(self, number: Int) -> Bool { (@included.get(number) else 0) > 0 }
