// Checkpoints, and the branching chain that they form.
import codec
import json { Json }
import sha256
import ./offices { OfficeId }
import ./titles { Transfer }

// Names a checkpoint. The height is part of the name, so a vote can be judged without its chain.
// The fields' names and order go into each child's hash.
pub data CheckpointId is Json { height: Size, digest: [u8; 32] }

// The root of a chain has no batch, and is final from the start. Each expulsion makes a new one.
pub fn root_at(height: Size) -> CheckpointId { CheckpointId { height, digest: [0; 32] } }

// A short form for people, such as "3:9f3c2a1b". `shown` has the ids that are printed with it.
pub fn CheckpointId.label(self, shown: Set<CheckpointId>) -> Text {
  "{@height}:{codec.hex(@digest[..@bytes_to_show(shown)])}"
}

fn CheckpointId.bytes_to_show(self, shown: Set<CheckpointId>) -> Size {
  // No other checkpoint could be taken for this one.
  claim 4 <= result <= 32 and every other in shown {
    if other.height == @height and other.digest[..result] == @digest[..result] { other == self }
  }

  rivals = shown.keys().filter(other => other.height == @height and other != self)
  for size in 4..32 {
    if rivals.all(rival => rival.digest[..size] != @digest[..size]) { return size }
  }

  32
}

// Only `new` makes one, so its id is always the hash of the rest.
pub type Checkpoint {
  pub readonly id: CheckpointId,
  pub readonly parent: CheckpointId,
  pub readonly proposer: OfficeId,
  pub readonly batch: Frozen<List<Transfer>>,  // Shared, since every office keeps every rival.
}
  claim @id.height == @parent.height + 1

pub fn Checkpoint.new(
  parent: CheckpointId,
  proposer: OfficeId,
  take batch: List<Transfer>,
) -> Checkpoint {
  digest = sha256.sha256(json.encode((parent, proposer, batch.map(transfer => hashed(transfer)))))
  id = CheckpointId { height: parent.height + 1, digest }
  Checkpoint { id, parent, proposer, batch: Frozen.of(batch) }
}

// A transfer as it's written for a hash. Renaming or reordering these fields changes the hash of
// every batch, and with it the reports, and which branch wins a tie.
data HashedTransfer is Json { number: Int, parcel: Str, seller: Str, buyer: Str }

// An award is written with an empty seller, which no sale can have.
fn hashed(transfer: Transfer) -> HashedTransfer {
  seller: Str = match transfer.kind {
    :sale(name) => name
    :award => ""
  }

  HashedTransfer { number: transfer.number, parcel: transfer.parcel, seller, buyer: transfer.buyer }
}

// The checkpoints that one office has received. They may arrive in any order, so a parent may be
// missing. A checkpoint descends from nothing beyond such a gap until it's filled.
pub type Tree {
  pub readonly root: CheckpointId,
  pub readonly checkpoints: Map<CheckpointId, Checkpoint> = Map(),
  by_height: Map<Size, List<CheckpointId>> = Map(),
  shortcuts: Shortcuts = Map(),
}
  claim every id, checkpoint in @checkpoints { checkpoint.id == id }
  // The index lists every checkpoint under its height, and nothing else.
  claim every id, _ in @checkpoints { @by_height.get(id.height) is some(ids) and ids.has(id) }
  claim every height, ids in @by_height {
    every id in ids { id.height == height and @checkpoints.has(id) }
  }
  claim every id, to in @shortcuts {
    @checkpoints.get(id) is some(checkpoint) and is_shortcut(@shortcuts, checkpoint.parent, to)
  }
  claim every id, to in @shortcuts { to.height < id.height }
  claim every id, checkpoint in @checkpoints {
    if is_rooted(@root, @shortcuts, checkpoint.parent) { @shortcuts.has(id) }
  }

// Each checkpoint with a whole history has a shortcut to an ancestor. Along a branch they skip 1,
// 1, 3, 1, 1, 3, 7 … heights, so it takes a logarithmic number of steps to reach any ancestor.
type Shortcuts = Map<CheckpointId, CheckpointId>

fn is_rooted(root: CheckpointId, shortcuts: Shortcuts, id: CheckpointId) -> Bool {
  id == root or shortcuts.has(id)
}

// A shortcut leads to the parent, or to where two more shortcuts lead from there.
spec fn is_shortcut(shortcuts: Shortcuts, parent: CheckpointId, to: CheckpointId) -> Bool {
  to == parent or (shortcuts.get(parent) is some(middle) and shortcuts.get(middle) == to)
}

// Joins the parent's next two shortcuts, if they're equally long.
fn shortcut_above(shortcuts: Shortcuts, parent: CheckpointId) -> CheckpointId {
  middle = shortcuts.get(parent) else return parent
  far = shortcuts.get(middle) else return parent
  if parent.height - middle.height == middle.height - far.height { far } else { parent }
}

pub fn Tree.new(root: CheckpointId) -> Tree { Tree { root } }

// Whether following parents from `id` leads to `ancestor`. A checkpoint descends from itself.
pub spec fn descends(tree: Tree, id: CheckpointId, ancestor: CheckpointId) -> Bool {
  decreases id.height
  claim if result { id == ancestor or id.height > ancestor.height }

  if id.height <= ancestor.height { return id == ancestor }
  checkpoint = tree.checkpoints.get(id) else return false
  descends(tree, checkpoint.parent, ancestor)
}

// Whether `later` has the root and every checkpoint that `earlier` has.
pub spec fn extends(later: Tree, earlier: Tree) -> Bool {
  later.root == earlier.root
    and every id, checkpoint in earlier.checkpoints { later.checkpoints.get(id) == checkpoint }
}

// The same, going only by their ids.
pub spec fn has_ids(later: Tree, earlier: Tree) -> Bool {
  later.root == earlier.root and every id, _ in earlier.checkpoints { later.checkpoints.has(id) }
}

pub fn Tree.add(edit self, take checkpoint: Checkpoint) {
  claim extends(self, old self) and @checkpoints.has(old checkpoint.id)
  claim every key, kept in @checkpoints {
    kept == old checkpoint or (old @checkpoints).get(key) == kept
  }

  id = checkpoint.id
  if @checkpoints.has(id) { return }
  @checkpoints[id] = checkpoint
  @by_height.get_or_insert(id.height, []).push(id)
  if not is_rooted(@root, @shortcuts, @checkpoints[id].parent) { return }

  // A checkpoint that fills a gap completes the histories of those above it too.
  var completed: List<CheckpointId> = [id]
  while completed.pop() is some(next) {
    invariant every each in completed { @checkpoints.has(each) }
    invariant every key, kept in @checkpoints {
      if is_rooted(@root, @shortcuts, kept.parent) { @shortcuts.has(key) or completed.has(key) }
    }

    _ = @shortcuts.get_or_insert(next, shortcut_above(@shortcuts, @checkpoints[next].parent))
    above = @by_height.get(next.height + 1) else continue
    completed += above.filter(child => @checkpoints[child].parent == next)
  }
}

pub fn Tree.add_all(edit self, other: Tree) {
  require other.root == @root
  claim extends(self, old self) and has_ids(self, other)
  claim every id, kept in @checkpoints {
    other.checkpoints.get(id) == kept or (old @checkpoints).get(id) == kept
  }

  for _, checkpoint in other.checkpoints { @add(checkpoint) }
}

pub fn Tree.descends_from(self, id: CheckpointId, ancestor: CheckpointId) -> Bool {
  claim result == descends(self, id, ancestor)

  if is_rooted(@root, @shortcuts, ancestor) and not is_rooted(@root, @shortcuts, id) {
    proof descendants_are_rooted(self, id, ancestor)
    return false
  }

  var at = id
  while at.height > ancestor.height {
    invariant descends(self, at, ancestor) == descends(self, id, ancestor)

    if @shortcuts.get(at) is some(to) and to.height >= ancestor.height {
      proof shortcut_is_sound(self, at, ancestor)
      at = to
    } else {
      checkpoint = @checkpoints.get(at) else return false
      at = checkpoint.parent
    }
  }

  at == ancestor
}

// Returns a descendant of `ancestor` at this height. If there are several, it's the one with the
// lowest digest, so that offices which have the same checkpoints choose alike.
pub fn Tree.descendant_at(self, ancestor: CheckpointId, height: Size) -> CheckpointId? {
  claim if result is some(id) {
    @checkpoints.has(id) and id.height == height and descends(self, id, ancestor)
  }

  claim every other, _ in @checkpoints {
    if other.height == height and descends(self, other, ancestor) {
      result is some(id) and id.digest <= other.digest
    }
  }

  candidates = try @by_height.get(height)
  candidates.filter(id => @descends_from(id, ancestor)).min_by(id => id.digest)
}

// The batches on the way up to `id` from the height `floor`, joined in order.
pub spec fn batches(tree: Tree, floor: Size, id: CheckpointId) -> [Transfer] {
  decreases id.height

  if id.height <= floor { return [] }
  checkpoint = tree.checkpoints.get(id) else return []
  batches(tree, floor, checkpoint.parent) + checkpoint.batch.value
}

// Returns the transfers that come after `ancestor`, up to and including those of `id`, in order.
pub fn Tree.transfers_between(self, ancestor: CheckpointId, id: CheckpointId) -> List<Transfer> {
  proved require descends(self, id, ancestor)
  claim result == batches(self, ancestor.height, id)

  var newest_first = List<Transfer>(), at = id
  while at.height > ancestor.height {
    invariant batches(self, ancestor.height, at) + newest_first.reversed()
      == batches(self, ancestor.height, id)

    checkpoint = @checkpoints[at]
    newest_first += checkpoint.batch.value.reversed()
    at = checkpoint.parent
  }

  newest_first.reverse()
  newest_first
}

proof fn shortcut_is_sound(tree: Tree, id: CheckpointId, ancestor: CheckpointId) {
  decreases id.height
  claim if tree.shortcuts.get(id) is some(to) and to.height >= ancestor.height {
    descends(tree, id, ancestor) == descends(tree, to, ancestor)
  }

  if tree.checkpoints.get(id) is some(checkpoint)
      and tree.shortcuts.get(checkpoint.parent) is some(middle) {
    shortcut_is_sound(tree, checkpoint.parent, ancestor)
    shortcut_is_sound(tree, middle, ancestor)
  }
}

proof fn descendants_are_rooted(tree: Tree, id: CheckpointId, ancestor: CheckpointId) {
  require is_rooted(tree.root, tree.shortcuts, ancestor)
  decreases id.height
  claim if descends(tree, id, ancestor) { is_rooted(tree.root, tree.shortcuts, id) }

  if tree.checkpoints.get(id) is some(checkpoint) {
    descendants_are_rooted(tree, checkpoint.parent, ancestor)
  }
}

pub proof fn descent_is_transitive(
  tree: Tree,
  low: CheckpointId,
  middle: CheckpointId,
  high: CheckpointId,
) {
  require descends(tree, high, middle) and descends(tree, middle, low)
  decreases high.height
  claim descends(tree, high, low)

  if high != middle and tree.checkpoints.get(high) is some(checkpoint) {
    descent_is_transitive(tree, low, middle, checkpoint.parent)
  }
}

pub proof fn batches_only_grow(tree: Tree, floor: Size, low: CheckpointId, high: CheckpointId) {
  decreases high.height
  claim if descends(tree, high, low) {
    batches(tree, floor, low).is_prefix_of(batches(tree, floor, high))
  }

  if tree.checkpoints.get(high) is some(checkpoint) {
    batches_only_grow(tree, floor, low, checkpoint.parent)
  }
}

pub proof fn descendants_are_inherited(tree: Tree, low: CheckpointId, middle: CheckpointId) {
  require descends(tree, middle, low)
  claim every high: CheckpointId {
    if descends(tree, high, middle) { descends(tree, high, low) }
  } by {
    descent_is_transitive(tree, low, middle, high)
  }
}

pub proof fn descent_lasts(earlier: Tree, later: Tree, id: CheckpointId, ancestor: CheckpointId) {
  require has_ids(later, earlier) and agree(earlier, later) and descends(earlier, id, ancestor)
  decreases id.height
  claim descends(later, id, ancestor)

  if id != ancestor and earlier.checkpoints.get(id) is some(checkpoint) {
    descent_lasts(earlier, later, checkpoint.parent, ancestor)
  }
}

pub proof fn all_descent_lasts(earlier: Tree, later: Tree) {
  require extends(later, earlier)
  claim every id: CheckpointId, ancestor: CheckpointId {
    if descends(earlier, id, ancestor) { descends(later, id, ancestor) }
  } by {
    descent_lasts(earlier, later, id, ancestor)
  }
}

// No id has a different parent in each tree. That would take a collision in SHA-256.
pub spec fn agree(ours: Tree, theirs: Tree) -> Bool {
  every id, checkpoint in ours.checkpoints {
    if theirs.checkpoints.get(id) is some(other) { other.parent == checkpoint.parent }
  }
}

// A tree that has a checkpoint's whole history has each ancestor that another tree knows of.
pub proof fn descent_is_shared(ours: Tree, theirs: Tree, id: CheckpointId, ancestor: CheckpointId) {
  require agree(ours, theirs) and descends(ours, id, ancestor) and descends(theirs, id, theirs.root)
  require ancestor.height >= theirs.root.height
  decreases id.height
  claim descends(theirs, id, ancestor) and descends(theirs, ancestor, theirs.root)

  if id != ancestor and ours.checkpoints.get(id) is some(checkpoint) {
    descent_is_shared(ours, theirs, checkpoint.parent, ancestor)
  }
}
