// The spec's sentences on finality, worked out from scratch from the checkpoints and the votes, and
// then the rules on titles.
import ./chain { CheckpointId }
import ./helpers { World }
import ./titles { Transfer }
import ./votes { Link }

fn parent_of(world: World, id: CheckpointId) -> CheckpointId? {
  world.checkpoints.first_where(checkpoint => checkpoint.id == id)?.parent
}

fn is_above(world: World, id: CheckpointId, ancestor: CheckpointId) -> Bool {
  parent = parent_of(world, id) else return false
  parent == ancestor or is_above(world, parent, ancestor)
}

pub fn justifies(world: World, link: Link) -> Bool {
  voters = Set.of(world.cast.filter(vote => vote.link == link).map(vote => vote.office))
  support = voters.keys().sum(office => world.weights[office])
  support >= (world.weights.sum() * world.quorum.numerator).ceil_div(world.quorum.denominator)
    and is_above(world, link.target, link.source)
    and is_justified(world, link.source)
}

pub fn is_justified(world: World, id: CheckpointId) -> Bool {
  id == world.root or world.cast.any(vote => vote.link.target == id and justifies(world, vote.link))
}

pub fn is_final(world: World, id: CheckpointId) -> Bool {
  world.cast.any(vote => {
    vote.link.source == id
      and parent_of(world, vote.link.target) == id
      and justifies(world, vote.link)
  })
}

fn final_ids(world: World) -> List<CheckpointId> {
  world.checkpoints.map(checkpoint => checkpoint.id).filter(id => is_final(world, id))
}

// Each pair of final checkpoints on different branches, with the lower one first.
pub fn conflicts(world: World) -> List<(CheckpointId, CheckpointId)> {
  finals = final_ids(world)
  finals.flat_map(high => {
    finals
      .filter(low => low != high and low.height <= high.height and not is_above(world, high, low))
      .map(low => (low, high))
  })
}

// The transfers on the way to `id`, oldest first.
pub fn history(world: World, id: CheckpointId) -> List<Transfer> {
  if id == world.root { return [] }
  checkpoint = world.checkpoints.first_where(each => each.id == id) else panic("a gap")
  history(world, checkpoint.parent) + checkpoint.batch
}

pub type Objection = undisputed | early | outsider

// A parcel with one holder is owned, and one with several is disputed.
pub data Book {
  holders: Map<Text, List<Text>>,
  done: List<Transfer> = [],
  decided: Set<Int> = Set(),
  opened: Map<Text, Int> = Map(),             // The line that opened each parcel's latest dispute.
  objections: Set<(Int, Objection)> = Set(),  // All that held against each award, in any history.
}

fn Book.objections_to(self, award: Transfer) -> List<Objection> {
  holders = @holders[award.parcel]
  Objection.all.filter(objection => match objection {
    :undisputed => holders.size == 1
    :early => @opened.get(award.parcel) is some(line) and award.number < line
    :outsider => holders.size == 1 or not holders.has(award.buyer)
  })
}

pub fn Book.after(self, transfers: [Transfer]) -> Book {
  var book = self
  for transfer in transfers {
    if book.decided.has(transfer.number) { panic("a transfer came up to be decided again") }
    book.decided.add(transfer.number)
    objections = if transfer.seller == "" { book.objections_to(transfer) } else { [] }
    for objection in objections { book.objections.add((transfer.number, objection)) }
    is_good_award = transfer.seller == "" and objections.is_empty()
    if is_good_award or book.holders[transfer.parcel] == [transfer.seller] {
      book.holders[transfer.parcel] = [transfer.buyer]
      book.done.push(transfer)
    }
  }

  book
}

pub fn Book.after_each_final_history(self, world: World) -> List<Book> {
  final_ids(world).map(id => @after(history(world, id)))
}

pub fn Book.settled(self, endings: [Book], line: Int) -> Book {
  var book = self
  for parcel, _ in @holders {
    lists = endings.map(ending => ending.done[@done.size..].filter(each => each.parcel == parcel))
    starts = lists.flat_map(list => List.filled_by(list.size, size => list[..size].list()))
    buyers = lists
      .filter(list => not starts.has(list))
      .filter_map(list => list.last().map(each => "{each.buyer}"))
    if not buyers.is_empty() { book.holders[parcel] = Set.of(buyers).keys().sorted() }
    if Set.of(buyers).size > 1 { book.opened[parcel] = line }
  }

  for ending in endings {
    book.decided.add_all(ending.decided)
    book.objections.add_all(ending.objections)
    for transfer in ending.done { book.done.push_unique(transfer) }
  }

  book
}
