// The rules that an honest office follows. A node knows nothing of the network: it's given
// messages, and returns the ones that it wants sent. It has to be given its own messages too.
//
// Time is in rounds, and round N makes the checkpoint at height N.
import ./chain { Checkpoint, CheckpointId, batches, descends }
import ./offices { OfficeId, Roster }
import ./pool { Decided, Lodging, Pool }
import ./record { Record, is_counted, is_direct, is_final, is_justified }
import ./titles { Titles }
import ./voter { Voter }
import ./votes { Link, SigningKey, Vote, clash }

pub type Message = transfer(Lodging) | checkpoint(Checkpoint) | vote(Vote)

pub spec fn is_vote(message: Message, office: OfficeId, link: Link) -> Bool {
  message is :vote(vote) and vote.office == office and vote.link == link
}

pub type Node {
  pub readonly office: OfficeId,
  pub readonly record: Record,
  pub readonly head: CheckpointId,    // The latest final checkpoint of its history.
  pub readonly anchor: CheckpointId,  // The justified checkpoint that it builds on.
  voter: Voter,
  pool: Pool,
}
  claim is_final(@record.standing, @head)
  claim descends(@record.tree, @head, @record.tree.root) and descends(@record.tree, @anchor, @head)
  // It never lags: nothing that's final in its record is built on its head.
  claim is_head_current(@record, @head, [])
  // It builds on the highest justified checkpoint that extends its history.
  claim is_justified(@record.standing, @anchor) and is_anchor_highest(@record, @head, @anchor, [])
  // It only signs in its own name, which never changes.
  claim @voter.office() == @office
  claim every method except [start_afresh] {
    @office == old @office and @record.tally.roster == old @record.tally.roster
  }
  // An office never takes back a final batch: its history only grows at the end.
  claim every method except [start_afresh] {
    descends(@record.tree, @head, old @head) and chain.extends(@record.tree, old @record.tree)
  }

// The links that this office has voted for. No two of them are an offense.
pub spec fn Node.signed(self) -> [Link] {
  claim every a in result {
    every b in result { not clash(a, b) }
  }

  @voter.signed
}

// No final checkpoint is built on `head`, apart from those of the links that are still to follow.
spec fn is_head_current(record: Record, head: CheckpointId, pending: [Link]) -> Bool {
  every id, _ in record.standing.finalized {
    id == head
      or not descends(record.tree, id, head)
      or any link in pending { link.source == id and is_direct(link) }
  }
}

// No justified checkpoint that's built on `head` is above `anchor`, with the same exception.
spec fn is_anchor_highest(
  record: Record,
  head: CheckpointId,
  anchor: CheckpointId,
  pending: [Link],
) -> Bool {
  every id, _ in record.standing.justified {
    id.height <= anchor.height
      or not descends(record.tree, id, head)
      or any link in pending { link.target == id }
  }
}

pub fn Node.new(take roster: Roster, take key: SigningKey) -> Node {
  require roster.total > 0
  claim result.office == old key.office and result.record.tally.roster == old roster
  claim result.record.tally.votes.is_empty()

  root = chain.root_at(roster.rounds_before)
  Node {
    office: key.office,
    record: Record(roster),
    head: root,
    anchor: root,
    voter: Voter(key),
    pool: Pool(root, Frozen.of(Map())),
  }
}

// Gives up its history after an expulsion. Its voter still remembers what it has signed.
pub fn Node.start_afresh(
  edit self,
  take roster: Roster,
  take decided: Decided,
  undecided: [Lodging],
) {
  require roster.total > 0
  claim @office == old @office and @signed() == (old self).signed()
  claim @record.tally.roster == old roster and @record.tally.votes.is_empty()
  claim @head == chain.root_at(old roster.rounds_before)

  root = chain.root_at(roster.rounds_before)
  @record = Record(roster)
  @head = root
  @anchor = root
  @pool = Pool(root, decided)
  for lodging in undecided { @pool.add(lodging) }
}

// Messages may come in any order, and more than once.
pub fn Node.receive(edit self, message: Message) {
  claim @signed() == (old self).signed()

  // Its record keeps each checkpoint and each member's vote, and gains no other vote.
  claim if message is :checkpoint(checkpoint) { @record.tree.checkpoints.has(checkpoint.id) }
  claim if message is :vote(vote) and vote.office < @record.tally.roster.offices.size {
    @record.tally.votes.has((vote.office, vote.link))
  }

  claim every key, _ in (old @record).tally.votes { @record.tally.votes.has(key) }
  claim every key, _ in @record.tally.votes {
    (old @record).tally.votes.has(key) or is_vote(message, key.0, key.1)
  }

  links = match message {
    :transfer(lodging) => return @pool.add(lodging)
    :checkpoint(checkpoint) => @record.add_checkpoint(checkpoint)
    :vote(vote) => @record.add_vote(vote)
  }

  proof chain.descent_lasts(old @record.tree, @record.tree, @head, @record.tree.root)
  proof chain.descent_lasts(old @record.tree, @record.tree, @anchor, @head)
  proof record.ancestry_is_fixed(old @record, @record.tree, @head)
  for at, link in links {
    invariant is_final(@record.standing, @head) and descends(@record.tree, @anchor, @head)
    invariant descends(@record.tree, @head, old @head)
    invariant is_head_current(@record, @head, links[at..])
    invariant is_justified(@record.standing, @anchor)
    invariant is_anchor_highest(@record, @head, @anchor, links[at..])

    spec before = @head
    follow(@record, link, edit @head, edit @anchor)
    proof chain.descent_is_transitive(@record.tree, old @head, before, @head)
    proof chain.descendants_are_inherited(@record.tree, before, @head)
  }

  proof chain.descent_is_transitive(@record.tree, @record.tree.root, old @head, @head)
}

// Moves up to a link that has just justified its target, unless it's outside this office's history.
// It isn't a method, since a Node's claims only hold again once every new link has been followed.
fn follow(record: Record, link: Link, edit head: CheckpointId, edit anchor: CheckpointId) {
  proved require is_counted(record.standing, link)
  proved require is_justified(record.standing, anchor) and descends(record.tree, anchor, head)
  spec extends_history = is_direct(link) and descends(record.tree, link.source, old head)
  claim head == if extends_history { link.source } else { old head }
  claim is_justified(record.standing, anchor) and descends(record.tree, anchor, head)
  claim every id, _ in record.standing.justified {
    if descends(record.tree, id, head) and (id == link.target or id.height <= (old anchor).height) {
      id.height <= anchor.height
    }
  }

  tree = record.tree
  if link.target.height == link.source.height + 1 and tree.descends_from(link.source, head) {
    head = link.source
    if not tree.descends_from(anchor, head) { anchor = highest_justified(record, head) }
  }

  if link.target.height > anchor.height and tree.descends_from(link.target, head) {
    anchor = link.target
  }
}

// Searches the whole record, which is only needed when an office has to give up its anchor. Any
// checkpoint may have been passed over for that one. In a tie, the first to be justified wins.
fn highest_justified(record: Record, head: CheckpointId) -> CheckpointId {
  proved require is_justified(record.standing, head)
  claim is_justified(record.standing, result) and descends(record.tree, result, head)
  claim is_anchor_highest(record, head, result, [])

  var highest = head
  for id, _ in record.standing.justified {
    if id.height > highest.height and record.tree.descends_from(id, head) { highest = id }
  }

  highest
}

// Returns the checkpoints that bring its branch up to this round's height, or none if another
// office has done that already. It takes more than one if the branch has missed some rounds.
pub fn Node.propose(edit self, round: Size) -> List<Checkpoint> {
  claim identical(@record, old @record) and @signed() == (old self).signed()

  var tip = @tip(round), proposed = List<Checkpoint>()
  if tip.height >= round { return [] }

  var batch = @pool.next_batch(@record.tree, tip)
  while tip.height < round {
    checkpoint = Checkpoint(tip, @office, replace(edit batch, []))
    tip = checkpoint.id
    proposed.push(checkpoint)
  }

  proposed
}

// Votes for the link from its anchor to this round's checkpoint, if it has one and may sign that.
pub fn Node.vote(edit self, round: Size) -> Vote? {
  claim identical(@record, old @record)

  // Each vote that it gives out is in its own name, and is among those that it has signed.
  claim if result is some(vote) {
    vote.office == @office and @signed() == (old self).signed() + [vote.link]
  } else {
    @signed() == (old self).signed()
  }

  claim if result is some(vote) {
    vote.link.source == @anchor
      and vote.link.target.height == round
      and descends(@record.tree, vote.link.target, @anchor)
  }

  target = try @record.tree.descendant_at(@anchor, round)
  if target.height <= @anchor.height { return none }
  @voter.vote(Link { source: @anchor, target })
}

// The end of the longest branch from the anchor, leaving out checkpoints from future rounds.
fn Node.tip(self, round: Size) -> CheckpointId {
  claim descends(@record.tree, result, @head) and descends(@record.tree, result, @anchor)
  claim result == @anchor or result.height <= round
  claim every id, _ in @record.tree.checkpoints {
    if id.height <= round and descends(@record.tree, id, @anchor) {
      id.height < result.height or (id.height == result.height and result.digest <= id.digest)
    }
  }

  for height in reverse @anchor.height..=round {
    id = @record.tree.descendant_at(@anchor, height) else continue
    proof chain.descent_is_transitive(@record.tree, @head, @anchor, id)
    return id
  }

  @anchor
}

// Returns the titles after the batches of its final history, given those that it started from.
pub fn Node.titles(self, opening: Titles) -> Titles {
  claim last titles.replay(start, sales) returned replayed
    and start == opening
    and sales == batches(@record.tree, @record.tree.root.height, @head)
    and result == replayed

  claim titles.follows_from(result, opening, batches(@record.tree, @record.tree.root.height, @head))

  // Whoever holds a parcel had it from the start, or got it in a final checkpoint's history.
  claim every parcel, title in result.owners {
    opening.owners.get(parcel) == title
      or any sale in batches(@record.tree, @record.tree.root.height, @head) {
        sale.parcel == parcel and title == :owned(sale.buyer)
      }
  }

  titles.replay(opening, @record.tree.transfers_between(@record.tree.root, @head))
}
