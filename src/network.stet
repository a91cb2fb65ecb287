// A simulated gossip network. A message spreads to every office on a side where some office has it.
// A copy that's lost is tried again later, and one that a partition stops waits for that to change.
import random
import ./offices { OfficeId }

pub type Percent = Int where 0 <= it <= 100
pub type Side = List<OfficeId>

pub data Delivery<T> { to: OfficeId, message: T }

// A message that hasn't reached every office yet.
data Rumor<T> { message: T, reached: Set<OfficeId> }

pub type Network<T: Equal> {
  rng: random.Rng,
  sides: List<Side>,
  loss: Percent = 0,
  arriving: List<Delivery<T>> = [],
  lost: List<Rumor<T>> = [],
  blocked: List<Rumor<T>> = [],
  pub readonly sent: ProofOnly<List<T>> = proof_only([]),
}
  // It only carries messages that were sent, and never makes one up or alters one.
  claim every delivery in @arriving { @sent.has(delivery.message) }
  claim every rumor in @lost { @sent.has(rumor.message) }
  claim every rumor in @blocked { @sent.has(rumor.message) }
  claim every method except [send] { identical(@sent, old @sent) }

pub fn Network.new<T: Equal>(take members: Side, seed: Int) -> Network<T> {
  claim result.sent.is_empty()

  Network { rng: random.new(seed), sides: [members] }
}

// Sets the chance that each copy is lost, each time that it's tried.
pub fn Network.set_loss(edit self, loss: Percent) { @loss = loss }

// Each member has to be on exactly one side. A single side heals the network.
pub fn Network.partition(edit self, take sides: List<Side>) {
  require sides.flat_map(side => side).sorted() == @sides.flat_map(side => side).sorted()

  @sides = sides
  @lost.append(replace(edit @blocked, []))
}

// The sender gets its own message too, and that copy is never lost.
pub fn Network.send<T: Copy + Equal>(edit self, from: OfficeId, take message: T) {
  claim @sent == old @sent + [old message]

  @sent = proof_only(@sent + [message])
  @arriving.push(Delivery { to: from, message })
  @spread(Rumor { message, reached: Set.of([from]) })
}

// Tries again to send what was lost, or was stopped by an earlier partition.
pub fn Network.retry<T: Copy + Equal>(edit self) {
  if @loss == 100 { return }  // Nothing could get through, and the backlog grows every round.
  for rumor in take replace(edit @lost, []) { @spread(rumor) }
}

// Removes and returns the copies that are on their way, in a random order.
pub fn Network.deliver(edit self) -> List<Delivery<T>> {
  claim every delivery in result { @sent.has(delivery.message) }

  var deliveries = replace(edit @arriving, [])
  @rng.shuffle(edit deliveries)
  deliveries
}

// Drops every message that's on its way. The partition and the loss carry on.
pub fn Network.drop_all(edit self) {
  @arriving.clear()
  @lost.clear()
  @blocked.clear()
}

fn Network.spread<T: Copy + Equal>(edit self, take rumor: Rumor<T>) {
  proved require @sent.has(rumor.message)

  var was_lost = false, was_blocked = false
  for side in @sides {
    if not side.any(office => rumor.reached.has(office)) {
      was_blocked = true
      continue
    }

    for office in side {
      if rumor.reached.has(office) { continue }
      if @rng.below(100) < @loss {
        was_lost = true
      } else {
        rumor.reached.add(office)
        @arriving.push(Delivery { to: office, message: rumor.message })
      }
    }
  }

  if was_lost { @lost.push(rumor) } else if was_blocked { @blocked.push(rumor) }
}
