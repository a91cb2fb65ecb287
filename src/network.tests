fn Network.recipients(edit self) -> List<OfficeId> {
  @deliver().map(delivery => delivery.to).sorted()
}

test "a message stays on its side, and is passed on by whoever has it when the sides change" {
  var network = Network<Text>.new([0, 1, 2, 3], seed: 1)
  network.partition([[0, 1], [2, 3]])
  network.send(0, "news")
  network.retry()
  expect network.recipients() == [0, 1]

  network.partition([[0], [1, 2], [3]])
  network.retry()
  expect network.recipients() == [2]

  network.partition([[0, 1, 2, 3]])
  network.retry()
  expect network.recipients() == [3]
}

test "when everything is lost, only the sender hears a message" {
  var network = Network<Text>.new([0, 1, 2], seed: 1)
  network.set_loss(100)
  network.send(1, "news")
  network.retry()
  expect network.recipients() == [1]
}

test "dropped messages never arrive, and the partition carries on" {
  var network = Network<Text>.new([0, 1, 2], seed: 1)
  network.partition([[0, 1], [2]])
  network.send(0, "held back")
  network.set_loss(100)
  network.send(0, "lost")
  network.set_loss(0)
  network.drop_all()
  network.send(2, "news")
  expect network.recipients() == [2]

  network.partition([[0, 1, 2]])
  network.retry()
  expect network.recipients() == [0, 1]
}

test "copies are lost about as often as was asked" {
  loss: Percent = each(10, 50, 90)
  var network = Network<Text>.new(List.filled_by(10_001, office => office), seed: 1)
  network.set_loss(loss)
  network.send(0, "news")
  lost = 10_001 - network.recipients().size
  expect (lost - 100 * loss).abs() <= 200  // That's at least four standard deviations.
}

fn order_of_arrival(seed: Int) -> List<OfficeId> {
  var network = Network<Text>.new(List.filled_by(20, office => office), seed)
  network.send(0, "news")
  network.deliver().map(delivery => delivery.to)
}

test "the seed decides the order in which copies arrive" {
  expect order_of_arrival(1) == order_of_arrival(1) and order_of_arrival(1) != order_of_arrival(2)
}

type Member = Int where 0 <= it <= 3
type Event = send(Member) | split(Member) | loss(Percent) | retry

test "once the network is whole, every office has had each message once" (
  events: List<Event>,
  seed: Int,
) {
  everyone: Side = [0, 1, 2, 3]
  var network = Network<Int>.new(everyone, seed), sent = 0
  for event in events {
    match event {
      :send(from) => {
        network.send(from, sent)
        sent += 1
      }
      :split(at) => network.partition([everyone[..at], everyone[at..]])
      :loss(loss) => network.set_loss(loss)
      :retry => network.retry()
    }
  }

  network.set_loss(0)
  network.partition([everyone])
  network.retry()
  copies = network.deliver().map(delivery => (delivery.to, delivery.message))
  expect copies.size == 4 * sent and Set.of(copies).size == copies.size
}
