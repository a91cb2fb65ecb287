import random
import ./builders { sale, tree_of }
import ./chain { Checkpoint, genesis }

fn empty_pool() -> Pool { Pool(genesis, Frozen.of(Map())) }

test "a batch is in order, and leaves out what's final or on its branch already" {
  sales = List.filled_by(5, number => sale(number, "ada", "bo"))
  first = Checkpoint(genesis, 0, [sales[3]])
  second = Checkpoint(first.id, 0, [sales[0]])
  third = Checkpoint(second.id, 0, [sales[2]])
  tree = tree_of([first, second, third])
  var pool = empty_pool()
  expect pool.next_batch(tree, first.id).is_empty()
  for transfer in sales.reversed() + sales { pool.add(Lodging { transfer }) }
  expect pool.next_batch(tree, third.id) == [sales[1], sales[4]]
  expect pool.next_batch(tree, second.id) == [sales[1], sales[2], sales[4]]
}

test "a batch is in the order of its lines, whatever order they were heard in" (numbers: List<u8>) {
  var pool = empty_pool()
  for number in numbers { pool.add(Lodging { transfer: sale(number, "ada", "bo") }) }
  expect pool.next_batch(Tree(genesis), genesis).map(transfer => transfer.number)
    == Set.of(numbers.map(number => Int(number))).keys().sorted()
}

test "a transfer doesn't wait for one that was decided before an expulsion" {
  var pool = Pool(genesis, Frozen.of(Map.of_pairs([(1, Outcome.applied)])))
  pool.add(Lodging { transfer: sale(3, "ada", "bo"), previous: 1 })
  pool.add(Lodging { transfer: sale(4, "ada", "cy"), previous: 2 })
  expect pool.next_batch(Tree(genesis), genesis) == [sale(3, "ada", "bo")]
}

test "on any branch, a batch has just what its history lacks, and needn't wait" (seed: Int) {
  queues = each(8, 3, 1)  // The sales are dealt out to this many offices. With 8, none has to wait.
  var rng = random.new(seed), tree = Tree(genesis), pool = empty_pool(), heard = List<Transfer>()
  var ids: List<CheckpointId> = [genesis]
  sales = List.filled_by(8, number => sale(number, "ada", "bo"))
  for _ in 0..20 {
    checkpoint = Checkpoint(ids[rng.below(ids.size)], 0, sales.filter(_ => rng.chance(0.2)))
    ids.push(checkpoint.id)
    tree.add(checkpoint)

    news = sales[rng.below(sales.size)]
    heard.push(news)
    pool.add(Lodging { transfer: news, previous: sales.get(news.number - queues)?.number })

    tip = ids[rng.below(ids.size)]
    history = tree.transfers_between(genesis, tip)
    var batch = List<Transfer>()
    for at, transfer in sales {
      may_go = at < queues or (history + batch).has(sales[at - queues])
      if may_go and heard.has(transfer) and not history.has(transfer) { batch.push(transfer) }
    }

    expect pool.next_batch(tree, tip) == batch
  }
}
