import ./helpers { sale }

test "a batch is in order, and leaves out what's final or on its branch already" {
  sales = List.filled_by(5, number => sale(number, "ada", "bo"))
  var pool = Pool()
  pool.settle([sales[3]])
  for transfer in sales.reversed() + sales { pool.add(transfer) }
  pool.settle([sales[0]])
  expect pool.next_batch([sales[2]]) == [sales[1], sales[4]]
  expect pool.next_batch([]) == [sales[1], sales[2], sales[4]]
}

test "a batch is in the order of its lines, whatever order they were heard in" (numbers: List<u8>) {
  var pool = Pool()
  for number in numbers { pool.add(sale(number, "ada", "bo")) }
  expect pool.next_batch([]).map(transfer => transfer.number)
    == Set.of(numbers.map(number => Int(number))).keys().sorted()
}
