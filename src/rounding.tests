const third = order_count / 3
const quarter = order_count / 4

expect to_cents([]) == []
expect to_cents([0, 5 * order_count]) == [0, 5]

test "a spare cent goes to the value that lost the most" {
  expect to_cents([5 * quarter, 7 * quarter]) == [1, 2]
}

test "a tie goes to the earliest, but never to a value that's whole" {
  expect to_cents([0, 100 * third, 100 * third, 100 * third]) == [0, 34, 33, 33]
  expect to_cents([0, 101 * third, 101 * third, 101 * third]) == [0, 34, 34, 33]
}

test "a negative value rounds to a cent beside it" {
  expect to_cents([-5 * quarter, 5 * quarter]) == [-1, 1]
}

test "the total is kept, and nothing moves by a whole cent" (drawn: List<i32>) {
  var exact = drawn.map(value => Int(value))
  exact.push((-exact.sum()).floor_mod(order_count))
  cents = to_cents(exact)
  expect cents.sum() * order_count == exact.sum()
  for i, value in exact { expect (value - cents[i] * order_count).abs() < order_count }
}
