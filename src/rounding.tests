const third = order_count / 3
const quarter = order_count / 4

fn first_time(exact: [Int]) -> List<Int> { to_cents(exact, List.filled(exact.size, Size(0))) }

expect first_time([]) == []
expect first_time([0, 5 * order_count]) == [0, 5]

test "a spare cent goes to the value that lost the most" {
  expect first_time([5 * quarter, 7 * quarter]) == [1, 2]
}

test "a tie goes to the earliest, but never to a value that's whole" {
  expect first_time([0, 100 * third, 100 * third, 100 * third]) == [0, 34, 33, 33]
  expect first_time([0, 101 * third, 101 * third, 101 * third]) == [0, 34, 34, 33]
}

test "a tie goes to whoever has paid the fewest spare cents, and then to the earliest" {
  thirds = [0, 100 * third, 100 * third, 100 * third]
  expect to_cents(thirds, [0, 2, 2, 1]) == [0, 33, 33, 34]
  expect to_cents(thirds, [0, 2, 1, 1]) == [0, 33, 34, 33]
}

test "spare cents that were paid before only decide a tie" {
  expect to_cents([5 * quarter, 7 * quarter], [0, 9]) == [1, 2]
}

test "a negative value rounds to a cent beside it" {
  expect first_time([-5 * quarter, 5 * quarter]) == [-1, 1]
}

test "the total is kept, and nothing moves by a whole cent" (drawn: List<i32>) {
  var exact = drawn.map(value => Int(value))
  exact.push((-exact.sum()).floor_mod(order_count))
  cents = first_time(exact)
  expect cents.sum() * order_count == exact.sum()
  for i, value in exact { expect (value - cents[i] * order_count).abs() < order_count }
}
