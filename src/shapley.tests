import random

// Adds what each waiting member adds to the price, in every order in which they could join.
// Returns the number of those orders.
fn join_in_every_order(prices: [Price], joined: Int, edit totals: List<Int>) -> Int {
  max_depth 9

  if joined == 255 { return 1 }
  var orders = 0
  for member in 0..8 {
    larger = joined | (1 << member)
    if larger == joined { continue }
    later_orders = join_in_every_order(prices, larger, edit totals)
    totals[member] += later_orders * (prices[larger] - prices[joined])
    orders += later_orders
  }

  orders
}

test "members along one road split each stretch among those who need it" {
  prices: Prices = List.filled_by(256, group => {
    if (group & 4) != 0 {
      1200
    } else if (group & 2) != 0 {
      900
    } else if (group & 1) != 0 {
      300
    } else {
      0
    }
  })

  expect values(prices) == [100, 400, 700, 0, 0, 0, 0, 0].map(cents => cents * order_count)
}

test "the largest prices don't overflow" {
  largest = 100_000_000_000_000
  prices: Prices = List.filled_by(256, group => if (group & 1) != 0 { largest } else { 0 })
  expect values(prices) == [largest * order_count, 0, 0, 0, 0, 0, 0, 0]
}

test "the values match a walk through every order" (seed: u64) {
  var rng = random.new(seed), prices = List<Price>(), totals = List.filled(8, 0)
  for _ in 0..256 { prices.push(rng.below(100_000)) }
  expect join_in_every_order(prices, 0, edit totals) == order_count
  expect values(prices) == totals
}
