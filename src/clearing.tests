import random

fn listed(balances: [Int]) -> List<(Int, Int, Int)> {
  fewest_transfers(balances).map(each => (Int(each.from), Int(each.to), each.cents))
}

expect listed([]) == []
expect listed([0, 0, 0]) == []

test "members who cancel out clear their balances among themselves" {
  expect listed([6, 5, -5, -3, -3]) == [(2, 1, 5), (3, 0, 3), (4, 0, 3)]

  // No two of these cancel out, but two groups of three do.
  expect listed([10, -4, 7, -9, -3, -1]) == [(1, 2, 4), (3, 0, 9), (4, 2, 3), (5, 0, 1)]
}

// The fewest transfers, by a search that knows nothing of groups. It passes the first member's
// whole balance to each of the others in turn, and even lets a member both pay and receive.
fn fewest_by_search(balances: [Int]) -> Int {
  max_depth 9

  first = balances.first() else return 0
  if first == 0 { return fewest_by_search(balances[1..]) }
  var fewest = balances.size
  for other in 1..balances.size {
    var rest = copy balances[1..]
    rest[other - 1] += first
    fewest = min(fewest, 1 + fewest_by_search(rest))
  }

  fewest
}

// The amounts are small, so that many groups add up to zero.
test "the transfers clear every balance, in order, and no shorter list would" (seed: u64) {
  var rng = random.new(seed)
  largest = 1 + rng.below(20)
  var balances = List.filled_by(7 - rng.below(4), _ => rng.below(2 * largest + 1) - largest)
  balances.push(-balances.sum())
  rng.shuffle(edit balances)

  transfers = listed(balances)
  expect transfers.size == fewest_by_search(balances) and transfers.is_sorted()
  var left = copy balances
  for (from, to, cents) in transfers {
    expect cents > 0 and balances[from] < 0 and balances[to] > 0
    left[from] += cents
    left[to] -= cents
  }

  expect left.all(balance => balance == 0)
}
