// Shapley values: what each member adds to the price, averaged over every order in which the
// members could join. There are always eight members, so that every average has the same divisor.
// A spare member adds nothing to any price, and so doesn't change the others' values.
import ./groups { Group, Member }

// The number of orders in which eight members can join.
pub const order_count = 40_320

// A price in cents. The limit leaves room to add one up over every order in 64 bits.
pub type Price = Int where 0 <= it <= 100_000_000_000_000

// The price of each group.
pub type Prices = List<Price> where it.size == groups.count

// The number of ways to order the other members of a group, for each size of group.
const orders_of_others = [0, 1, 1, 2, 6, 24, 120, 720, 5040]

// Returns each member's Shapley value times `order_count`, so that nothing is rounded.
pub fn values(prices: Prices) -> List<Int> {
  List.filled_by(groups.max_members, member => value(prices, member))
}

// An order of a group is an order of a smaller group, followed by one last member. So each group's
// total follows from those of its subsets, and there's no need to visit every order.
fn value(prices: Prices, member: Member) -> Int {
  var totals = List<Int>()
  for index in 0..groups.count {
    group = Group(index)
    var total = 0
    for last in 0..groups.max_members {
      if not groups.has(group, last) { continue }
      others = groups.minus(group, last)
      total += if last == member {
        orders_of_others[groups.size(group)] * (prices[group] - prices[others])
      } else {
        totals[others]
      }
    }

    totals.push(total)
  }

  totals[groups.everyone]
}
