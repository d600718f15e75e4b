// Shapley values: what each member adds to the price, averaged over every order in which the
// members could join. There are always eight members, so that every average has the same divisor.
// Any that only make up the eight are fillers. A filler adds nothing to any price, and so doesn't
// change the others' values.
import ./groups { Group, Member }

part proofs/shapley

// The number of orders in which eight members can join.
pub const order_count = 40_320

// A price in cents. The limit leaves room to add one up over every order in 64 bits.
pub const max_price = 100_000_000_000_000
pub type Price = Int where 0 <= it <= max_price

// The price of each group.
pub type Prices = List<Price> where it.size == groups.count

// The number of orders in which a group of each size can form.
const order_counts = [1, 1, 2, 6, 24, 120, 720, 5040, order_count]

// What a member adds to the price on joining, summed over every order in which a group could form.
pub spec fn added(prices: Prices, group: Group, member: Int) -> Int {
  decreases (group, 1)

  range_list(0, groups.max_members).sum(last => added_ending_with(prices, group, member, last))
}

// The same, for just the orders in which `last` is the last to join.
spec fn added_ending_with(prices: Prices, group: Group, member: Int, last: Int) -> Int {
  decreases (group, 0)

  if not (0 <= last < groups.max_members and groups.has(group, last)) { return 0 }
  others = groups.minus(group, last)
  if last != member { return added(prices, others, member) }
  factorial(groups.size(others)) * (prices[group] - prices[others])
}

spec fn factorial(n: Int) -> Int {
  if n <= 0 { 1 } else { n * factorial(n - 1) }
}

// Joining a group never changes its price.
pub spec fn adds_nothing(prices: Prices, member: Member) -> Bool {
  every group: Group { prices[groups.minus(group, member)] == prices[group] }
}

// Joining a group never lowers its price.
pub spec fn saves_nothing(prices: Prices, member: Member) -> Bool {
  every group: Group { prices[groups.minus(group, member)] <= prices[group] }
}

// A group has the same price with either one of two members in it.
pub spec fn are_alike(prices: Prices, a: Member, b: Member) -> Bool {
  every group: Group {
    if groups.has(group, a) and groups.has(group, b) {
      prices[groups.minus(group, a)] == prices[groups.minus(group, b)]
    }
  }
}

// Returns each member's Shapley value times `order_count`, so that nothing is rounded.
pub fn values(prices: Prices) -> List<Int> {
  claim never panics
  claim result.size == groups.max_members
  claim every member in 0..groups.max_members {
    result[member] == added(prices, groups.everyone, member)
  }

  claim result.sum() == order_count * (prices[groups.everyone] - prices[groups.nobody]) by {
    adds_up(prices, groups.everyone)
  }

  claim every member in 0..groups.max_members {
    if adds_nothing(prices, member) { result[member] == 0 }
  } by {
    free_member_pays_nothing(prices, groups.everyone, member)
  }

  claim every member in 0..groups.max_members {
    if saves_nothing(prices, member) { result[member] >= 0 }
  } by {
    never_negative(prices, groups.everyone, member)
  }

  claim every a in 0..groups.max_members {
    every b in 0..groups.max_members {
      if are_alike(prices, a, b) { result[a] == result[b] }
    }
  } by {
    alike_pay_the_same(prices, groups.everyone, a, b)
  }

  List.filled_by(groups.max_members, member => value(prices, member))
}

// An order of a group is an order of a smaller group, followed by one last member. So each group's
// total follows from those of its subsets, and there's no need to visit every order.
fn value(prices: Prices, member: Member) -> Int {
  claim never panics
  claim result == added(prices, groups.everyone, member)

  var totals = List<Int>()
  for index in 0..groups.count {
    invariant totals.size == index
    invariant every done in 0..index { totals[done] == added(prices, Group(done), member) }

    group = Group(index)
    var total = 0
    for last in 0..groups.max_members {
      invariant total
        == range_list(0, last).sum(each => added_ending_with(prices, group, member, each))
      invariant total.abs() <= last * 5040 * max_price

      if not groups.has(group, last) { continue }
      proof last_term_is_bounded(prices, group, member, last)
      others = groups.minus(group, last)
      proof counts_are_factorials(groups.size(others))
      total += if last == member {
        order_counts[groups.size(others)] * (prices[group] - prices[others])
      } else {
        totals[others]
      }
    }

    totals.push(total)
  }

  totals[groups.everyone]
}
