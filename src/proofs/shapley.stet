part of shapley

proof fn counts_are_factorials(size: Int) {
  require 0 <= size <= groups.max_members
  claim order_counts[size] == factorial(size)
}

// Each lemma below is an induction on the group, which takes away the last member to join.

proof fn outsider_adds_nothing(prices: Prices, group: Group, member: Member) {
  require not groups.has(group, member)
  decreases group
  claim added(prices, group, member) == 0

  prove every last in 0..groups.max_members {
    added_ending_with(prices, group, member, last) == 0
  } by {
    if groups.has(group, last) {
      outsider_adds_nothing(prices, groups.minus(group, last), member)
    }
  }
}

pub proof fn free_member_pays_nothing(prices: Prices, group: Group, member: Member) {
  decreases group
  claim if adds_nothing(prices, member) { added(prices, group, member) == 0 }

  if adds_nothing(prices, member) {
    prove every last in 0..groups.max_members {
      added_ending_with(prices, group, member, last) == 0
    } by {
      if groups.has(group, last) {
        free_member_pays_nothing(prices, groups.minus(group, last), member)
      }
    }
  }
}

proof fn never_negative(prices: Prices, group: Group, member: Member) {
  decreases group
  claim if saves_nothing(prices, member) { added(prices, group, member) >= 0 }

  if saves_nothing(prices, member) {
    prove every last in 0..groups.max_members {
      added_ending_with(prices, group, member, last) >= 0
    } by {
      if groups.has(group, last) {
        counts_are_factorials(groups.size(groups.minus(group, last)))
        never_negative(prices, groups.minus(group, last), member)
      }
    }
  }
}

spec fn added_by_all(prices: Prices, group: Group) -> Int {
  range_list(0, groups.max_members).sum(member => added(prices, group, member))
}

spec fn added_by_all_ending_with(prices: Prices, group: Group, last: Int) -> Int {
  range_list(0, groups.max_members).sum(member => added_ending_with(prices, group, member, last))
}

// In each order, what the members add comes to the whole price.
proof fn adds_up(prices: Prices, group: Group) {
  decreases group
  claim added_by_all(prices, group)
    == factorial(groups.size(group)) * (prices[group] - prices[groups.nobody])

  members = range_list(0, groups.max_members)
  for_each_last = factorial(groups.size(group) - 1) * (prices[group] - prices[groups.nobody])
  prove every last in 0..groups.max_members {
    added_by_all_ending_with(prices, group, last)
      == if groups.has(group, last) { for_each_last } else { 0 }
  } by {
    if groups.has(group, last) {
      others = groups.minus(group, last)
      adds_up(prices, others)
      outsider_adds_nothing(prices, others, last)
      sum_differs_at(
        members,
        last,
        member => added_ending_with(prices, group, member, last),
        member => added(prices, others, member),
      )
    }
  }

  sum_by_rows_or_columns(
    members,
    members,
    (member, last) => added_ending_with(prices, group, member, last),
    member => added(prices, group, member),
    last => added_by_all_ending_with(prices, group, last),
  )
  sum_scaled(
    members,
    for_each_last,
    last => if groups.has(group, last) { 1 } else { 0 },
    last => added_by_all_ending_with(prices, group, last),
  )
  groups.size_counts_members(group)
}

proof fn sum_with_two_swapped(a: Member, b: Member, f: fn(Int) -> Int, g: fn(Int) -> Int) {
  require f(a) == g(b), f(b) == g(a)
  require every i in 0..groups.max_members { i == a or i == b or f(i) == g(i) }
  claim range_list(0, groups.max_members).sum(f) == range_list(0, groups.max_members).sum(g) by {
    unfold range_list(0, 8) 9
  }
}

// One of two alike members adds just what the other would in their place.
proof fn alike_stand_in(prices: Prices, group: Group, a: Member, b: Member) {
  require are_alike(prices, a, b), a != b, groups.has(group, a), groups.has(group, b)
  decreases group
  claim added(prices, groups.minus(group, b), a) == added(prices, groups.minus(group, a), b)

  (with_a, with_b) = (groups.minus(group, b), groups.minus(group, a))
  prove every last in 0..groups.max_members {
    last == a
      or last == b
      or added_ending_with(prices, with_a, a, last) == added_ending_with(prices, with_b, b, last)
  } by {
    if last != a and last != b and groups.has(group, last) {
      alike_stand_in(prices, groups.minus(group, last), a, b)
      groups.members_leave_in_any_order(group, a, last)
    }
  }

  // When either one joins last, they join the same group, and so add the same amount.
  groups.members_leave_in_any_order(group, a, b)
  sum_with_two_swapped(
    a,
    b,
    last => added_ending_with(prices, with_a, a, last),
    last => added_ending_with(prices, with_b, b, last),
  )
}

proof fn alike_pay_the_same(prices: Prices, group: Group, a: Member, b: Member) {
  require groups.has(group, a), groups.has(group, b)
  decreases group
  claim if are_alike(prices, a, b) { added(prices, group, a) == added(prices, group, b) }

  if a != b and are_alike(prices, a, b) {
    prove every last in 0..groups.max_members {
      last == a
        or last == b
        or added_ending_with(prices, group, a, last) == added_ending_with(prices, group, b, last)
    } by {
      if last != a and last != b and groups.has(group, last) {
        alike_pay_the_same(prices, groups.minus(group, last), a, b)
      }
    }

    alike_stand_in(prices, group, a, b)
    sum_with_two_swapped(
      a,
      b,
      last => added_ending_with(prices, group, a, last),
      last => added_ending_with(prices, group, b, last),
    )
  }
}

// In each order, a member adds or saves no more than the highest price.
pub proof fn is_bounded(prices: Prices, group: Group, member: Member) {
  decreases (group, 1)
  claim added(prices, group, member).abs() <= factorial(groups.size(group)) * max_price
  claim added(prices, group, member).abs() <= order_count * max_price

  counts_are_factorials(groups.size(group))
  members = range_list(0, groups.max_members)
  most = factorial(groups.size(group) - 1) * max_price
  prove every last in 0..groups.max_members {
    added_ending_with(prices, group, member, last).abs()
      <= if groups.has(group, last) { most } else { 0 }
  } by {
    last_term_is_bounded(prices, group, member, last)
  }

  sum_scaled(
    members,
    most,
    last => if groups.has(group, last) { 1 } else { 0 },
    last => if groups.has(group, last) { most } else { 0 },
  )
  sum_scaled(
    members,
    -most,
    last => if groups.has(group, last) { 1 } else { 0 },
    last => if groups.has(group, last) { -most } else { 0 },
  )
  sum_le(
    members,
    last => added_ending_with(prices, group, member, last),
    last => if groups.has(group, last) { most } else { 0 },
  )
  sum_le(
    members,
    last => if groups.has(group, last) { -most } else { 0 },
    last => added_ending_with(prices, group, member, last),
  )
  groups.size_counts_members(group)
}

proof fn last_term_is_bounded(prices: Prices, group: Group, member: Member, last: Member) {
  decreases (group, 0)
  claim added_ending_with(prices, group, member, last).abs()
    <= factorial(groups.size(group) - 1) * max_price
  claim added_ending_with(prices, group, member, last).abs() <= 5040 * max_price

  counts_are_factorials(max(groups.size(group) - 1, 0))
  if groups.has(group, last) { is_bounded(prices, groups.minus(group, last), member) }
}
