part of carpool

proof fn fares_go_by_stops(trip: Trip, fares: [Fare]) {
  require trip.is_sound(), routes.fares_by_group(trip) returns same and same == fares
  claim goes_by_stops(group_prices(fares), trip.families)
  claim goes_by_stops(group_tolls(fares), trip.families)
  claim every member: Member { shapley.saves_nothing(group_prices(fares), member) }
}

proof fn none_exceeds_the_sum(shares: [Share]) {
  require every share in shares { share.total >= 0 }
  claim every share in shares { share.total <= shares.sum(each => each.total) }
}

proof fn all_but_one_are_due(shares: [Share], driver: Int) {
  require 0 <= driver < shares.size
  require every j, share in shares {
    share.due_to_driver == if j == driver { 0 } else { share.total }
  }

  claim shares.sum(share => share.due_to_driver)
    == shares.sum(share => share.total) - shares[driver].total
}

proof fn all_but_the_driver_owe(trip: Trip, shares: [Share]) {
  require trip.is_sound(), bills_each_family(trip, shares)
  claim any i, family in trip.families {
    family.name == trip.driver
      and shares.sum(share => share.due_to_driver)
        == shares.sum(share => share.total) - shares[i].total
      and every j, share in shares {
        share.due_to_driver == if j == i { 0 } else { share.total }
      }
  }

  if trip.families.find_where(family => family.name == trip.driver) is some(driver) {
    all_but_one_are_due(shares, driver)
  }
}

proof fn fillers_are_left_out(prices: Prices, paid: SpareCents, cents: [Int], parts: [Int]) {
  require is_shapley_split(prices, paid, cents), parts.size <= cents.size
  require every i in 0..cents.size {
    cents[i] == if i < parts.size { parts[i] } else { 0 }
  }

  claim is_shapley_split(prices, paid, parts)
}

// So a claim that parts are a Shapley split leaves no cent open.
internal proof fn only_one_split(prices: Prices, paid: SpareCents, a: [Int], b: [Int]) {
  require a.size == b.size, is_shapley_split(prices, paid, a), is_shapley_split(prices, paid, b)
  claim a == b

  // They can't each give a spare cent to someone whom the other passes over, and their sums agree.
  prove every i in 0..a.size {
    every j in 0..a.size { a[i] <= b[i] or a[j] >= b[j] }
  }
}

proof fn whole_route_leaves_nobody_behind(trip: Trip) {
  spec route = route_specs.places_via(trip, route_specs.pickups(trip))
  claim if trip.is_sound() { leaves_nobody_behind(trip, route) }
}

proof fn same_fares_same_bills(
  prices: Prices,
  tolls: Prices,
  paid: SpareCents,
  a: [Share],
  b: [Share],
) {
  require a.size == b.size
  require is_shapley_split(prices, paid, billed_fares(a))
  require is_shapley_split(prices, paid, billed_fares(b))
  require is_shapley_split(tolls, paid, billed_tolls(a))
  require is_shapley_split(tolls, paid, billed_tolls(b))
  claim every i in 0..a.size {
    a[i].for_distance == b[i].for_distance and a[i].for_tolls == b[i].for_tolls
  }

  only_one_split(prices, paid, billed_fares(a), billed_fares(b))

  // The same goes for the tolls, and the distance is what's left.
  only_one_split(tolls, paid, billed_tolls(a), billed_tolls(b))
}

proof fn nothing_splits_into_nothing(prices: Prices, paid: SpareCents, parts: [Int]) {
  require parts.size <= groups.max_members,
    is_shapley_split(prices, paid, parts),
    every group: Group { prices[group] == 0 }
  claim every part in parts { part == 0 }

  prove every member: Member { shapley.added(prices, groups.everyone, member) == 0 } by {
    shapley.free_member_pays_nothing(prices, groups.everyone, member)
  }
}
