// The definitions that the claims in carpool.stet use. None of them is built.

part of carpool

// What a family pays for distance and tolls together, in cents.
spec fn fare_cents(share: Share) -> Int { share.for_distance.units + share.for_tolls.units }

// What a family pays apart from its extras, in cents.
internal spec fn ride_cents(share: Share) -> Int {
  fare_cents(share) + share.for_parking.units + share.for_riders.units
}

spec fn cents_beyond_fare(share: Share) -> Int {
  share.for_parking.units + share.for_riders.units + share.extras.sum(extra => extra.cost).units
}

spec fn billed_fares(shares: [Share]) -> [Int] { shares.map(share => fare_cents(share)) }

spec fn billed_tolls(shares: [Share]) -> [Int] { shares.map(share => share.for_tolls.units) }

spec fn group_prices(fares: [Fare]) -> Prices {
  require fares.size == groups.count

  fares.map(fare => fare.price)
}

spec fn group_tolls(fares: [Fare]) -> Prices {
  require fares.size == groups.count

  fares.map(fare => fare.tolls)
}

// Whether a group's price depends only on the stops at which it has riders.
spec fn goes_by_stops(prices: Prices, families: Families) -> Bool {
  prices[groups.nobody] == 0
    and (every member: Member {
      (member < families.size and families[member].riders > 0)
        or shapley.adds_nothing(prices, member)
    })
    and every i, a in families {
      every j, b in families {
        if a.riders > 0 and b.riders > 0 and a.stop == b.stop { shapley.are_alike(prices, i, j) }
      }
    }
}

spec fn leaves_nobody_behind(trip: Trip, route: [Name]) -> Bool {
  every family in trip.families {
    if family.riders > 0 { route.has(family.stop) and route.has(trip.school) }
  }
}

// Whether the distance, the tolls and the cost are those of the roads along the route.
spec fn is_priced_as_driven(trip: Trip, settlement: Settlement) -> Bool {
  (route, shares) = (settlement.route, settlement.shares)
  settlement.distance.units == route_specs.distance_along(trip, route)
    and shares.sum(share => share.for_tolls.units) == route_specs.tolls_along(trip, route)
    and settlement.cost.units
      == route_specs.price_along(trip, route) + shares.sum(share => cents_beyond_fare(share))
}

// Whether a bill's items add up, and it has just this family's riders and extras.
spec fn is_bill_of(trip: Trip, family: Family, share: Share) -> Bool {
  share.family == family.name
    and share.for_riders == trip.running_costs.per_rider * family.riders
    and share.extras == (if family.riders > 0 { family.extras } else { [] })
    and share.waived_extras == (if family.riders == 0 { family.extras } else { [] })
    and share.total.units == ride_cents(share) + share.extras.sum(extra => extra.cost).units
    and share.due_to_driver == if family.name == trip.driver { 0 } else { share.total }
}

spec fn bills_each_family(trip: Trip, shares: [Share]) -> Bool {
  shares.size == trip.families.size
    and every i, share in shares { is_bill_of(trip, trip.families[i], share) }
}

spec fn absent_families_pay_nothing(trip: Trip, shares: [Share]) -> Bool {
  shares.size == trip.families.size and every i, share in shares {
    if trip.families[i].riders == 0 {
      share.total == 0
        and share.due_to_driver == 0
        and share.for_tolls == 0
        and share.for_parking == 0
    }
  }
}

// Whether nobody is paid to ride, or pays more than the whole trip cost.
spec fn has_shares_within_cost(settlement: Settlement) -> Bool {
  every share in settlement.shares {
    fare_cents(share) >= 0 and share.for_parking >= 0 and 0 <= share.total <= settlement.cost
  }
}

// Whether the driver's family is owed the cost less its own share, and each other owes its share.
spec fn repays_driver(trip: Trip, settlement: Settlement) -> Bool {
  settlement.shares.size == trip.families.size and any i, family in trip.families {
    family.name == trip.driver
      and settlement.due_to_driver == settlement.cost - settlement.shares[i].total
      and every j, share in settlement.shares {
        share.due_to_driver == if j == i { 0 } else { share.total }
      }
  }
}

// Whether `parts` are the first members' Shapley values in whole cents. Only one list of each size
// can be: it adds up to the whole price, each part is less than a cent from its exact value, and
// the spare cents go to those who come first.
spec fn is_shapley_split(prices: Prices, paid: SpareCents, parts: [Int]) -> Bool {
  opaque

  parts.sum() == prices[groups.everyone] and every i in 0..parts.size {
    exact_i = shapley.added(prices, groups.everyone, i)
    (parts[i] * order_count - exact_i).abs() < order_count and every j in 0..parts.size {
      exact_j = shapley.added(prices, groups.everyone, j)
      if parts[i] * order_count > exact_i and parts[j] * order_count <= exact_j {
        rounding.comes_first(paid, i, exact_i, j, exact_j)
      }
    }
  }
}

// Whether the families in the car pay the same for parking, to within a cent, and that adds up to
// the fee. If nobody rides, it adds up to nothing.
spec fn splits_parking_evenly(trip: Trip, shares: [Share]) -> Bool {
  fee = if trip.families.any(family => family.riders > 0) { trip.parking.units } else { 0 }
  shares.size == trip.families.size
    and shares.sum(share => share.for_parking.units) == fee
    and every a in shares {
      every j, b in shares {
        if trip.families[j].riders > 0 { a.for_parking.units - b.for_parking.units <= 1 }
      }
    }
}

spec fn neighbors_are_within_a_cent(trip: Trip, shares: [Share]) -> Bool {
  shares.size == trip.families.size and every i, a in trip.families {
    every j, b in trip.families {
      if are_neighbors(a, b) { ride_cents(shares[i]) - ride_cents(shares[j]) <= 1 }
    }
  }
}

// Whether only their `spare` cents set neighbors apart, and one that has `paid` more of those
// before doesn't pay more again.
spec fn neighbors_take_turns(
  trip: Trip,
  shares: [Share],
  paid: SpareCents,
  spare: SpareCents,
) -> Bool {
  shares.size == trip.families.size and every i, a in trip.families {
    every j, b in trip.families {
      if are_neighbors(a, b) {
        ride_cents(shares[i]) - spare[i] == ride_cents(shares[j]) - spare[j]
          and (paid[i] <= paid[j] or spare[i] <= spare[j])
      }
    }
  }
}
