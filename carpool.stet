// Divides the cost of a school run among families, by the distance and tolls that each one adds.
// Describe the run as a `trips.Trip`, and pass it to `settle`.

pub module

import json { Json }
import ./src/groups { Group, Member }
import ./src/parking
import ./src/rounding
import ./src/routes
import ./src/route_specs
import ./src/shapley { Prices, order_count }
import ./trips { Extra, Family, Length, Money, Name, Problem, Trip }

part src/proofs/carpool

pub data Settlement {
  driver: Name,
  route: List<Name>,  // Empty if nobody rode.
  distance: Length,
  cost: Money,          // All that the run cost: running costs, tolls, parking and extras.
  shares: List<Share>,  // One for each of the trip's families, in the same order.
  due_to_driver: Money,
}

// One family's bill. `for_distance` or `for_tolls` can be negative, as when the family's stop takes
// the car off a toll road, but the two together can't.
pub data Share {
  family: Name,
  for_distance: Money,
  for_tolls: Money,
  for_parking: Money = 0,
  for_riders: Money,
  extras: List<Extra>,
  waived_extras: List<Extra>,  // Not charged, since the family had nobody in the car.
  total: Money,
  due_to_driver: Money,  // The total, except for the driver's family, which has paid already.
}

pub Settlement is Json

// How many spare cents each family has paid for distance and tolls together, and for parking. Any
// counts after the last family's are the fillers', and are unused.
pub type SpareCents = List<Size> where it.size == groups.max_members
internal const no_spare_cents: SpareCents = [0, 0, 0, 0, 0, 0, 0, 0]

// What a family pays apart from its extras, in cents.
internal spec fn ride_cents(share: Share) -> Int {
  share.for_distance.units
    + share.for_tolls.units
    + share.for_parking.units
    + share.for_riders.units
}

spec fn cents_beyond_fare(share: Share) -> Int {
  share.for_parking.units + share.for_riders.units + share.extras.sum(extra => extra.cost).units
}

// Whether `parts` are the first members' Shapley values in whole cents. Only one list of each size
// can be: it adds up to the whole price, each part is less than a cent from its exact value, and
// the spare cents go to those who come first.
spec fn is_shapley_split(prices: Prices, paid: SpareCents, parts: [Int]) -> Bool {
  opaque

  parts.sum() == prices[groups.everyone] and every i in 0..parts.size {
    exact_i = shapley.added(prices, groups.everyone, i)
    (parts[i] * order_count - exact_i).abs() < order_count and every j in 0..parts.size {
      exact_j = shapley.added(prices, groups.everyone, j)
      if parts[i] * order_count > exact_i and parts[j] * order_count <= exact_j {
        rounding.comes_first(paid, i, exact_i, j, exact_j)
      }
    }
  }
}

pub fn settle(trip: Trip) -> Settlement fails Problem {
  // A single trip is one with no runs before it, so it keeps every rule on `settle_after`.
  claim never panics
  claim if succeeds {
    settle_after(trip, no_spare_cents) returns (settlement, _) and result == settlement
  }

  claim if fails problem {
    settle_after(trip, no_spare_cents) fails same and same == problem
  }

  settle_after(trip, no_spare_cents).0
}

// Settles a trip that follows runs on which the families have `paid` some spare cents, which decide
// ties. It also returns the spare cents that they pay on this one.
internal fn settle_after(trip: Trip, paid: SpareCents) -> (Settlement, SpareCents) fails Problem {
  spec settlement = result.0
  spec spare_cents = result.1

  // No trip crashes it, even one with the largest numbers.
  claim never panics

  // A trip is settled just when its parts agree and it has every road that's needed.
  claim succeeds == (trip.is_sound() and route_specs.has_needed_roads(trip))

  // If its parts don't agree, the refusal names a fault that it really has.
  claim if fails problem and not trip.is_sound() { trip.has_fault(problem) }

  // A trip whose parts agree is refused only for want of a road that's needed, which it names.
  claim if fails problem and trip.check() succeeds {
    problem is :missing_road(from, to) and route_specs.lacks_needed_road(trip, from, to)
  }

  // Each family has a bill, whose items add up, and which charges only its own riders and extras.
  claim if succeeds {
    settlement.shares.size == trip.families.size and every i, share in settlement.shares {
      share.family == trip.families[i].name
        and share.for_riders == trip.running_costs.per_rider * trip.families[i].riders
        and share.extras == (if trip.families[i].riders > 0 { trip.families[i].extras } else { [] })
        and share.total.units == ride_cents(share) + share.extras.sum(extra => extra.cost).units
    }
  }

  // A family's extras are waived just when it has nobody in the car.
  claim if succeeds {
    every i, share in settlement.shares {
      share.waived_extras == if trip.families[i].riders == 0 { trip.families[i].extras } else { [] }
    }
  }

  // The route makes the stops that have riders, in the pickup order.
  claim if succeeds {
    settlement.driver == trip.driver
      and settlement.route == route_specs.places_via(trip, route_specs.pickups(trip))
  }

  // No child is left behind, and everyone gets to school.
  claim if succeeds {
    every family in trip.families {
      if family.riders > 0 {
        settlement.route.has(family.stop) and settlement.route.has(trip.school)
      }
    }
  } by {
    whole_route_leaves_nobody_behind(trip)
  }

  // The shares add up to the trip's cost.
  claim if succeeds {
    settlement.shares.sum(share => share.total) == settlement.cost
  }

  // Families with the same stop and number of riders pay the same for the ride, to within a cent.
  claim if succeeds {
    every i, a in trip.families {
      every j, b in trip.families {
        if a.stop == b.stop and a.riders == b.riders {
          ride_cents(settlement.shares[i]) - ride_cents(settlement.shares[j]) <= 1
        }
      }
    }
  }

  // If anybody rides, the parking on the bills adds up to the fee. Otherwise none is charged.
  claim if succeeds {
    settlement.shares.sum(share => share.for_parking.units)
      == if trip.families.any(family => family.riders > 0) { trip.parking.units } else { 0 }
  }

  // The families in the car pay the same for parking, to within a cent.
  claim if succeeds {
    every a in settlement.shares {
      every j, b in settlement.shares {
        if trip.families[j].riders > 0 { a.for_parking.units - b.for_parking.units <= 1 }
      }
    }
  }

  // Its odd cents are those that `parking.split` gives in turn, after the fare's spare cents.
  claim if succeeds and routes.fares_by_group(trip) returns fares {
    fare_spare_cents = divide(fares.map(fare => fare.price), paid).1
    every i, share in settlement.shares {
      share.for_parking.units
        == parking.split(trip.parking, trip.families, paid, fare_spare_cents).0[i]
    }
  }

  // A family with nobody in the car pays nothing.
  claim if succeeds {
    every i, share in settlement.shares {
      if trip.families[i].riders == 0 {
        share.total == 0
          and share.due_to_driver == 0
          and share.for_tolls == 0
          and share.for_parking == 0
      }
    }
  }

  // Nobody is paid to ride, or pays more than the whole trip cost.
  claim if succeeds {
    every share in settlement.shares {
      share.for_distance + share.for_tolls >= 0
        and share.for_parking >= 0
        and 0 <= share.total <= settlement.cost
    }
  }

  // The driver's family is owed the cost less its own share, and each other family owes its share.
  claim if succeeds {
    any i, family in trip.families {
      family.name == trip.driver
        and settlement.due_to_driver == settlement.cost - settlement.shares[i].total
        and every j, share in settlement.shares {
          share.due_to_driver == if j == i { 0 } else { share.total }
        }
    }
  }

  // The distance, the tolls and the cost are those of the roads along the route.
  claim if succeeds {
    settlement.distance.units == route_specs.distance_along(trip, settlement.route)
      and settlement.shares.sum(share => share.for_tolls.units)
        == route_specs.tolls_along(trip, settlement.route)
      and settlement.cost.units
        == route_specs.price_along(trip, settlement.route)
          + settlement.shares.sum(share => cents_beyond_fare(share))
  }

  // Each group's fare, which the next two claims start from, is that of its cheapest route.
  claim if succeeds {
    routes.fares_by_group(trip) returns fares
      and every group: Group { routes.is_fare_of(trip, group, fares[group]) }
  }

  // The trip costs the whole route's fare, plus parking, riders and extras.
  claim if succeeds and routes.fares_by_group(trip) returns fares {
    settlement.cost.units
      == fares[groups.everyone].price + settlement.shares.sum(share => cents_beyond_fare(share))
  }

  // To the cent, a family's part of the fare is its Shapley value, and so is its part of the tolls.
  claim if succeeds and routes.fares_by_group(trip) returns fares {
    is_shapley_split(
      fares.map(fare => fare.price),
      paid,
      settlement.shares.map(share => share.for_distance.units + share.for_tolls.units),
    )
      and is_shapley_split(
        fares.map(fare => fare.tolls),
        paid,
        settlement.shares.map(share => share.for_tolls.units),
      )
  }

  // A family's spare cents are what it pays for distance, tolls and parking beyond its value and
  // its even part, each rounded down.
  claim if succeeds and routes.fares_by_group(trip) returns fares {
    every i, share in settlement.shares {
      (share.for_distance + share.for_tolls).units + share.for_parking.units - spare_cents[i]
        == shapley.added(fares.map(fare => fare.price), groups.everyone, i).floor_div(order_count)
          + parking.even_part(trip.parking, trip.families, trip.families[i])
    }
  }

  // So neighbors differ by just their spare cents, and the one that has paid more doesn't pay more
  // again.
  claim if succeeds {
    every i, a in trip.families {
      every j, b in trip.families {
        if a.stop == b.stop and a.riders == b.riders {
          ride_cents(settlement.shares[i]) - spare_cents[i]
              == ride_cents(settlement.shares[j]) - spare_cents[j]
            and (paid[i] <= paid[j] or spare_cents[i] <= spare_cents[j])
        }
      }
    }
  }

  claim if succeeds {
    every count in spare_cents { count <= 2 }
  }

  claim if succeeds {
    0 <= settlement.cost.units <= groups.max_members * max_own_costs.units + max_shared_cents
  }

  trip.check()
  fares = routes.fares_by_group(trip)
  whole_route = fares[groups.everyone]

  // The part for distance is what's left after tolls. If the two were rounded apart and then added,
  // neighbors could end up two cents apart.
  (fare_cents, spare) = divide(fares.map(fare => fare.price), paid)
  (toll_cents, _) = divide(fares.map(fare => fare.tolls), paid)
  (parking_cents, odd) = parking.split(trip.parking, trip.families, paid, spare)
  spec prices = fares.map(fare => fare.price)
  prove every member: Member { shapley.saves_nothing(prices, member) }
  prove every member: Member {
    route_specs.is_riding(trip, member) or shapley.adds_nothing(prices, member)
  }

  prove every member: Member {
    route_specs.is_riding(trip, member)
      or shapley.adds_nothing(fares.map(fare => fare.tolls), member)
  }

  prove every a: Member, b: Member {
    if route_specs.ride_from_one_stop(trip, a, b) { shapley.are_alike(prices, a, b) }
  }

  prove every member in trip.families.size..groups.max_members { fare_cents[member] == 0 }
  prove fare_cents[..trip.families.size].sum() == whole_route.price
  shares = bills(trip, fare_cents[..trip.families.size], toll_cents, parking_cents)
  cost = whole_cost(trip, whole_route.price)

  prove every share in shares { share.total >= 0 }
  proof none_exceeds_the_sum(shares)
  prove shares.sum(share => share.total.units) == cost.units
  prove shares.sum(share => share.for_parking.units)
    == parking.charged(trip.parking, trip.families).units
  proof totals_are_fares_and_own_costs(shares)
  proof items_add_up_to_fares(shares, fare_cents[..trip.families.size])
  prove shares.sum(share => share.for_distance.units + share.for_tolls.units) == whole_route.price
  prove every member in trip.families.size..groups.max_members { toll_cents[member] == 0 }
  prove toll_cents[..trip.families.size].sum() == whole_route.tolls
  prove shares.map(share => share.for_tolls.units) == toll_cents[..trip.families.size]
  prove shares.sum(share => share.for_tolls.units) == whole_route.tolls
  prove every i, a in trip.families {
    every j, b in trip.families {
      if parking.are_neighbors(a, b) {
        fare_cents[i] - spare[i] == fare_cents[j] - spare[j]
          and (paid[i] <= paid[j] or spare[i] <= spare[j])
          and parking_cents[i] - odd[i] == parking_cents[j] - odd[j]
      }
    }
  }

  spec driver = trip.families.find_where(family => family.name == trip.driver) else 0
  prove every j, share in shares {
    share.due_to_driver == if j == driver { 0 } else { share.total }
  }

  proof all_but_one_are_due(shares, driver)
  proof fillers_are_left_out(
    prices,
    paid,
    fare_cents,
    shares.map(share => share.for_distance.units + share.for_tolls.units),
  )
  proof fillers_are_left_out(
    fares.map(fare => fare.tolls),
    paid,
    toll_cents,
    shares.map(share => share.for_tolls.units),
  )

  prove every share in shares {
    0 <= share.due_to_driver.units <= max_own_costs.units + max_shared_cents
  }

  prove shares.size <= groups.max_members

  settled = Settlement {
    driver: trip.driver,
    route: routes.driven(trip),
    distance: whole_route.distance,
    cost,
    due_to_driver: total_due(shares),
    shares,
  }

  (settled, with_odd_cents(spare, odd))
}

// Listing, changing or leaving out a road that no group would drive changes nobody's bill.
pub proof fn undriven_roads_change_no_bill(trip: Trip, other: Trip, paid: SpareCents) {
  require route_specs.differ_in_undriven_roads(trip, other)
  claim if settle_after(trip, paid) returns (a, _) and settle_after(other, paid) returns (b, _) {
    a.shares == b.shares
  }

  if trip.is_sound()
      and other.is_sound()
      and routes.fares_by_group(trip) returns fares
      and routes.fares_by_group(other) returns others
      and settle_after(trip, paid) returns (a, _)
      and settle_after(other, paid) returns (b, _) {
    prove every group in 0..groups.count { fares[group] == others[group] } by {
      routes.undriven_roads_change_no_fare(trip, other, Group(group), fares[group], others[group])
    }

    prove fares == others
    same_fares_same_bills(
      fares.map(fare => fare.price),
      fares.map(fare => fare.tolls),
      paid,
      a.shares,
      b.shares,
    )
    prove every i in 0..a.shares.size { a.shares[i] == b.shares[i] }
  }
}

// Nobody is billed for tolls, or credited with any, on a trip whose roads have none.
pub proof fn no_toll_is_made_up(trip: Trip, paid: SpareCents) {
  require every road in trip.roads { road.toll == 0 }
  claim if settle_after(trip, paid) returns (settlement, _) {
    every share in settlement.shares { share.for_tolls == 0 }
  }

  if trip.is_sound()
      and routes.fares_by_group(trip) returns fares
      and settle_after(trip, paid) returns (settlement, _) {
    prove every group: Group { fares[group].tolls == 0 } by {
      routes.free_roads_make_free_routes(trip, group, fares[group])
    }

    nothing_splits_into_nothing(
      fares.map(fare => fare.tolls),
      paid,
      settlement.shares.map(share => share.for_tolls.units),
    )
  }
}

// Returns each member's Shapley value in whole cents, and the spare cent in it, if it has one.
fn divide(prices: Prices, paid: SpareCents) -> (List<Int>, SpareCents) {
  spec cents = result.0

  claim never panics
  claim cents.size == groups.max_members
  claim every member: Member { cents[member].abs() <= shapley.max_price } by {
    shapley.is_bounded(prices, groups.everyone, member)
  }

  claim cents.sum() == prices[groups.everyone] - prices[groups.nobody]
  claim every member: Member {
    (cents[member] * order_count - shapley.added(prices, groups.everyone, member)).abs()
      < order_count
  }

  claim every member: Member {
    if shapley.adds_nothing(prices, member) { cents[member] == 0 }
  }

  claim every member: Member {
    if shapley.saves_nothing(prices, member) { cents[member] >= 0 }
  }

  claim every a: Member, b: Member {
    if shapley.are_alike(prices, a, b) { cents[a] - cents[b] <= 1 }
  }

  claim if prices[groups.nobody] == 0 { is_shapley_split(prices, paid, cents) }
  claim every member: Member {
    cents[member] - result.1[member]
      == shapley.added(prices, groups.everyone, member).floor_div(order_count)
  }

  claim every count in result.1 { count <= 1 }
  claim every a: Member, b: Member {
    if shapley.are_alike(prices, a, b)
        or (shapley.adds_nothing(prices, a) and shapley.adds_nothing(prices, b)) {
      cents[a] - result.1[a] == cents[b] - result.1[b]
        and (paid[a] <= paid[b] or result.1[a] <= result.1[b])
    }
  }

  exact = shapley.values(prices)
  rounded = rounding.to_cents(exact, paid)
  spare =
    List.filled_by(groups.max_members, i => Size(rounded[i] - exact[i].floor_div(order_count)))
  (rounded, spare)
}

// Returns each family's bill, from its parts of the fare, the tolls and the parking.
fn bills(trip: Trip, fare_cents: [Int], toll_cents: [Int], parking_cents: [Int]) -> List<Share> {
  proved require fare_cents.size == trip.families.size, parking_cents.size == trip.families.size
  proved require toll_cents.size >= trip.families.size
  proved require every cents in fare_cents { cents.abs() <= shapley.max_price }
  proved require every cents in toll_cents { cents.abs() <= shapley.max_price }
  proved require every cents in parking_cents { 0 <= cents <= trip.parking.units }
  claim never panics
  claim result.size == trip.families.size
  claim every i, share in result {
    share.for_distance.units + share.for_tolls.units == fare_cents[i]
      and share.for_tolls.units == toll_cents[i]
      and share.for_parking.units == parking_cents[i]
      and share.total.units
        == fare_cents[i] + parking_cents[i] + own_costs(trip, trip.families[i]).units
  }

  claim every i, share in result { is_bill_of(trip, trip.families[i], share) }
  claim result.sum(share => share.for_parking.units) == parking_cents.sum()
  claim result.sum(share => share.total.units)
    == fare_cents.sum()
      + parking_cents.sum()
      + trip.families.sum(family => own_costs(trip, family)).units

  List.filled_by(trip.families.size, member => {
    share(
      trip,
      trip.families[member],
      Money.units(fare_cents[member]),
      Money.units(toll_cents[member]),
      Money.units(parking_cents[member]),
    )
  })
}

fn whole_cost(trip: Trip, fare_cents: shapley.Price) -> Money {
  claim never panics
  claim result.units
    == fare_cents
      + parking.charged(trip.parking, trip.families).units
      + trip.families.sum(family => own_costs(trip, family)).units
  claim 0 <= result.units <= groups.max_members * max_own_costs.units + max_shared_cents

  proof sum_bounds(trip.families, family => own_costs(trip, family).units, 0, max_own_costs.units)
  Money.units(fare_cents)
    + parking.charged(trip.parking, trip.families)
    + trip.families.sum(family => own_costs(trip, family))
}

fn with_odd_cents(spare: SpareCents, odd: [Size]) -> SpareCents {
  proved require spare.all(count => count <= 1), odd.all(count => count <= 1)
  claim never panics
  claim every i, count in result {
    count == spare[i] + if i < odd.size { odd[i] } else { 0 }
  }

  List.filled_by(spare.size, i => Size(if i < odd.size { spare[i] + odd[i] } else { spare[i] }))
}

fn total_due(shares: [Share]) -> Money {
  proved require shares.size <= groups.max_members
  proved require every share in shares {
    0 <= share.due_to_driver.units <= max_own_costs.units + max_shared_cents
  }

  claim never panics
  claim result == shares.sum(share => share.due_to_driver)

  shares.sum(share => share.due_to_driver)
}

// The most riders and the most extras, each at the highest cost.
const max_own_costs: Money = 1_010_000_000_000_000

// The highest fare and the most parking.
const max_shared_cents = shapley.max_price + 100_000_000_000

// What a family adds whoever else rides, and so pays in full.
fn own_costs(trip: Trip, family: Family) -> Money {
  claim never panics
  claim 0 <= result <= max_own_costs

  if family.riders == 0 { return 0 }
  rider_costs(trip, family) + family.extras.sum(extra => extra.cost)
}

fn rider_costs(trip: Trip, family: Family) -> Money { trip.running_costs.per_rider * family.riders }

fn share(trip: Trip, family: Family, fare: Money, tolls: Money, for_parking: Money) -> Share {
  proved require fare.units.abs() <= shapley.max_price, tolls.units.abs() <= shapley.max_price
  proved require 0 <= for_parking <= trip.parking
  claim never panics
  claim is_bill_of(trip, family, result)

  total = fare + for_parking + own_costs(trip, family)
  Share {
    family: family.name,
    for_distance: fare - tolls,
    for_tolls: tolls,
    for_parking,
    for_riders: rider_costs(trip, family),
    extras: if family.riders > 0 { family.extras } else { [] },
    waived_extras: if family.riders > 0 { [] } else { family.extras },
    total,
    due_to_driver: if family.name == trip.driver { 0 } else { total },
  }
}
