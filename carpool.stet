// Divides the cost of a school run among families, by the distance and tolls that each one adds.
// Describe the run as a `trips.Trip`, and pass it to `settle`.

pub module

import json { Json }
import ./src/groups { Group, Member }
import ./src/parking { are_neighbors }
import ./src/rounding
import ./src/routes { Fare }
import ./src/route_specs
import ./src/shapley { Prices, order_count }
import ./trips { Extra, Families, Family, Length, Money, Name, Problem, Trip }

part src/carpool_specs, src/proofs/carpool

pub data Settlement {
  driver: Name,
  route: List<Name>,  // Empty if nobody rode.
  distance: Length,
  cost: Money,          // All that the run cost: running costs, tolls, parking and extras.
  shares: List<Share>,  // One for each of the trip's families, in the same order.
  due_to_driver: Money,
}

// One family's bill. `for_distance` or `for_tolls` can be negative, as when the family's stop takes
// the car off a toll road, but the two together can't.
pub data Share {
  family: Name,
  for_distance: Money,
  for_tolls: Money,
  for_parking: Money = 0,
  for_riders: Money,
  extras: List<Extra>,
  waived_extras: List<Extra>,  // Not charged, since the family had nobody in the car.
  total: Money,
  due_to_driver: Money,  // The total, except for the driver's family, which has paid already.
}

pub Settlement is Json

// How many spare cents each family has paid for distance and tolls together, and for parking. Any
// counts after the last family's are the fillers', and are unused.
pub type SpareCents = List<Size> where it.size == groups.max_members
internal const no_spare_cents: SpareCents = [0, 0, 0, 0, 0, 0, 0, 0]

pub fn settle(trip: Trip) -> Settlement fails Problem {
  // A single trip is one with no runs before it, so it keeps every rule on `settle_after`.
  claim never panics
  claim if succeeds {
    settle_after(trip, no_spare_cents) returns (settlement, _) and result == settlement
  }

  claim if fails problem {
    settle_after(trip, no_spare_cents) fails same and same == problem
  }

  settle_after(trip, no_spare_cents).0
}

// Settles a trip that follows runs on which the families have `paid` some spare cents, which decide
// ties. It also returns the spare cents that they pay on this one.
internal fn settle_after(trip: Trip, paid: SpareCents) -> (Settlement, SpareCents) fails Problem {
  spec settlement = result.0
  spec spare_cents = result.1

  // Refusals. A trip is settled just when its parts agree and it has every road that's needed. A
  // refusal names a fault that it really has, or else a needed road that it lacks.
  claim never panics
  claim succeeds == (trip.is_sound() and route_specs.has_needed_roads(trip))
  claim if fails problem and not trip.is_sound() { trip.has_fault(problem) }
  claim if fails problem and trip.is_sound() {
    problem is :missing_road(from, to) and route_specs.lacks_needed_road(trip, from, to)
  }

  // The route. It makes the stops that have riders, in the pickup order, and gets them to school.
  claim if succeeds {
    settlement.route == route_specs.places_via(trip, route_specs.pickups(trip))
  }

  claim if succeeds { leaves_nobody_behind(trip, settlement.route) } by {
    whole_route_leaves_nobody_behind(trip)
  }

  // The cost. Each group's fare is that of its cheapest route, and the trip costs everyone's fare,
  // plus parking, riders and extras. The limit on that lets a term add up its runs exactly.
  claim if succeeds {
    routes.fares_by_group(trip) returns fares
      and (every group: Group { routes.is_fare_of(trip, group, fares[group]) })
      and settlement.cost.units
        == fares[groups.everyone].price + settlement.shares.sum(share => cents_beyond_fare(share))
  }

  claim if succeeds { is_priced_as_driven(trip, settlement) }
  claim if succeeds { 0 <= settlement.cost.units <= max_trip_cents }

  // The bills. They add up to the cost, and the driver gets back all but their own.
  claim if succeeds { bills_each_family(trip, settlement.shares) }
  claim if succeeds {
    settlement.shares.sum(share => share.total) == settlement.cost
  }

  claim if succeeds { has_shares_within_cost(settlement) }
  claim if succeeds { absent_families_pay_nothing(trip, settlement.shares) }
  claim if succeeds {
    settlement.driver == trip.driver and repays_driver(trip, settlement)
  }

  // Distance and tolls. To the cent, a family's part of the fare is its Shapley value, and so is
  // its part of the tolls.
  claim if succeeds and routes.fares_by_group(trip) returns fares {
    is_shapley_split(group_prices(fares), paid, billed_fares(settlement.shares))
      and is_shapley_split(group_tolls(fares), paid, billed_tolls(settlement.shares))
  }

  // Parking. Its odd cents are those that `parking.split` gives in turn, after the fare's spare
  // cents.
  claim if succeeds { splits_parking_evenly(trip, settlement.shares) }
  claim if succeeds and routes.fares_by_group(trip) returns fares {
    fare_spare_cents = divide(group_prices(fares), trip.families, paid).1
    every i, share in settlement.shares {
      share.for_parking.units
        == parking.split(trip.parking, trip.families, paid, fare_spare_cents).0[i]
    }
  }

  // Spare cents. A family's are what it pays beyond its Shapley value and its even part of the
  // parking, each rounded down. So it has at most two, and a term's count can't overflow.
  claim if succeeds and routes.fares_by_group(trip) returns fares {
    every i, share in settlement.shares {
      fare_cents(share) + share.for_parking.units - spare_cents[i]
        == shapley.added(group_prices(fares), groups.everyone, i).floor_div(order_count)
          + parking.even_part(trip.parking, trip.families, trip.families[i])
    }
  }

  claim if succeeds { spare_cents.all(count => count <= 2) }

  // Neighbors. They pay the same before their extras, but for a spare cent that they take in turn.
  claim if succeeds { neighbors_are_within_a_cent(trip, settlement.shares) }
  claim if succeeds {
    neighbors_take_turns(trip, settlement.shares, paid, spare_cents)
  }

  trip.check()
  fares = routes.fares_by_group(trip)
  whole_route = fares[groups.everyone]
  proof fares_go_by_stops(trip, fares)

  // The part for distance is what's left after tolls. If the two were rounded apart and then added,
  // neighbors could end up two cents apart.
  (fare_parts, spare) = divide(fares.map(fare => fare.price), trip.families, paid)
  (toll_parts, _) = divide(fares.map(fare => fare.tolls), trip.families, paid)
  (parking_parts, odd) = parking.split(trip.parking, trip.families, paid, spare)
  shares = bills(trip, fare_parts, toll_parts, parking_parts)

  proof none_exceeds_the_sum(shares)
  proof all_but_the_driver_owe(trip, shares)
  settled = Settlement {
    driver: trip.driver,
    route: routes.driven(trip),
    distance: whole_route.distance,
    cost: whole_cost(trip, whole_route.price),
    due_to_driver: total_due(shares),
    shares,
  }

  (settled, with_odd_cents(spare, odd))
}

// Listing, changing or leaving out a road that no group would drive changes nobody's bill.
pub proof fn undriven_roads_change_no_bill(trip: Trip, other: Trip, paid: SpareCents) {
  require route_specs.differ_in_undriven_roads(trip, other)
  claim if settle_after(trip, paid) returns (a, _) and settle_after(other, paid) returns (b, _) {
    a.shares == b.shares
  }

  if trip.is_sound()
      and other.is_sound()
      and routes.fares_by_group(trip) returns fares
      and routes.fares_by_group(other) returns others
      and settle_after(trip, paid) returns (a, _)
      and settle_after(other, paid) returns (b, _) {
    prove every group in 0..groups.count { fares[group] == others[group] } by {
      routes.undriven_roads_change_no_fare(trip, other, Group(group), fares[group], others[group])
    }

    prove fares == others
    same_fares_same_bills(group_prices(fares), group_tolls(fares), paid, a.shares, b.shares)

    // The same fares leave the same spare cents, so the parking is split the same way.
    spare = divide(group_prices(fares), trip.families, paid).1
    other_spare = divide(group_prices(others), other.families, paid).1
    prove spare == other_spare
    prove parking.split(trip.parking, trip.families, paid, spare).0
      == parking.split(other.parking, other.families, paid, other_spare).0
    prove every i in 0..a.shares.size { a.shares[i].for_parking == b.shares[i].for_parking }
    prove every i in 0..a.shares.size { a.shares[i] == b.shares[i] }
  }
}

// Nobody is billed for tolls, or credited with any, on a trip whose roads have none.
pub proof fn no_toll_is_made_up(trip: Trip, paid: SpareCents) {
  require every road in trip.roads { road.toll == 0 }
  claim if settle_after(trip, paid) returns (settlement, _) {
    every share in settlement.shares { share.for_tolls == 0 }
  }

  if trip.is_sound()
      and routes.fares_by_group(trip) returns fares
      and settle_after(trip, paid) returns (settlement, _) {
    prove every group: Group { fares[group].tolls == 0 } by {
      routes.free_roads_make_free_routes(trip, group, fares[group])
    }

    nothing_splits_into_nothing(group_tolls(fares), paid, billed_tolls(settlement.shares))
  }
}

// Returns each family's Shapley value in whole cents, and the spare cent in it, if it has one.
fn divide(prices: Prices, families: Families, paid: SpareCents) -> (List<Int>, SpareCents) {
  spec parts = result.0
  spec spare_cents = result.1

  proved require goes_by_stops(prices, families)
  claim never panics
  claim parts.size == families.size and is_shapley_split(prices, paid, parts)
  claim every i, part in parts { part.abs() <= shapley.max_price } by {
    shapley.is_bounded(prices, groups.everyone, i)
  }

  claim every i, part in parts {
    (if families[i].riders == 0 { part == 0 }) and if shapley.saves_nothing(prices, i) { part >= 0 }
  }

  claim every count in spare_cents { count <= 1 }
  claim every i, part in parts {
    part - spare_cents[i] == shapley.added(prices, groups.everyone, i).floor_div(order_count)
  }

  claim every i, a in families {
    every j, b in families {
      if are_neighbors(a, b) {
        parts[i] - spare_cents[i] == parts[j] - spare_cents[j]
          and (paid[i] <= paid[j] or spare_cents[i] <= spare_cents[j])
      }
    }
  }

  exact = shapley.values(prices)
  rounded = rounding.to_cents(exact, paid)
  spare =
    List.filled_by(groups.max_members, i => Size(rounded[i] - exact[i].floor_div(order_count)))
  proof fillers_are_left_out(prices, paid, rounded, rounded[..families.size])
  (rounded[..families.size], spare)
}

// Returns each family's bill, from its parts of the fare, the tolls and the parking.
fn bills(trip: Trip, fare_parts: [Int], toll_parts: [Int], parking_parts: [Int]) -> List<Share> {
  proved require fare_parts.size == trip.families.size, toll_parts.size == trip.families.size
  proved require parking_parts.size == trip.families.size
  proved require every cents in fare_parts { cents.abs() <= shapley.max_price }
  proved require every cents in toll_parts { cents.abs() <= shapley.max_price }
  proved require every cents in parking_parts { 0 <= cents <= trip.parking.units }
  claim never panics
  claim bills_each_family(trip, result)
  claim billed_fares(result) == fare_parts and billed_tolls(result) == toll_parts
  claim every i, share in result {
    share.for_parking.units == parking_parts[i]
      and share.total.units
        == fare_parts[i] + parking_parts[i] + own_costs(trip, trip.families[i]).units
  }

  // These sums follow from the claims above, but the proofs about the cost need them spelled out.
  claim result.sum(share => share.total.units)
    == fare_parts.sum() + result.sum(share => cents_beyond_fare(share))
  claim result.sum(share => share.total.units)
    == fare_parts.sum()
      + parking_parts.sum()
      + trip.families.sum(family => own_costs(trip, family)).units

  List.filled_by(trip.families.size, member => {
    share(
      trip,
      trip.families[member],
      Money.units(fare_parts[member]),
      Money.units(toll_parts[member]),
      Money.units(parking_parts[member]),
    )
  })
}

fn whole_cost(trip: Trip, price: shapley.Price) -> Money {
  claim never panics
  claim result.units
    == price
      + parking.charged(trip.parking, trip.families).units
      + trip.families.sum(family => own_costs(trip, family)).units
  claim 0 <= result.units <= max_trip_cents

  proof sum_bounds(trip.families, family => own_costs(trip, family).units, 0, max_own_costs.units)
  Money.units(price)
    + parking.charged(trip.parking, trip.families)
    + trip.families.sum(family => own_costs(trip, family))
}

fn with_odd_cents(spare: SpareCents, odd: [Size]) -> SpareCents {
  proved require spare.all(count => count <= 1), odd.all(count => count <= 1)
  claim never panics
  claim every i, count in result {
    count == spare[i] + if i < odd.size { odd[i] } else { 0 }
  }

  List.filled_by(spare.size, i => Size(if i < odd.size { spare[i] + odd[i] } else { spare[i] }))
}

fn total_due(shares: [Share]) -> Money {
  proved require shares.size <= groups.max_members
  proved require every share in shares { 0 <= share.due_to_driver.units <= max_trip_cents }

  claim never panics
  claim result == shares.sum(share => share.due_to_driver)

  shares.sum(share => share.due_to_driver)
}

// The most riders and the most extras, each at the highest cost.
const max_own_costs: Money = 1_010_000_000_000_000

// The highest fare and the most parking.
const max_shared_cents = shapley.max_price + 100_000_000_000

const max_trip_cents = groups.max_members * max_own_costs.units + max_shared_cents

// What a family adds whoever else rides, and so pays in full.
fn own_costs(trip: Trip, family: Family) -> Money {
  claim never panics
  claim 0 <= result <= max_own_costs

  if family.riders == 0 { return 0 }
  rider_costs(trip, family) + family.extras.sum(extra => extra.cost)
}

fn rider_costs(trip: Trip, family: Family) -> Money { trip.running_costs.per_rider * family.riders }

fn share(trip: Trip, family: Family, fare: Money, tolls: Money, for_parking: Money) -> Share {
  proved require fare.units.abs() <= shapley.max_price, tolls.units.abs() <= shapley.max_price
  proved require 0 <= for_parking <= trip.parking
  claim never panics
  claim is_bill_of(trip, family, result)

  total = fare + for_parking + own_costs(trip, family)
  Share {
    family: family.name,
    for_distance: fare - tolls,
    for_tolls: tolls,
    for_parking,
    for_riders: rider_costs(trip, family),
    extras: if family.riders > 0 { family.extras } else { [] },
    waived_extras: if family.riders > 0 { [] } else { family.extras },
    total,
    due_to_driver: if family.name == trip.driver { 0 } else { total },
  }
}
