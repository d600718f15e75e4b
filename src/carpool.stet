// Divides the cost of a school run among families, by the distance and tolls that each one adds.
// Describe the run as a `trips.Trip`, and pass it to `settle`.

pub module

import json { Json }
import ./groups
import ./rounding
import ./routes
import ./shapley { Price, Prices }
import ./trips { Extra, Family, Length, Money, Name, Problem, Trip }

pub data Settlement {
  driver: Name,
  route: List<Name>,  // Empty if nobody rode.
  distance: Length,
  cost: Money,          // All that the run cost: running costs, tolls and extras.
  shares: List<Share>,  // One for each of the trip's families, in the same order.
  due_to_driver: Money,
}

// One family's bill. `for_distance` or `for_tolls` can be negative, as when the family's stop takes
// the car off a toll road, but the two together can't.
pub data Share {
  family: Name,
  for_distance: Money,
  for_tolls: Money,
  for_riders: Money,
  extras: List<Extra>,
  waived_extras: List<Extra>,  // Not charged, since the family had nobody in the car.
  total: Money,
  due_to_driver: Money,  // The total, except for the driver's family, which has paid already.
}

pub Settlement is Json

pub fn settle(trip: Trip) -> Settlement fails Problem {
  trip.check()
  fares = routes.fares_by_group(trip)
  whole_run = fares[groups.everyone]

  // The part for distance is what's left after tolls. If the two were rounded apart and then added,
  // neighbors could end up two cents apart.
  fare_cents = divide(fares.map(fare => fare.price))
  toll_cents = divide(fares.map(fare => fare.tolls))
  shares = List.filled_by(trip.families.size, member => {
    share(
      trip,
      trip.families[member],
      Money.units(fare_cents[member]),
      Money.units(toll_cents[member]),
    )
  })

  Settlement {
    driver: trip.driver,
    route: routes.driven(trip),
    distance: whole_run.distance,
    cost: Money.units(whole_run.price) + trip.families.sum(family => own_costs(trip, family)),
    due_to_driver: shares.sum(share => share.due_to_driver),
    shares,
  }
}

// Returns each member's Shapley value in whole cents.
fn divide(prices: Prices) -> List<Int> { rounding.to_cents(shapley.values(prices)) }

// What a family adds whoever else rides, and so pays in full.
fn own_costs(trip: Trip, family: Family) -> Money {
  if family.riders == 0 { return 0 }
  rider_costs(trip, family) + family.extras.sum(extra => extra.cost)
}

fn rider_costs(trip: Trip, family: Family) -> Money { trip.running_costs.per_rider * family.riders }

fn share(trip: Trip, family: Family, fare: Money, tolls: Money) -> Share {
  total = fare + own_costs(trip, family)
  Share {
    family: family.name,
    for_distance: fare - tolls,
    for_tolls: tolls,
    for_riders: rider_costs(trip, family),
    extras: if family.riders > 0 { family.extras } else { [] },
    waived_extras: if family.riders > 0 { [] } else { family.extras },
    total,
    due_to_driver: if family.name == trip.driver { 0 } else { total },
  }
}
