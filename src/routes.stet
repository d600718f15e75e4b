// Prices the route for every group of families. The trip has to have passed its `check`.
import ./groups { Group, Member }
import ./route_specs {
  chosen_stops, is_leg, lacks_needed_road, pickups, places_via, ride_from_one_stop, is_riding,
}
import ./shapley { Price }
import ../trips { Length, Money, Name, Problem, Road, Trip }

part proofs/routes

// A distance times a rate, with the decimal places of both.
type ExactCost = Decimal(7)

// What one route costs. `price` includes `tolls`.
pub data Fare { distance: Length, price: Price, tolls: Price }

const no_drive = Fare { distance: 0, price: 0, tolls: 0 }

// Some of the stops where riders get in, with a bit for each one's position among them.
type StopSet = Group

// Returns the places that the car really goes to, in order. There are none if nobody rides.
pub fn driven(trip: Trip) -> List<Name> {
  proved require trip.is_sound()
  claim never panics
  claim result == places_via(trip, pickups(trip))

  proof pickups_fit_a_set(trip)
  proof all_are_chosen(pickups(trip), groups.everyone)
  route(trip, stops_with_riders(trip), groups.everyone)
}

pub spec fn is_fare_along(trip: Trip, places: [Name], fare: Fare) -> Bool {
  opaque

  fare.distance.units == route_specs.distance_along(trip, places)
    and fare.tolls == route_specs.tolls_along(trip, places)
    and fare.price == route_specs.price_along(trip, places)
}

// Whether it's the fare for a group's best route. A group with no riders has no route.
pub spec fn is_fare_of(trip: Trip, group: Group, fare: Fare) -> Bool {
  opaque

  if not route_specs.has_riders(trip, group) {
    return fare.distance == 0 and fare.price == 0 and fare.tolls == 0
  }

  any set: StopSet {
    route_specs.is_best_route(trip, set, group)
      and is_fare_along(trip, route_specs.places_on(trip, set), fare)
  }
}

// Returns the fare for each group, whose members are positions in `trip.families`.
pub fn fares_by_group(trip: Trip) -> List<Fare> fails Problem {
  proved require trip.is_sound()
  claim never panics
  claim if succeeds {
    result.size == groups.count and result[groups.nobody] == no_drive
  }

  claim if fails problem {
    problem is :missing_road(from, to) and lacks_needed_road(trip, from, to)
  }

  claim if succeeds { route_specs.has_needed_roads(trip) }
  claim if succeeds {
    every group: Group { is_fare_of(trip, group, result[group]) }
  }

  claim if succeeds {
    is_fare_along(trip, places_via(trip, pickups(trip)), result[groups.everyone])
  }

  // Joining a group never lowers its price, and joining with no riders changes nothing.
  claim if succeeds {
    every group: Group, member: Member {
      result[groups.minus(group, member)].price <= result[group].price
        and (is_riding(trip, member) or result[groups.minus(group, member)] == result[group])
    }
  }

  // It makes no difference which of two families at one stop rides.
  claim if succeeds {
    every group: Group, a: Member, b: Member {
      if ride_from_one_stop(trip, a, b) and groups.has(group, a) and groups.has(group, b) {
        result[groups.minus(group, a)] == result[groups.minus(group, b)]
      }
    }
  }

  stops = stops_with_riders(trip)
  proof pickups_fit_a_set(trip)
  direct = direct_fares(trip, stops)
  own_stops = List.filled_by(groups.max_members, member => own_stop(trip, stops, member))
  prove are_own_stops(trip, own_stops)
  fares = cheapest_by_group(direct, own_stops)
  prove every group: Group { is_fare_of(trip, group, fares[group]) } by {
    cheapest_is_best(trip, direct, own_stops, group, fares[group])
  }

  proof everyone_takes_the_whole_route(trip, fares[groups.everyone])
  fares
}

// Returns the fare for each set of stops, on the route that makes just those.
fn direct_fares(trip: Trip, stops: [Name]) -> List<Fare> fails Problem {
  proved require trip.is_sound(), stops == pickups(trip), stops.size <= groups.max_members
  claim never panics
  claim if succeeds { result.size == groups.count }
  claim if succeeds { are_direct_fares(trip, result) }
  claim if succeeds { route_specs.has_needed_roads(trip) }
  claim if fails problem {
    problem is :missing_road(from, to) and lacks_needed_road(trip, from, to)
  }

  roads = roads_by_ends(trip)
  var fares = List<Fare>()
  for set in 0..groups.count {
    invariant fares.size == set

    // Each route so far had its roads, and was priced along them.
    invariant every done in 0..set {
      is_fare_along(trip, route_specs.places_on(trip, StopSet(done)), fares[done])
    }

    invariant every done in 0..set {
      has_roads_along(trip, route_specs.places_on(trip, StopSet(done)))
    }

    places = route(trip, stops, StopSet(set))
    fares.push(fare(trip, roads, places))
  }

  proof each_needed_road_is_on_a_route(trip)
  fares
}

spec fn is_index_of(trip: Trip, roads: Map<(Name, Name), Road>) -> Bool {
  every from: Name, to: Name {
    roads.get((from, to)) == route_specs.listed_road(trip, from, to)
  }
}

fn roads_by_ends(trip: Trip) -> Map<(Name, Name), Road> {
  claim if trip.is_sound() { is_index_of(trip, result) }
  claim every road in trip.roads { result.has((road.from, road.to)) }

  Map.of(trip.roads, road => ((road.from, road.to), road))
}

fn cheapest_by_group(direct: [Fare], own_stops: [StopSet]) -> List<Fare> {
  require direct.size == groups.count, own_stops.size == groups.max_members
  claim result.size == groups.count and result[groups.nobody] == no_drive
  claim every group: Group {
    is_cheapest(direct, stops_needed(own_stops, group), result[group])
  }

  claim every group: Group, member: Member {
    result[groups.minus(group, member)].price <= result[group].price
      and (own_stops[member] != groups.nobody
        or result[groups.minus(group, member)] == result[group])
  } by {
    leaving_adds_no_stop(own_stops, group, member)

    // The smaller group could take the larger one's route.
    fewer_stops_cost_no_more(
      direct,
      stops_needed(own_stops, group),
      stops_needed(own_stops, groups.minus(group, member)),
    )
  }

  claim every group: Group, a: Member, b: Member {
    if own_stops[a] == own_stops[b] and groups.has(group, a) and groups.has(group, b) {
      result[groups.minus(group, a)] == result[groups.minus(group, b)]
    }
  } by {
    either_of_two_at_a_stop_will_do(own_stops, group, a, b)
  }

  List.filled_by(groups.count, group => cheapest(direct, stops_needed(own_stops, Group(group))))
}

fn stops_with_riders(trip: Trip) -> List<Name> {
  trip.pickup_order.filter(
    stop => trip.families.any(family => family.riders > 0 and family.stop == stop)
  )
}

// Returns the stop that a member needs, as a set, which is empty if they have nobody in the car.
fn own_stop(trip: Trip, stops: [Name], member: Member) -> StopSet {
  proved require trip.is_sound(), stops == pickups(trip), stops.size <= groups.max_members
  claim never panics

  family = trip.families.get(member) else return groups.nobody
  if family.riders == 0 { return groups.nobody }
  position = stops.find(family.stop) else panic("a checked trip picks up every rider")
  groups.plus(groups.nobody, position)
}

fn stops_needed(own_stops: [StopSet], group: Group) -> StopSet {
  require own_stops.size == groups.max_members
  claim every stop: Member {
    groups.has(result, stop) == any member in 0..groups.max_members {
      groups.has(group, member) and groups.has(own_stops[member], stop)
    }
  }

  var needed = groups.nobody
  for member in 0..groups.max_members {
    if groups.has(group, member) { needed = groups.union(needed, own_stops[member]) }
  }

  needed
}

// Returns the lowest fare of any route that makes the needed stops. That's usually the direct one,
// but going past another stop may avoid a toll. Without this, a family could lower a group's price
// by joining it, and so be paid to ride.
fn cheapest(direct: [Fare], needed: StopSet) -> Fare {
  require direct.size == groups.count
  claim is_cheapest(direct, needed, result)

  if needed == groups.nobody { return no_drive }
  var best = direct[needed]
  spec var best_set = needed
  for set, other in direct {
    invariant groups.includes(best_set, needed) and best == direct[best_set]
    invariant best_set == needed or best_set < set
    invariant every seen: StopSet {
      if seen < set and groups.includes(seen, needed) {
        best.price < direct[seen].price or (best.price == direct[seen].price and best_set <= seen)
      }
    }

    if groups.includes(StopSet(set), needed) and other.price < best.price {
      best = other
      spec best_set = StopSet(set)
    }
  }

  best
}

// Returns the places on the route that makes only the chosen stops. None comes twice in a row. With
// no stop there's nobody to take, so there's no route.
fn route(trip: Trip, stops: [Name], chosen: StopSet) -> List<Name> {
  proved require stops.size <= groups.max_members
  claim never panics
  claim result.size <= stops.size + 3
  claim result == places_via(trip, chosen_stops(stops, chosen))
  claim every leg in 1..result.size {
    result[leg - 1] != result[leg] and is_leg(trip, stops, result[leg - 1], result[leg])
  }

  var places: List<Name> = [trip.start]
  for position, stop in stops {
    invariant places == [trip.start] + chosen_stops(stops[..position], chosen)
    invariant places.size == 1 or stops[..position].has(places[places.size - 1])
    invariant every leg in 1..places.size { is_leg(trip, stops, places[leg - 1], places[leg]) }

    if groups.has(chosen, position) { places.push(stop) }
  }

  if places.size == 1 { return [] }
  places.push(trip.school)
  if trip.return_to is some(place) { places.push(place) }
  places.dedup()
  places
}

// The running cost is rounded once for the whole route, and half a cent goes up.
fn fare(trip: Trip, roads: Map<(Name, Name), Road>, places: [Name]) -> Fare fails Problem {
  proved require places.size <= groups.max_members + 3
  claim never panics
  claim if succeeds and is_index_of(trip, roads) { is_fare_along(trip, places, result) }
  claim if succeeds and is_index_of(trip, roads) { has_roads_along(trip, places) }
  claim if fails problem {
    problem is :missing_road(from, to)
      and not roads.has((from, to))
      and not roads.has((to, from))
      and any leg in 1..places.size { places[leg - 1] == from and places[leg] == to }
  }

  var distance: Length = 0, tolls: Money = 0
  for leg in 1..places.size {
    invariant if is_index_of(trip, roads) and places.size > 0 {
      distance.units == route_specs.distance_along(trip, places[..leg])
        and tolls.units == route_specs.tolls_along(trip, places[..leg])
    }

    invariant 0 <= distance.units <= (leg - 1) * 100_000_000
    invariant 0 <= tolls.units <= (leg - 1) * 100_000_000_000

    (from, to) = (places[leg - 1], places[leg])
    road = roads.get((from, to)) else roads.get((to, from)) else fail :missing_road(from, to)
    distance += road.distance
    tolls += road.toll
  }

  exact = ExactCost.units(distance.units * trip.running_costs.per_distance.units)
  running = Money.from_decimal(exact, :half_up) else panic("fewer places always fit")

  Fare { distance, price: (running + tolls).units, tolls: tolls.units }
}
