part of routes

proof fn leaving_adds_no_stop(own_stops: [StopSet], group: Group, member: Member) {
  require own_stops.size == groups.max_members

  spec without = stops_needed(own_stops, groups.minus(group, member))
  claim groups.includes(stops_needed(own_stops, group), without)
  claim if own_stops[member] == groups.nobody { without == stops_needed(own_stops, group) }
}

proof fn either_of_two_at_a_stop_will_do(own_stops: [StopSet], group: Group, a: Member, b: Member) {
  require own_stops.size == groups.max_members
  claim if own_stops[a] == own_stops[b] and groups.has(group, a) and groups.has(group, b) {
    stops_needed(own_stops, groups.minus(group, a))
      == stops_needed(own_stops, groups.minus(group, b))
  }

  if own_stops[a] == own_stops[b] and groups.has(group, a) and groups.has(group, b) {
    groups.same_members(
      stops_needed(own_stops, groups.minus(group, a)),
      stops_needed(own_stops, groups.minus(group, b)),
    )
  }
}

proof fn fewer_stops_cost_no_more(direct: [Fare], more: StopSet, fewer: StopSet) {
  require direct.size == groups.count, groups.includes(more, fewer)
  claim cheapest(direct, fewer).price <= cheapest(direct, more).price
}

// Each stop with riders is some family's, so there are no more of them than families.
proof fn pickups_fit_a_set(trip: Trip) {
  require trip.is_sound()
  claim pickups(trip).all_distinct(stop => stop) and pickups(trip).size <= groups.max_members

  pigeonhole(pickups(trip), stop => stop, trip.families.map(family => family.stop))
}

proof fn all_are_chosen(stops: [Name], set: StopSet) {
  require stops.size <= groups.max_members,
    every position in 0..stops.size { groups.has(set, position) }
  claim chosen_stops(stops, set) == stops
}

spec fn are_direct_fares(trip: Trip, direct: [Fare]) -> Bool {
  direct.size == groups.count and every set: StopSet {
    is_fare_along(trip, route_specs.places_on(trip, set), direct[set])
  }
}

spec fn are_own_stops(trip: Trip, own_stops: [StopSet]) -> Bool {
  own_stops.size == groups.max_members and every member in 0..groups.max_members {
    if is_riding(trip, member) {
      any position in 0..min(pickups(trip).size, groups.max_members) {
        pickups(trip)[position] == trip.families[member].stop
          and own_stops[member] == groups.plus(groups.nobody, position)
      }
    } else {
      own_stops[member] == groups.nobody
    }
  }
}

spec fn is_cheapest(direct: [Fare], needed: StopSet, fare: Fare) -> Bool {
  if needed == groups.nobody { return fare == no_drive }
  direct.size == groups.count and any set: StopSet {
    groups.includes(set, needed) and fare == direct[set] and every other: StopSet {
      if groups.includes(other, needed) {
        fare.price < direct[other].price or (fare.price == direct[other].price and set <= other)
      }
    }
  }
}

proof fn chosen_by_position(stops: [Name], set: StopSet) {
  require stops.size <= groups.max_members
  claim every stop: Name {
    chosen_stops(stops, set).has(stop)
      == any position in 0..stops.size { stops[position] == stop and groups.has(set, position) }
  }

  if stops.size > 0 { chosen_by_position(stops[..stops.size - 1], set) }
}

proof fn serves_if_it_makes_the_needed_stops(
  trip: Trip,
  own_stops: [StopSet],
  set: StopSet,
  group: Group,
) {
  require trip.is_sound(), are_own_stops(trip, own_stops)
  claim route_specs.serves(trip, set, group) == groups.includes(set, stops_needed(own_stops, group))

  pickups_fit_a_set(trip)
  chosen_by_position(pickups(trip), set)
  prove every member in 0..groups.max_members {
    if is_riding(trip, member) {
      chosen_stops(pickups(trip), set).has(trip.families[member].stop)
        == groups.includes(set, own_stops[member])
    }
  }
}

proof fn only_riders_need_stops(trip: Trip, own_stops: [StopSet], group: Group) {
  require are_own_stops(trip, own_stops)
  claim route_specs.has_riders(trip, group) == (stops_needed(own_stops, group) != groups.nobody)

  if not route_specs.has_riders(trip, group) {
    groups.same_members(stops_needed(own_stops, group), groups.nobody)
  }
}

proof fn cheapest_is_best(
  trip: Trip,
  direct: [Fare],
  own_stops: [StopSet],
  group: Group,
  fare: Fare,
) {
  require trip.is_sound(), are_direct_fares(trip, direct), are_own_stops(trip, own_stops)
  require is_cheapest(direct, stops_needed(own_stops, group), fare)
  claim is_fare_of(trip, group, fare)

  only_riders_need_stops(trip, own_stops, group)
  prove every set: StopSet {
    route_specs.serves(trip, set, group) == groups.includes(set, stops_needed(own_stops, group))
  } by {
    serves_if_it_makes_the_needed_stops(trip, own_stops, set, group)
  }
}

proof fn everyone_takes_the_whole_route(trip: Trip, fare: Fare) {
  claim if trip.is_sound() and is_fare_of(trip, groups.everyone, fare) {
    is_fare_along(trip, places_via(trip, pickups(trip)), fare)
  }

  if trip.is_sound() {
    pickups_fit_a_set(trip)

    prove every set: StopSet {
      if route_specs.serves(trip, set, groups.everyone) {
        chosen_stops(pickups(trip), set) == pickups(trip)
      }
    } by {
      chosen_by_position(pickups(trip), set)
      prove every stop in pickups(trip) { chosen_stops(pickups(trip), set).has(stop) }
      all_are_chosen(pickups(trip), set)
    }
  }
}

spec fn is_joined(trip: Trip, from: Name, to: Name) -> Bool {
  from == to or route_specs.road_taken(trip, from, to) is not none
}

spec fn has_roads_along(trip: Trip, places: [Name]) -> Bool {
  every leg in 1..places.size { is_joined(trip, places[leg - 1], places[leg]) }
}

proof fn staying_put_needs_no_road(trip: Trip, places: [Name]) {
  claim if has_roads_along(trip, places.deduped()) { has_roads_along(trip, places) }

  if places.size > 0 { staying_put_needs_no_road(trip, places[..places.size - 1]) }
}

// The set of two stops, or of one if they're the same.
spec fn pair(first: Member, second: Member) -> StopSet {
  claim every position in 0..groups.max_members {
    groups.has(result, position) == (position == first or position == second)
  }

  groups.plus(groups.plus(groups.nobody, first), second)
}

proof fn pair_is_chosen(stops: [Name], first: Member, second: Member) {
  require first <= second
  claim chosen_stops(stops, pair(first, second))
    == (if first < stops.size { [stops[first]] } else { [] })
      + if first < second < stops.size { [stops[second]] } else { [] }

  if stops.size > 0 { pair_is_chosen(stops[..stops.size - 1], first, second) }
}

proof fn pair_has_its_roads(trip: Trip, first: Member, second: Member) {
  spec stops = pickups(trip)

  require first <= second < stops.size,
    has_roads_along(trip, route_specs.places_on(trip, pair(first, second)))

  claim is_joined(trip, trip.start, stops[first])
    and is_joined(trip, stops[first], stops[second])
    and is_joined(trip, stops[second], trip.school)
  claim if trip.return_to is some(place) { is_joined(trip, trip.school, place) }

  pair_is_chosen(stops, first, second)
  chosen = chosen_stops(stops, pair(first, second))
  to_school = [trip.start] + chosen + [trip.school]
  places = if trip.return_to is some(place) { to_school + [place] } else { to_school }
  staying_put_needs_no_road(trip, places)
  prove is_joined(trip, places[0], places[1]) and is_joined(trip, places[1], places[2])
}

// Every road that's asked for is on a route that makes one stop or two.
proof fn each_needed_road_is_on_a_route(trip: Trip) {
  require trip.is_sound(),
    every set: StopSet { has_roads_along(trip, route_specs.places_on(trip, set)) }
  claim route_specs.has_needed_roads(trip)

  stops = pickups(trip)
  pickups_fit_a_set(trip)
  prove every i in 0..stops.size {
    is_joined(trip, trip.start, stops[i])
      and is_joined(trip, stops[i], trip.school)
      and if trip.return_to is some(place) { is_joined(trip, trip.school, place) }
  } by {
    pair_has_its_roads(trip, i, i)
  }

  prove every j in 0..stops.size {
    every i in 0..j { is_joined(trip, stops[i], stops[j]) }
  } by {
    pair_has_its_roads(trip, i, j)
  }

  prove every from: Text, to: Text { not lacks_needed_road(trip, from, to) }
}

proof fn same_roads_same_costs(trip: Trip, other: Trip, places: [Name]) {
  require every leg in 1..places.size {
    route_specs.road_taken(trip, places[leg - 1], places[leg])
      == route_specs.road_taken(other, places[leg - 1], places[leg])
  }

  claim route_specs.distance_along(trip, places) == route_specs.distance_along(other, places)
  claim route_specs.tolls_along(trip, places) == route_specs.tolls_along(other, places)

  if places.size > 1 {
    same_roads_same_costs(trip, other, places[..places.size - 1])
  }
}

spec fn has_only_legs(trip: Trip, stops: [Name], places: [Name]) -> Bool {
  every leg in 1..places.size { is_leg(trip, stops, places[leg - 1], places[leg]) }
}

proof fn pickups_are_in_order(trip: Trip, stops: [Name], count: Int, set: StopSet) {
  require 0 <= count <= stops.size
  decreases count

  spec chosen = chosen_stops(stops[..count], set)
  claim every stop in chosen { stops[..count].has(stop) }
  claim has_only_legs(trip, stops, [trip.start] + chosen)

  if count > 0 { pickups_are_in_order(trip, stops, count - 1, set) }
}

proof fn staying_put_adds_no_leg(trip: Trip, stops: [Name], places: [Name]) {
  require has_only_legs(trip, stops, places)
  claim has_only_legs(trip, stops, places.deduped())

  if places.size > 0 {
    staying_put_adds_no_leg(trip, stops, places[..places.size - 1])
  }
}

proof fn routes_take_needed_roads(trip: Trip, set: StopSet) {
  spec places = route_specs.places_on(trip, set)
  claim every leg in 1..places.size { places[leg - 1] != places[leg] }
  claim has_only_legs(trip, pickups(trip), places)

  stops = pickups(trip)
  pickups_are_in_order(trip, stops, stops.size, set)
  if chosen_stops(stops, set).size > 0 {
    to_school = [trip.start] + chosen_stops(stops, set) + [trip.school]
    staying_put_adds_no_leg(
      trip,
      stops,
      if trip.return_to is some(place) { to_school + [place] } else { to_school },
    )
  }
}

pub proof fn undriven_roads_change_no_fare(
  trip: Trip,
  other: Trip,
  group: Group,
  a: Fare,
  b: Fare,
) {
  require route_specs.differ_in_undriven_roads(trip, other),
    is_fare_of(trip, group, a),
    is_fare_of(other, group, b)
  claim a == b

  prove every set: StopSet {
    places = route_specs.places_on(trip, set)
    route_specs.distance_along(trip, places) == route_specs.distance_along(other, places)
      and route_specs.tolls_along(trip, places) == route_specs.tolls_along(other, places)
      and route_specs.price_along(trip, places) == route_specs.price_along(other, places)
  } by {
    routes_take_needed_roads(trip, set)
    same_roads_same_costs(trip, other, route_specs.places_on(trip, set))
  }

  // Ties are settled the same way, so both trips have the same best route.
  prove every set: StopSet, rival: StopSet {
    if route_specs.is_best_route(trip, set, group)
        and route_specs.is_best_route(other, rival, group) {
      set == rival
    }
  }
}

pub proof fn free_roads_make_free_routes(trip: Trip, group: Group, fare: Fare) {
  require is_fare_of(trip, group, fare), every road in trip.roads { road.toll == 0 }
  claim fare.tolls == 0

  prove every set: StopSet {
    route_specs.tolls_along(trip, route_specs.places_on(trip, set)) == 0
  } by {
    no_tolls_along(trip, route_specs.places_on(trip, set))
  }
}

proof fn no_tolls_along(trip: Trip, places: [Name]) {
  require every road in trip.roads { road.toll == 0 }
  claim route_specs.tolls_along(trip, places) == 0
}
