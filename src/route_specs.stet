// Says what a route is and what it costs, in the words that the claims use. These definitions are
// never built, and call none of the code that finds routes, so a slip there can't change them too.
import ./groups { Group, Member }
import ../trips { Name, Road, Trip }

// The stops where somebody gets in, in the pickup order.
pub spec fn pickups(trip: Trip) -> [Name] {
  trip.pickup_order.filter(
    stop => trip.families.any(family => family.riders > 0 and family.stop == stop)
  )
}

// The places on a route that makes just these stops.
pub spec fn places_via(trip: Trip, stops: [Name]) -> [Name] {
  if stops.size == 0 { return [] }
  to_school = [trip.start] + stops + [trip.school]
  if trip.return_to is some(place) { (to_school + [place]).deduped() } else { to_school.deduped() }
}

// The stops whose positions are in a set.
pub spec fn chosen_stops(stops: [Name], set: Group) -> [Name] {
  last = stops.last() else return []
  position = stops.size - 1
  earlier = chosen_stops(stops[..position], set)
  if position < groups.max_members and groups.has(set, position) {
    earlier + [last]
  } else {
    earlier
  }
}

// The places on the route that makes a set of the pickups.
pub spec fn places_on(trip: Trip, set: Group) -> [Name] {
  places_via(trip, chosen_stops(pickups(trip), set))
}

pub spec fn listed_road(trip: Trip, from: Name, to: Name) -> Road? {
  trip.roads.first_where(road => road.from == from and road.to == to)
}

// A road serves both ways, unless the way back is listed.
pub spec fn road_taken(trip: Trip, from: Name, to: Name) -> Road? {
  listed_road(trip, from, to) else listed_road(trip, to, from)
}

// In thousandths of a unit.
pub spec fn distance_along(trip: Trip, places: [Name]) -> Int {
  if places.size < 2 { return 0 }
  last = places.size - 1
  road = road_taken(trip, places[last - 1], places[last])
  distance_along(trip, places[..last]) + (road?.distance.units else 0)
}

// In cents.
pub spec fn tolls_along(trip: Trip, places: [Name]) -> Int {
  if places.size < 2 { return 0 }
  last = places.size - 1
  road = road_taken(trip, places[last - 1], places[last])
  tolls_along(trip, places[..last]) + (road?.toll.units else 0)
}

// In cents. A distance times a rate is in hundred-thousandths of a cent, and half a cent goes up.
pub spec fn price_along(trip: Trip, places: [Name]) -> Int {
  running = distance_along(trip, places) * trip.running_costs.per_distance.units
  (running + 50_000) / 100_000 + tolls_along(trip, places)
}

pub spec fn is_riding(trip: Trip, member: Member) -> Bool {
  member < trip.families.size and trip.families[member].riders > 0
}

pub spec fn ride_from_one_stop(trip: Trip, a: Member, b: Member) -> Bool {
  is_riding(trip, a) and is_riding(trip, b) and trip.families[a].stop == trip.families[b].stop
}

pub spec fn has_riders(trip: Trip, group: Group) -> Bool {
  any member in 0..groups.max_members { groups.has(group, member) and is_riding(trip, member) }
}

// Whether the route that makes a set of the pickups leaves none of a group's riders behind.
pub spec fn serves(trip: Trip, set: Group, group: Group) -> Bool {
  every member in 0..groups.max_members {
    if groups.has(group, member) and is_riding(trip, member) {
      chosen_stops(pickups(trip), set).has(trip.families[member].stop)
    }
  }
}

// Whether it's the cheapest route that serves the group. A tie goes to the lower set, which is the
// one that skips the last stop at which they differ. So the direct route wins any tie that it's in.
pub spec fn is_best_route(trip: Trip, set: Group, group: Group) -> Bool {
  price = price_along(trip, places_on(trip, set))
  serves(trip, set, group) and every other: Group {
    other_price = price_along(trip, places_on(trip, other))
    if serves(trip, other, group) {
      price < other_price or (price == other_price and set <= other)
    }
  }
}

// Whether a route through one or more of these stops can go straight from one place to the other.
pub spec fn is_leg(trip: Trip, stops: [Text], from: Text, to: Text) -> Bool {
  is_to_a_later_stop = any i, stop in stops { stop == to and stops[..i].has(from) }
  (from == trip.start and stops.has(to))
    or is_to_a_later_stop
    or (stops.has(from) and to == trip.school)
    or (stops.size > 0 and from == trip.school and trip.return_to is some(place) and to == place)
}

// Whether some group with a rider in it would drive this road, and it isn't listed either way.
pub spec fn lacks_needed_road(trip: Trip, from: Text, to: Text) -> Bool {
  is_listed = any road in trip.roads {
    (road.from, road.to) == (from, to) or (road.from, road.to) == (to, from)
  }

  from != to and is_leg(trip, pickups(trip), from, to) and not is_listed
}

pub spec fn has_needed_roads(trip: Trip) -> Bool {
  opaque

  every from: Text, to: Text { not lacks_needed_road(trip, from, to) }
}

// Whether two trips are the same, apart from roads that no group would drive.
pub spec fn differ_in_undriven_roads(trip: Trip, other: Trip) -> Bool {
  other == Trip { ..trip, roads: other.roads } and every from: Name, to: Name {
    if from != to and is_leg(trip, pickups(trip), from, to) {
      road_taken(trip, from, to) == road_taken(other, from, to)
    }
  }
}
