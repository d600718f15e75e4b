// Says what a run is, in the terms that the claims use. These definitions are never built, and call
// none of the code that finds routes, so a slip there can't change them too.
import ./groups { Group, Member }
import ./trips { Name, Trip }

// The stops where somebody gets in, in the pickup order.
pub spec fn pickups(trip: Trip) -> [Name] {
  trip.pickup_order.filter(
    stop => trip.families.any(family => family.riders > 0 and family.stop == stop)
  )
}

// The places on a run that makes just these stops.
pub spec fn places_via(trip: Trip, stops: [Name]) -> [Name] {
  if stops.size == 0 { return [] }
  to_school = [trip.start] + stops + [trip.school]
  if trip.return_to is some(place) { (to_school + [place]).deduped() } else { to_school.deduped() }
}

// The stops whose positions are in a set.
pub spec fn chosen_stops(stops: [Name], set: Group) -> [Name] {
  last = stops.last() else return []
  position = stops.size - 1
  earlier = chosen_stops(stops[..position], set)
  if position < groups.max_members and groups.has(set, position) {
    earlier + [last]
  } else {
    earlier
  }
}

pub spec fn rides(trip: Trip, member: Member) -> Bool {
  member < trip.families.size and trip.families[member].riders > 0
}

pub spec fn ride_from_one_stop(trip: Trip, a: Member, b: Member) -> Bool {
  rides(trip, a) and rides(trip, b) and trip.families[a].stop == trip.families[b].stop
}

// Whether a run that makes one or more of these stops can go straight from one place to the other.
pub spec fn is_leg(trip: Trip, stops: [Text], from: Text, to: Text) -> Bool {
  is_to_a_later_stop = any i, stop in stops { stop == to and stops[..i].has(from) }
  (from == trip.start and stops.has(to))
    or is_to_a_later_stop
    or (stops.has(from) and to == trip.school)
    or (stops.size > 0 and from == trip.school and trip.return_to is some(place) and to == place)
}

// Whether some group with a rider in it would drive this road, and it isn't listed either way.
pub spec fn lacks_needed_road(trip: Trip, from: Text, to: Text) -> Bool {
  is_listed = any road in trip.roads {
    (road.from, road.to) == (from, to) or (road.from, road.to) == (to, from)
  }

  from != to and is_leg(trip, pickups(trip), from, to) and not is_listed
}
