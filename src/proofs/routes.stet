part of routes

proof fn leaving_adds_no_stop(homes: [StopSet], group: Group, member: Member) {
  require homes.size == groups.max_members

  spec without = stops_needed(homes, groups.minus(group, member))
  claim groups.includes(stops_needed(homes, group), without)
  claim if homes[member] == groups.nobody { without == stops_needed(homes, group) }
}

proof fn neighbors_need_the_same_stops(homes: [StopSet], group: Group, a: Member, b: Member) {
  require homes.size == groups.max_members
  claim if homes[a] == homes[b] and groups.has(group, a) and groups.has(group, b) {
    stops_needed(homes, groups.minus(group, a)) == stops_needed(homes, groups.minus(group, b))
  }

  if homes[a] == homes[b] and groups.has(group, a) and groups.has(group, b) {
    groups.same_members(
      stops_needed(homes, groups.minus(group, a)),
      stops_needed(homes, groups.minus(group, b)),
    )
  }
}

proof fn fewer_stops_cost_no_more(direct: [Fare], more: StopSet, fewer: StopSet) {
  require direct.size == groups.count, groups.includes(more, fewer)
  claim cheapest(direct, fewer).price <= cheapest(direct, more).price
}

// Each stop with riders is some family's, so there are no more of them than families.
proof fn pickups_fit_a_set(trip: Trip) {
  require trip.is_sound()
  claim pickups(trip).all_distinct(stop => stop) and pickups(trip).size <= groups.max_members

  prove pickups(trip).all_distinct(stop => stop)

  pigeonhole(pickups(trip), stop => stop, trip.families.map(family => family.stop))
}

proof fn all_are_chosen(stops: [Name], set: StopSet) {
  require stops.size <= groups.max_members,
    every position in 0..stops.size { groups.has(set, position) }
  claim chosen_stops(stops, set) == stops
}
