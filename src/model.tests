// Compares `settle` with a slow model on generated trips. The model calls none of the library's
// code: it finds prices by a shortest-path search and tolls by ranking every route, and uses the
// textbook formula for Shapley values.
import random
import ../carpool { Settlement, Share, settle }
import ./samples { family, road }
import ../trips { Cost, Extra, Family, Length, Money, Rate, Road, RunningCosts, Trip }

// Any number of stops can be drawn, so that some trips have many neighbors and others have none.
// The distances are unrelated, so a detour is often cheaper than the direct road. The start, the
// school and the place after school can each be a stop, or the same as one another.
pub fn generated_trip(seed: u64) -> Trip {
  var rng = random.new(seed)
  var stops = List.filled_by(1 + rng.below(12), i => "Stop {i}")
  rng.shuffle(edit stops)
  places = stops + ["Start", "School", "Work"]
  var trip = Trip {
    driver: "Family 0",
    start: places[rng.below(places.size)],
    pickup_order: stops.map(stop => trips.Name(stop)),
    school: "School",
    running_costs: RunningCosts { per_distance: 0, per_rider: Money.units(rng.below(2) * 35) },
    families: [],
    roads: [],
  }

  trip.running_costs.per_distance = Rate.units(rng.below([1, 30, 9000][rng.below(3)]))
  if rng.below(4) == 0 { trip.school = places[rng.below(places.size)] }
  if rng.below(2) == 0 {
    trip.return_to = if rng.below(2) == 0 { trip.start } else { places[rng.below(places.size)] }
  }

  for i in 0..1 + rng.below(8) {
    var next = family("Family {i}", stops[rng.below(stops.size)], rng.below(4))
    for _ in 0..rng.below(3) {
      next.extras.push(Extra { name: "Snack", cost: Money.units(rng.below(500)) })
    }

    trip.families.push(next)
  }

  trip.driver = trip.families[rng.below(trip.families.size)].name
  known = places.filter(
    place => stops.has(place)
      or place == trip.start
      or place == trip.school
      or trip.return_to == place
  )
  for i, from in known {
    for j, to in known {
      if j <= i and rng.below(3) > 0 or j == i { continue }
      toll = if rng.below(4) == 0 { rng.below(600) } else { 0 }
      trip.roads.push(road(from, to, Length.units(rng.below(20_000)), Money.units(toll)))
    }
  }

  trip.parking = generated_parking(edit rng)
  trip
}

// It's often none, or too little for each family to pay a cent.
pub fn generated_parking(edit rng: random.Rng) -> Cost {
  Cost.units(rng.below([1, 9, 2000][rng.below(3)]))
}

// Here a unit of distance costs as much as a toll, and no road is long, so routes often tie.
pub fn trip_with_ties(seed: u64) -> Trip {
  var rng = random.new(seed), trip = generated_trip(seed)
  trip.running_costs.per_distance = 1
  for edit leg in trip.roads {
    leg.distance = Length.units(1000 * rng.below(3))
    leg.toll = Money.units(100 * rng.below(3))
  }

  trip
}

fn road_for(trip: Trip, from: Str, to: Str) -> Road? {
  trip.roads.first_where(leg => leg.from == from and leg.to == to)
    else trip.roads.first_where(leg => leg.from == to and leg.to == from)
}

// In hundred-thousandths of a cent.
fn leg_cost(trip: Trip, from: Str, to: Str) -> Int {
  if from == to { return 0 }
  leg = road_for(trip, from, to) else panic("a generated trip has every road")
  leg.distance.units * trip.running_costs.per_distance.units + leg.toll.units * 100_000
}

fn rides_from(family: Family, stop: Str) -> Bool { family.riders > 0 and family.stop == stop }

// The price in cents of the cheapest way to school that keeps to the order and leaves nobody
// behind.
fn model_price(trip: Trip, group: [Family]) -> Int {
  if group.all(family => family.riders == 0) { return 0 }
  var ways: List<(Text, Int)> = [(trip.start, 0)]
  for stop in trip.pickup_order {
    if not trip.families.any(family => rides_from(family, stop)) { continue }
    cost = cheapest_to(trip, ways, stop)
    if group.any(family => rides_from(family, stop)) { ways.clear() }
    ways.push((stop, cost))
  }

  back = leg_cost(trip, trip.school, trip.return_to else trip.school)
  (cheapest_to(trip, ways, trip.school) + back + 50_000) / 100_000
}

fn cheapest_to(trip: Trip, ways: [(Text, Int)], to: Str) -> Int {
  ways.map(((from, cost)) => cost + leg_cost(trip, from, to)).min() else panic("there's a start")
}

// One way to school. `calls` has the positions of its stops in the pickup order, latest first.
data Route { calls: List<Int>, places: List<Text>, distance: Length, tolls: Int, price: Int }

fn route_through(trip: Trip, positions: [Int], home: Bool) -> Route {
  stops = positions.map(position => trip.pickup_order[position])
  var calls = [trip.start] + stops + [trip.school, trip.return_to else trip.school]
  if home { calls.reverse() }
  var places: List<Text> = [calls[0]], distance: Length = 0, tolls = 0, exact = 0
  for next in calls {
    at = places[places.size - 1]
    if next == at { continue }
    leg = road_for(trip, at, next) else panic("a generated trip has every road")
    distance += leg.distance
    tolls += leg.toll.units
    exact += leg_cost(trip, at, next)
    places.push(next)
  }

  Route { calls: positions.reversed(), places, distance, tolls, price: (exact + 50_000) / 100_000 }
}

fn positions_of(trip: Trip, group: [Family]) -> List<Int> {
  var positions = List<Int>()
  for position, stop in trip.pickup_order {
    if group.any(family => rides_from(family, stop)) { positions.push(position) }
  }

  positions
}

// Returns every route, cheapest first. Of two with the same price, the one that skips the last stop
// at which they differ comes first, so a direct route comes before its detours.
fn ranked_routes(trip: Trip, home: Bool) -> List<Route> {
  var choices: List<List<Int>> = [[]]
  for position in positions_of(trip, trip.families) {
    choices.append(choices.map(earlier => earlier + [position]))
  }

  var routes = choices.map(positions => route_through(trip, positions, home))
  routes.sort_with((a, b) => a.price < b.price or (a.price == b.price and a.calls < b.calls))
  routes
}

fn model_route(trip: Trip, ranked: [Route], group: [Family]) -> Route {
  needed = positions_of(trip, group)
  if needed.is_empty() {
    return Route { calls: [], places: [], distance: 0, tolls: 0, price: 0 }
  }

  ranked.first_where(route => needed.all(position => route.calls.has(position)))
    else panic("one route makes every stop")
}

fn group_of(trip: Trip, subset: Int) -> List<Family> {
  var group = List<Family>()
  for i, member in trip.families {
    if ((subset >> i) & 1) == 1 { group.push(member) }
  }

  group
}

// Follows each group that has a rider through its stops, to school and on from there.
fn legs_driven(trip: Trip) -> Set<(Text, Text)> {
  var legs = Set<(Text, Text)>()
  for subset in 0..1 << trip.families.size {
    group = group_of(trip, subset)
    if group.all(family => family.riders == 0) { continue }
    stops = trip.pickup_order.filter(stop => group.any(family => rides_from(family, stop)))
    var at = trip.start
    for next in stops + [trip.school, trip.return_to else trip.school] {
      if next != at { legs.add((at, next)) }
      at = next
    }
  }

  legs
}

fn roads_driven(trip: Trip) -> List<Road> {
  driven = legs_driven(trip).filter_map(((from, to)) => road_for(trip, from, to))
  trip.roads.filter(listed => driven.has(listed))
}

fn factorial(n: Int) -> Int {
  var product = 1
  for factor in 1..=n { product *= factor }
  product
}

// Returns each family's Shapley value in cents, times the factorial of the number of families.
fn model_values(n: Int, prices: [Int]) -> List<Int> {
  List.filled_by(n, i => {
    var value = 0
    for others in 0..1 << n {
      if ((others >> i) & 1) == 1 { continue }
      size = others.count_ones()
      value += factorial(size) * factorial(n - size - 1)
        * (prices[others | (1 << i)] - prices[others])
    }

    value
  })
}

// Rounds each value down. A family pays a spare cent unless they've all gone to those ahead of it,
// who lost more, or lost the same and have paid fewer, or as many and are listed earlier.
fn model_parts(trip: Trip, edit paid: List<Int>, price: fn([Family]) -> Int) -> List<Money> {
  n = trip.families.size
  orders = factorial(n)
  values = model_values(n, List.filled_by(1 << n, subset => price(group_of(trip, subset))))
  spare_cents = price(trip.families) - values.sum(value => value.floor_div(orders))
  ranks = List.filled_by(n, i => (-values[i].floor_mod(orders), paid[i], i))
  List.filled_by(n, i => {
    ahead = ranks.count(rank => rank < ranks[i])
    if ahead < spare_cents { paid[i] += 1 }
    Money.units(values[i].floor_div(orders) + if ahead < spare_cents { 1 } else { 0 })
  })
}

// The families in the car line up by the spare cents that they've paid on `earlier` runs, and then
// as they're listed. Each odd cent goes to the first in line who can pay it and stay within a cent
// of every neighbor, and that family leaves the line.
fn model_parking(trip: Trip, fares: [Money], earlier: [Int], edit paid: List<Int>) -> List<Money> {
  var line = List.filled_by(trip.families.size, i => i).filter(i => trip.families[i].riders > 0)
  line.sort_by(i => (earlier[i], i))
  in_car = copy line
  var parts = List.filled(trip.families.size, Money(0))
  for i in in_car { parts[i] = Money.units(trip.parking.units / in_car.size) }
  while not in_car.is_empty() and parts.sum() < trip.parking {
    first = line.find_where(i => in_car.all(j => {
      not are_neighbors(trip, i, j) or fares[i] + parts[i] <= fares[j] + parts[j]
    })) else panic("somebody can pay it")

    payer = line.remove(first)
    parts[payer] += 0.01
    paid[payer] += 1
  }

  parts
}

fn are_neighbors(trip: Trip, i: Int, j: Int) -> Bool {
  (a, b) = (trip.families[i], trip.families[j])
  a.stop == b.stop and a.riders == b.riders
}

fn model_settlement(trip: Trip) -> Settlement {
  var paid = List.filled(trip.families.size, 0)
  model_settlement_in_term(trip, false, edit paid)
}

// `paid` counts each family's spare cents. A run home is priced along its routes, backwards.
pub fn model_settlement_in_term(trip: Trip, home: Bool, edit paid: List<Int>) -> Settlement {
  ranked = ranked_routes(trip, home)
  earlier = copy paid
  var uncounted = copy paid
  fares = model_parts(trip, edit paid, group => {
    if home { model_route(trip, ranked, group).price } else { model_price(trip, group) }
  })

  tolls = model_parts(trip, edit uncounted, group => model_route(trip, ranked, group).tolls)
  parking = model_parking(trip, fares, earlier, edit paid)
  whole_route = model_route(trip, ranked, trip.families)
  var shares = List<Share>(), cost = Money.units(whole_route.price), kept: Money = 0
  for i, payer in trip.families {
    for_riders = trip.running_costs.per_rider * payer.riders
    extras = payer.extras.sum(extra => extra.cost)
    own = if payer.riders == 0 { 0 } else { parking[i] + for_riders + extras }
    cost += own
    if payer.name == trip.driver { kept = fares[i] + own }
    shares.push(Share {
      family: payer.name,
      for_distance: fares[i] - tolls[i],
      for_tolls: tolls[i],
      for_parking: parking[i],
      for_riders,
      extras: payer.extras.filter(_ => payer.riders > 0),
      waived_extras: payer.extras.filter(_ => payer.riders == 0),
      total: fares[i] + own,
      due_to_driver: if payer.name == trip.driver { 0 } else { fares[i] + own },
    })
  }

  Settlement {
    driver: trip.driver,
    route: whole_route.places.map(place => trips.Name(place)),
    distance: whole_route.distance,
    cost,
    shares,
    due_to_driver: cost - kept,
  }
}

test "a settlement is exactly the model's" (seed: u64) {
  trip = generated_trip(seed)
  expect settle(trip) == model_settlement(trip)
}

test "a settlement is exactly the model's when routes tie" (seed: u64) {
  trip = trip_with_ties(seed)
  expect settle(trip) == model_settlement(trip)
}

test "the tolls on the bills add up to those on the road that was driven" (seed: u64) {
  trip = generated_trip(seed)
  settlement = settle(trip)
  tolls_only = Trip { ..trip, running_costs: RunningCosts { per_distance: 0 } }
  var tolls = 0
  for leg in 1..settlement.route.size {
    tolls += leg_cost(tolls_only, settlement.route[leg - 1], settlement.route[leg])
  }

  expect settlement.shares.sum(share => share.for_tolls).units * 100_000 == tolls
}

test "nobody is treated unfairly" (seed: u64) {
  trip = generated_trip(seed)
  settlement = settle(trip)
  ride_costs = settlement.shares.map(share => share.total - share.extras.sum(extra => extra.cost))
  for i, payer in trip.families {
    total = settlement.shares[i].total
    expect 0 <= ride_costs[i] and total <= settlement.cost
    if payer.riders == 0 { expect total == 0 }
    if payer.name == trip.driver { expect settlement.due_to_driver == settlement.cost - total }
    for j, other in trip.families {
      if other.stop == payer.stop and other.riders == payer.riders {
        expect ride_costs[i] - ride_costs[j] <= 0.01
      }
    }
  }
}

test "parking changes nothing on a bill but its own item and the totals" (seed: u64) {
  trip = generated_trip(seed)
  (parked, free) = (settle(trip), settle(Trip { ..trip, parking: 0 }))
  expect parked.route == free.route and parked.distance == free.distance
  for i, share in parked.shares {
    due_to_driver = if share.family == trip.driver { 0 } else { share.total - share.for_parking }
    expect free.shares[i]
      == Share { ..share, for_parking: 0, total: share.total - share.for_parking, due_to_driver }
  }
}

// With only two stops, most families have a neighbor.
fn crowded_trip(seed: u64) -> Trip {
  var trip = generated_trip(seed)
  for i, edit member in trip.families {
    member.stop = trip.pickup_order[i % min(2, trip.pickup_order.size)]
    member.riders = min(member.riders, 1)
  }

  trip
}

test "a settlement is exactly the model's when many families are neighbors" (seed: u64) {
  trip = crowded_trip(seed)
  expect settle(trip) == model_settlement(trip)
}

test "odd cents go to those listed first, unless that sets neighbors two cents apart" (seed: u64) {
  trip = crowded_trip(seed)
  shares = settle(trip).shares
  in_car = List.filled_by(shares.size, i => i).filter(i => trip.families[i].riders > 0)
  var in_order = List.filled(shares.size, Money(0))
  for turn, i in in_car {
    in_order[i] = Money.units((trip.parking.units - turn).ceil_div(in_car.size))
  }

  ride_costs =
    List.filled_by(shares.size, i => shares[i].for_distance + shares[i].for_tolls + in_order[i])
  clash = in_car.any(
    i => in_car.any(j => are_neighbors(trip, i, j) and ride_costs[i] - ride_costs[j] > 0.01)
  )
  expect (shares.map(share => share.for_parking) != in_order) == clash
}

test "a family with no riders changes nobody's bill" (seed: u64) {
  var trip = generated_trip(seed)
  if trip.families.size == trips.max_families { return }
  before = settle(trip)
  trip.families.insert(0, family("Away", trip.pickup_order[0], 0))
  expect settle(trip).shares[1..] == before.shares
}

test "the roads that no group would drive can be left out, and no bill changes" (seed: u64) {
  trip = generated_trip(seed)
  expect settle(Trip { ..trip, roads: roads_driven(trip) }) == settle(trip)
}

test "a trip without a road that some group would drive is refused, and it's named" (seed: u64) {
  whole = generated_trip(seed)
  legs = legs_driven(whole)
  driven = roads_driven(whole)
  for (from, to) in legs {
    roads = driven.filter(
      other => (other.from, other.to) != (from, to) and (other.to, other.from) != (from, to)
    )
    _ = settle(Trip { ..whole, roads }) catch problem {
      expect problem == :missing_road(from, to)
        or (problem == :missing_road(to, from) and legs.has((to, from)))
      continue
    }

    panic("it was settled without the road from {from} to {to}")
  }
}
