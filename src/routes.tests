import ./samples { family, road, village }

// The prices of the groups of the first three families: nobody, the first, the second, both, ...
fn prices(trip: Trip) -> List<Int> { fares_by_group(trip)[..8].map(fare => Int(fare.price)) }

test "each group is priced for its own stops, in the pickup order" {
  expect driven(village()) == ["Elm", "Farm", "Oak", "School"]
  expect prices(village()) == [0, 300, 300, 300, 900, 900, 900, 900]
  var trip = village()
  trip.pickup_order = ["Elm", "Oak", "Farm"]
  trip.roads[3].distance = 7
  expect prices(trip) == [0, 300, 300, 300, 900, 900, 950, 950]
}

test "a stop with no riders is skipped, and needs no roads" {
  var trip = village()
  trip.families[2].riders = 0
  trip.roads.retain(road => road.from != "Farm" and road.to != "Farm")
  expect driven(trip) == ["Elm", "Oak", "School"]
  expect prices(trip) == [0, 300, 300, 300, 0, 300, 300, 300]
}

test "with no riders there's no route" {
  trip = Trip { ..village(), families: [family("Ito", "Elm", 0)], roads: [] }
  expect driven(trip) == []
  expect fares_by_group(trip).all(fare => fare == no_drive)
}

test "the way back uses its own road if it has one" {
  var trip = Trip { ..village(), return_to: "Elm" }
  expect driven(trip) == ["Elm", "Farm", "Oak", "School", "Elm"]
  expect fares_by_group(trip)[1] == Fare { distance: 12, price: 600, tolls: 0 }
  trip.roads.push(road("School", "Elm", 7, 1.25))
  expect fares_by_group(trip)[1] == Fare { distance: 13, price: 775, tolls: 125 }
}

test "a group goes past another stop if that's cheaper than a toll" {
  var trip = village()
  trip.roads[1].distance = 3
  trip.roads[2].toll = 0.25
  expect fares_by_group(trip)[1] == Fare { distance: 6, price: 325, tolls: 25 }
  trip.roads[2].toll = 20
  expect fares_by_group(trip)[1] == Fare { distance: 7, price: 350, tolls: 0 }
}

test "a road that only a smaller group would take is needed too" {
  var trip = village()
  _ = trip.roads.remove(4)
  expect fares_by_group(trip) fails :missing_road("Farm", "School")
}

test "the running cost is rounded once, and half a cent goes up" {
  var trip = village()
  trip.running_costs.per_distance = 0.0025

  // The whole route's legs cost 2, 1.5 and 1 cents.
  expect prices(trip) == [0, 2, 2, 2, 5, 5, 5, 5]
  trip.running_costs.per_distance = 0.0007

  // The direct route costs 0.42 of a cent, and the whole route costs 1.26 cents.
  expect prices(trip) == [0, 0, 0, 0, 1, 1, 1, 1]
}
