import ./src/samples { family, monday_json, road, three_neighbors, toll_village, village }

fn totals(trip: Trip) -> List<Money> { settle(trip).shares.map(share => share.total) }

test "the family at the far end pays for its detour, and the rest is split" {
  settlement = settle(village())
  expect settlement.route == ["Elm", "Farm", "Oak", "School"]
  expect settlement.distance == 18 and settlement.cost == 9
  expect totals(village()) == [1, 1, 7]
}

test "the driver gets the others' shares, and who drove changes nobody's share" {
  for (driver, dues) in [("Ito", [0, 1, 7]), ("Berg", [1, 1, 0])] {
    trip = Trip { ..village(), driver }
    expect totals(trip) == [1, 1, 7]
    expect settle(trip).shares.map(share => share.due_to_driver) == dues.map(due => Money(due))
    expect settle(trip).due_to_driver == Money(dues.sum())
  }
}

test "a driver with no riders gets the whole cost back" {
  var trip = village()
  trip.families[0].riders = 0
  expect totals(trip) == [0, 1.5, 7.5]
  expect settle(trip).due_to_driver == 9
}

test "the pickup order is followed as typed, even back to the start" {
  trip = Trip { ..json.decode_strict<Trip>(monday_json), pickup_order: ["Farm", "Elm", "Oak"] }
  settlement = settle(trip)
  expect settlement.route == ["Elm", "Farm", "Elm", "Oak", "School"]
  expect settlement.distance == 22 and settlement.cost == 17.1
  expect totals(trip) == [2.59, 5.93, 8.58, 0]
}

test "a misspelled toll is lost, unless the JSON is read strictly" {
  misspelled = monday_json.replace(`"toll"`, `"tolls"`)
  expect settle(json.decode<Trip>(monday_json)).cost == 15.1
  expect settle(json.decode<Trip>(misspelled)).cost == 14.1
  expect json.decode_strict<Trip>(misspelled) fails json.Error { path: "roads[3].tolls", .. }
}

test "a share lists distance, tolls, riders and extras" {
  var trip = village()
  trip.running_costs.per_rider = 0.25
  trip.roads[0].toll = 2
  trip.families[2].riders = 3
  trip.families[2].extras = [Extra { name: "Lunch", cost: 4.1 }, Extra { name: "Pen", cost: 0.5 }]
  settlement = settle(trip)
  expect settlement.cost == 16.85
  expect settlement.shares[2] == Share {
    family: "Berg",
    for_distance: 7,
    for_tolls: 2,
    for_riders: 0.75,
    extras: trip.families[2].extras,
    waived_extras: [],
    total: 14.35,
    due_to_driver: 14.35,
  }
}

test "a family with nobody in the car pays nothing, even for extras" {
  var trip = village()
  extras: List<Extra> = [Extra { name: "Booster seat", cost: 2 }]
  trip.families[2] = Family { name: "Berg", stop: "Farm", riders: 0, extras }
  settlement = settle(trip)
  expect totals(trip) == [1.5, 1.5, 0] and settlement.cost == 3
  expect settlement.shares[2].extras == [] and settlement.shares[2].waived_extras == extras
}

test "a run with no riders costs nothing" {
  var trip = village()
  for edit each_family in trip.families { each_family.riders = 0 }
  expect totals(trip) == [0, 0, 0] and settle(trip).cost == 0
}

test "neighbors stay within a cent when both distance and tolls need rounding" {
  trip = three_neighbors(toll: 1)
  expect totals(trip) == [0.67, 0.67, 0.66]
  expect settle(trip).shares.map(share => share.for_tolls) == [0.34, 0.33, 0.33]
}

test "earlier spare cents decide a tie, for the toll items too, and only a fare's are counted" {
  trip = three_neighbors(toll: 1)
  (settlement, spare_cents) = settle_after(trip, [2, 1, 0, 0, 0, 0, 0, 0])
  expect settlement.shares.map(share => share.total) == [0.66, 0.67, 0.67]
  expect settlement.shares.map(share => share.for_tolls) == [0.33, 0.33, 0.34]
  expect spare_cents == [0, 1, 1, 0, 0, 0, 0, 0]
}

test "nobody is paid to ride because their stop avoids a toll" {
  var trip = village()
  trip.families[2].riders = 0
  trip.roads[2].toll = 20
  expect totals(trip) == [1.5, 1.5, 0]
  expect settle(trip).shares.all(share => share.for_tolls == 0)
}

test "a detour that leaves a toll road is credited with the toll that it saves" {
  var trip = village()
  trip.families[1].riders = 0
  trip.roads[2].toll = 1
  expect totals(trip) == [2, 0, 7]
  expect settle(trip).shares.map(share => share.for_tolls) == [0.5, 0, -0.5]
}

fn tolls(trip: Trip) -> List<Money> { settle(trip).shares.map(share => share.for_tolls) }

test "a detour with the same price as the direct road doesn't change what's called tolls" {
  var trip = village()
  trip.roads[1].distance = 4
  trip.roads[2].toll = 1

  // Alone, Ito would pay 4.00 either way: 3.00 and the toll directly, or no toll by way of Oak.
  expect tolls(trip) == [0.34, -0.17, -0.17]
  trip.roads[2].toll = 1.01
  expect tolls(trip) == [0, 0, 0]
}

test "of two detours with the same price, a group takes the one that skips the later stop" {
  var trip = village()
  trip.roads[1] = road("Elm", "Oak", 12, 1)
  trip.roads[2].toll = 20

  // Alone, Ito would pay 9.00 by way of Farm, of Oak or of both. Only Elm to Oak has a toll, and
  // only Diaz's direct run takes that road, alone or with Ito.
  expect totals(trip) == [3, 3, 3]
  expect tolls(trip) == [0, 0.5, -0.5]
}

test "the spare cent goes to the family that lost the most, wherever it's listed" {
  var trip = village()
  trip.running_costs.per_distance = 0.01
  trip.roads[1].distance = 3
  trip.roads[2].distance = 5

  // The exact parts are 1 2/3, 2 2/3 and 13 2/3 cents, so the first two families pay a cent more.
  expect totals(trip) == [0.02, 0.03, 0.13]
  trip.roads[1].distance = 2

  // Now they're 1 2/3, 2 1/6 and 14 1/6 cents, and there's one spare cent.
  expect totals(trip) == [0.02, 0.02, 0.14]
  trip.families.reverse()
  expect totals(trip) == [0.14, 0.02, 0.02]
}

fn parking_items(trip: Trip) -> List<Money> { settle(trip).shares.map(share => share.for_parking) }

test "parking is split among families and not children, and is due to the driver" {
  trip = Trip { ..toll_village(), parking: 3 }
  expect parking_items(trip) == [1, 1, 1] and totals(trip) == [2.34, 2.33, 8.33]
  expect settle(trip).cost == 13 and settle(trip).due_to_driver == 10.66
}

test "the odd cents for parking go to the families that are listed first" {
  var trip = Trip { ..village(), parking: 1 }
  trip.families[1].riders = 2
  expect parking_items(trip) == [0.34, 0.33, 0.33] and totals(trip) == [1.34, 1.33, 7.33]
  trip.parking = 0.02
  expect parking_items(trip) == [0.01, 0.01, 0] and totals(trip) == [1.01, 1.01, 7]
}

test "parking isn't charged if nobody rides" {
  var trip = Trip { ..village(), parking: 2.5 }
  for edit each_family in trip.families { each_family.riders = 0 }
  expect totals(trip) == [0, 0, 0] and settle(trip).cost == 0 and settle(trip).due_to_driver == 0
}

test "neighbors stay within a cent when both the fare and the parking need rounding" {
  trip = Trip { ..three_neighbors(), parking: 1 }
  expect parking_items(trip) == [0.33, 0.34, 0.33] and totals(trip) == [0.67, 0.67, 0.66]
}

test "a family with no neighbor can pay both cents, and both are counted" {
  (settlement, spare_cents) = settle_after(Trip { ..toll_village(), parking: 1 }, no_spare_cents)
  expect settlement.shares.map(share => share.total) == [1.68, 1.66, 7.66]
  expect spare_cents == [2, 0, 0, 0, 0, 0, 0, 0]
}

// Ito has no child on board, and no road joins Elm, where the run starts, to the school.
fn favor() -> Trip {
  var trip = village()
  trip.pickup_order = ["Farm", "Oak"]
  trip.families = [family("Ito", "Elm", 0), family("Berg", "Farm"), family("Diaz", "Oak", 2)]
  trip.roads.retain(road => (road.from, road.to) != ("Elm", "School"))
  trip
}

test "if nobody gets in at the start, it needs no road to the school" {
  settlement = settle(favor())
  expect settlement.route == ["Elm", "Farm", "Oak", "School"]
  expect settlement.distance == 18 and settlement.cost == 9 and settlement.due_to_driver == 9
  expect totals(favor()) == [0, 7.5, 1.5]
}

test "a road that nobody would drive changes nothing" {
  var trip = favor()
  trip.roads.push(road("Elm", "School", 1, 5))
  expect settle(trip) == settle(favor())
}

test "a run with one stop needs only the roads to it and from it" {
  var trip = favor()
  trip.families[2].riders = 0
  trip.roads = [road("Elm", "Farm", 8), road("Farm", "School", 10)]
  settlement = settle(trip)
  expect settlement.route == ["Elm", "Farm", "School"] and settlement.distance == 18
  expect totals(trip) == [0, 9, 0]
}

test "a refusal names the missing road that a group would drive" {
  var trip = favor()
  trip.roads.retain(road => (road.from, road.to) != ("Farm", "School"))
  expect settle(trip) fails :missing_road("Farm", "School")
}

test "a rider at the start needs the road from there to the school" {
  var trip = Trip { ..favor(), pickup_order: ["Elm", "Farm", "Oak"] }
  trip.families[0].riders = 1
  expect settle(trip) fails :missing_road("Elm", "School")
}

test "a shared drive back to the start needs its road" {
  var trip = Trip { ..favor(), return_to: "Elm" }
  expect settle(trip) fails :missing_road("School", "Elm")
  trip.roads.push(road("School", "Elm", 6))
  expect settle(trip).distance == 24 and settle(trip).cost == 12
  expect totals(trip) == [0, 9, 3]
}

test "a shared drive to somewhere else needs no road between the start and the school" {
  var trip = Trip { ..favor(), return_to: "Work" }
  trip.roads.push(road("School", "Work", 2))
  expect settle(trip).distance == 20 and settle(trip).cost == 10
  expect totals(trip) == [0, 8, 2]
}

test "a trip is checked before it's priced" {
  expect settle(Trip { ..village(), driver: "Nobody" }) fails :unknown_driver("Nobody")
}

test "the largest numbers that a trip can hold don't overflow" {
  stops: List<Name> = ["A", "B", "C", "D", "E", "F", "G", "H"]
  extras = List.filled(1_000_000, Extra { name: "Gift", cost: 1_000_000_000 })
  var trip = Trip {
    driver: "A",
    start: "Start",
    pickup_order: stops,
    school: "School",
    return_to: "Start",
    running_costs: trips.RunningCosts { per_distance: 100_000, per_rider: 1_000_000_000 },
    parking: 1_000_000_000,
    families: stops.map(stop => Family { name: stop, stop, riders: 10_000, extras }),
    roads: [],
  }

  places = stops + ["Start", "School"]
  for from in places {
    for to in places {
      if from != to { trip.roads.push(road(from, to, 100_000, 1_000_000_000)) }
    }
  }

  // Ten legs at 11 billion and the parking are split evenly, and then come the riders and extras.
  expect totals(trip)
    == List.filled(8, Money(13_875_000_000 + 10_000_000_000_000 + 1_000_000_000_000_000))
}
