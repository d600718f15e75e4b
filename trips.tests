import ./src/samples { family, road, village }

fn check_village_after(change: fn(edit Trip)) {
  var trip = village()
  change(edit trip)
  trip.check()
}

test "a trip whose parts agree is accepted" { village().check() }

test "each family has its own name, and one of them drove" {
  expect check_village_after(trip => trip.families[2].name = "Ito") fails :repeated_family("Ito")
  expect check_village_after(trip => trip.driver = "ito") fails :unknown_driver("ito")
  expect check_village_after(trip => trip.families = []) fails :unknown_driver("Ito")
}

test "each stop is listed once, and is needed only if it has riders" {
  expect check_village_after(trip => trip.pickup_order.push("Elm")) fails :repeated_stop("Elm")
  expect check_village_after(trip => trip.families[1].stop = "Ash") fails :not_picked_up(
    "Diaz",
    "Ash",
  )
  check_village_after(trip => trip.families[1] = family("Diaz", "Ash", 0))
}

test "a road joins two known places, and is listed once in each direction" {
  expect check_village_after(trip => trip.roads.push(road("oak", "Elm", 3))) fails :unknown_place(
    "oak"
  )
  expect check_village_after(trip => trip.roads.push(road("Oak", "elm", 3))) fails :unknown_place(
    "elm"
  )
  expect check_village_after(trip => trip.roads.push(road("Elm", "Oak", 3))) fails :repeated_road(
    "Elm",
    "Oak",
  )
  check_village_after(trip => trip.roads.push(road("Oak", "Elm", 3)))
}

test "a road from a place to itself has to be free" {
  expect check_village_after(trip => trip.roads.push(road("Oak", "Oak", 1))) fails :road_to_itself(
    "Oak"
  )
  expect check_village_after(
    trip => trip.roads.push(road("Oak", "Oak", 0, 1))
  ) fails :road_to_itself("Oak")
  check_village_after(trip => trip.roads.push(road("Oak", "Oak", 0)))
}

test "a number or a name that's out of range is refused as it's read" {
  text = json.encode(village())
  expect json.decode_strict<Trip>(text) == village()
  (good, bad, place) = each(
    (`"riders":1`, `"riders":-1`, "families[0].riders"),
    (`"distance":8.000`, `"distance":-8`, "roads[0].distance"),
    (`"distance":8.000`, `"distance":100000.001`, "roads[0].distance"),
    (`"toll":0.00`, `"toll":0.005`, "roads[0].toll"),
    (`"toll":0.00`, `"toll":-1`, "roads[0].toll"),
    (`"per_distance":0.5000`, `"per_distance":-0.5`, "running_costs.per_distance"),
    (`"riders":1`, `"riders":10001`, "families[0].riders"),
    (`"distance":8.000`, `"distance":8.0001`, "roads[0].distance"),
    (`"toll":0.00`, `"toll":1000000000.01`, "roads[0].toll"),
    (`"per_distance":0.5000`, `"per_distance":0.50001`, "running_costs.per_distance"),
    (`"per_distance":0.5000`, `"per_distance":100000.0001`, "running_costs.per_distance"),
    (`"per_rider":0.00`, `"per_rider":-1`, "running_costs.per_rider"),
    (`"parking":0.00`, `"parking":-1`, "parking"),
    (`"parking":0.00`, `"parking":1.005`, "parking"),
    (`"parking":0.00`, `"parking":1000000000.01`, "parking"),
    (`"extras":[]`, `"extras":[{"name":"Refund","cost":-1}]`, "families[0].extras[0].cost"),
    (`"Berg"`, `" "`, "families[2].name"),
  )
  _ = json.decode_strict<Trip>(text.replace(good, bad)) catch e {
    expect e.path == place
    return
  }

  panic("{bad} was accepted")
}
