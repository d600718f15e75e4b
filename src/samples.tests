// Trips and helpers that several modules' tests share.
import json
import ../terms { Payment, Run, Term }
import ../trips { Cost, Distance, Family, Riders, Road, RunningCosts, Trip }

pub const monday_json: Str = embed "../examples/monday.json"
pub const term_json: Str = embed "../examples/term.json"

pub fn family(name: Str, stop: Str, riders: Riders = 1) -> Family { Family { name, stop, riders } }

pub fn road(from: Str, to: Str, distance: Distance, toll: Cost = 0) -> Road {
  Road { from, to, distance, toll }
}

// Ito drives from Elm, and passes Oak on the way to school. Farm is a long way off that road.
pub fn village() -> Trip {
  Trip {
    driver: "Ito",
    start: "Elm",
    pickup_order: ["Elm", "Farm", "Oak"],
    school: "School",
    running_costs: RunningCosts { per_distance: 0.5 },
    families: [family("Ito", "Elm"), family("Diaz", "Oak"), family("Berg", "Farm")],
    roads: [
      road("Elm", "Farm", 8),
      road("Elm", "Oak", 2),
      road("Elm", "School", 6),
      road("Farm", "Oak", 6),
      road("Farm", "School", 10),
      road("Oak", "School", 4),
    ],
  }
}

// The same village, where Diaz has two riders and each road to the school has a toll.
pub fn toll_village() -> Trip {
  var trip = village()
  trip.families[1].riders = 2
  trip.roads = trip.roads.map(leg => Road { ..leg, toll: if leg.to == "School" { 1 } else { 0 } })
  trip
}

// Three families at one stop, who share a drive that costs 1.00 before its toll.
pub fn three_neighbors(toll: Cost = 0) -> Trip {
  Trip {
    ..village(),
    families: [family("Ito", "Elm"), family("Diaz", "Elm"), family("Berg", "Elm")],
    roads: [road("Elm", "School", 2, toll)],
  }
}

pub fn village_term(runs: [Run], payments: [Payment] = []) -> Term {
  term_like(toll_village(), runs, payments)
}

// Ito drives the three neighbors each time, for 1.00.
pub fn neighbors_term(run_count: Int) -> Term {
  runs = List.filled_by(run_count, i => Run { label: "Run {i}", driver: "Ito" })
  term_like(three_neighbors(), runs)
}

fn term_like(trip: Trip, runs: [Run], payments: [Payment] = []) -> Term {
  Term {
    school: trip.school,
    pickup_order: trip.pickup_order,
    running_costs: trip.running_costs,
    families: trip.families.map(each => household(each.name, each.stop, each.riders)),
    roads: trip.roads,
    runs,
    payments,
  }
}

pub fn household(name: Str, stop: Str, riders: Riders = 1) -> terms.Family {
  terms.Family { name, stop, riders }
}

pub fn payment(from: Str, to: Str, amount: Cost) -> Payment { Payment { from, to, amount } }

// Each family drives once.
pub fn three_runs() -> List<Run> {
  [
    Run { label: "Mon", driver: "Ito" },
    Run {
      label: "Tue",
      driver: "Berg",
      pickup_order: ["Oak", "Elm"],
      extras: [terms.Extra { family: "Diaz", name: "Lunch", cost: 4.1 }],
    },
    Run {
      label: "Wed",
      driver: "Diaz",
      riders: Map.of_pairs([("Berg", 0)]),
      extras: [terms.Extra { family: "Berg", name: "Snack", cost: 2 }],
    },
  ]
}

// The term in examples/term.json.
pub fn example_term() -> Term { village_term(three_runs(), [payment("Diaz", "Ito", 5)]) }

// Each run costs 10,000,000,000,000 for Diaz's riders, so together they just reach a term's limit.
pub fn costliest_term() -> Term {
  Term {
    ..neighbors_term(1000),
    running_costs: RunningCosts { per_distance: 0, per_rider: 1_000_000_000 },
    families: [household("Ito", "Elm", 0), household("Diaz", "Elm", 10_000)],
  }
}

// Returns the path to every value inside some JSON. A step is a name, or an index from 0.
pub fn paths_in(node: json.Node) -> List<List<Text>> {
  var paths = List<List<Text>>()
  for member in node.as_object() else json.no_members {
    paths.append(paths_through(member.name, member.value))
  }

  for at, item in (node.as_list() else json.no_items).list() {
    paths.append(paths_through("{at}", item))
  }

  paths
}

fn paths_through(step: Str, node: json.Node) -> List<List<Text>> {
  start: List<Text> = [step]
  [start] + paths_in(node).map(rest => start + rest)
}
