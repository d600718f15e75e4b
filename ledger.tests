import ./src/samples {
  costliest_term, example_term, household, neighbors_term, payment, road, three_runs, village_term,
}

fn settled(term: Term) -> List<Settlement> { settle(term).runs.map(run => run.settlement.value) }

fn totals(run: Settlement) -> List<Money> { run.shares.map(share => share.total) }

fn problem_text(term: Term) -> Text {
  _ = settle(term) catch problem { return "{problem}" }
  panic("it was settled")
}

test "each run starts at its driver's stop, and has its own order, riders and extras" {
  [mon, tue, wed] = settled(village_term(three_runs())) else panic("there are three runs")
  expect mon.route == ["Elm", "Farm", "Oak", "School"]
  expect mon.cost == 10 and totals(mon) == [1.34, 1.33, 7.33]
  expect tue.route == ["Farm", "Oak", "Elm", "School"]
  expect tue.cost == 12.1 and totals(tue) == [4, 6.1, 2]
  expect tue.shares.map(share => share.for_tolls) == [0.33, 0.34, 0.33]
  expect wed.route == ["Oak", "Elm", "School"]
  expect wed.cost == 5 and totals(wed) == [3.5, 1.5, 0]
  expect wed.shares[2].waived_extras == [trips.Extra { name: "Snack", cost: 2 }]
}

test "a run home is driven backwards, on the roads that lead that way" {
  var term = village_term([
    Run { label: "One way", driver: "Ito", home: true },
    Run { label: "Both ways", driver: "Ito", home: true, round_trip: true },
  ])
  term.roads.append([
    road("School", "Elm", 6),
    road("School", "Farm", 10),
    road("School", "Oak", 4),
  ])
  [one_way, both_ways] = settled(term) else panic("there are two runs")
  expect one_way.route == ["School", "Oak", "Farm", "Elm"]
  expect one_way.cost == 9 and totals(one_way) == [1, 1, 7]
  expect both_ways.route == ["Elm", "School", "Oak", "Farm", "Elm"]
  expect both_ways.cost == 13 and totals(both_ways) == [2.34, 2.33, 8.33]
}

test "a tie between detours goes the same way on the run home as on the run there" {
  var term = village_term([
    Run { label: "There", driver: "Ito" },
    Run { label: "Back", driver: "Ito", home: true },
  ])
  for edit leg in term.roads { leg.toll = 0 }
  term.roads[1] = road("Elm", "Oak", 12, 1)
  term.roads[2] = road("Elm", "School", 6, 20)
  expect settled(term).map(run => totals(run)) == [[3, 3, 3], [3, 3, 3]]
  for run in settled(term) {
    expect run.shares.map(share => share.for_tolls) == [0, 0.5, -0.5]
  }
}

test "a round trip goes on from the school to the driver's stop" {
  run = settled(village_term([Run { label: "Mon", driver: "Diaz", round_trip: true }]))[0]
  expect run.route == ["Oak", "Elm", "Farm", "School", "Oak"] and run.cost == 14
}

test "neighbors take turns to pay the spare cent" {
  expect settled(neighbors_term(4)).map(run => totals(run))
    == [[0.34, 0.33, 0.33], [0.33, 0.34, 0.33], [0.33, 0.33, 0.34], [0.34, 0.33, 0.33]]
}

fn favors() -> Term {
  village_term([
    Run { label: "Favor", driver: "Berg", riders: Map.of_pairs([("Berg", 0), ("Ito", 0)]) },
    Run {
      label: "Empty",
      driver: "Ito",
      riders: Map.of_pairs([("Berg", 0), ("Ito", 0), ("Diaz", 0)]),
    },
  ])
}

test "a driver needs no riders, and a run with none at all costs nothing" {
  [favor, empty] = settled(favors()) else panic("there are two runs")
  expect favor.route == ["Farm", "Oak", "School"] and totals(favor) == [0, 6, 0]
  expect empty.route == [] and empty.cost == 0
}

fn without_farm_to_oak(runs: [Run]) -> Term {
  var term = village_term(runs)
  term.roads.retain(leg => (leg.from, leg.to) != ("Farm", "Oak"))
  term
}

test "a run needs only its own roads, and a missing one is named in the direction driven" {
  [mon, _, wed] = three_runs() else panic("there are three runs")
  expect totals(settled(without_farm_to_oak([wed]))[0]) == [3.5, 1.5, 0]
  expect problem_text(without_farm_to_oak([wed, mon]))
    == `run 2, "Mon": the distance from "Farm" to "Oak" is missing`
  expect problem_text(without_farm_to_oak([Run { ..mon, home: true }]))
    == `run 1, "Mon": the distance from "Oak" to "Farm" is missing`
}

test "a pickup order has to list each stop with riders, except the driver's" {
  var term = Term { ..village_term(three_runs()[..1]), pickup_order: ["Farm", "Oak"] }
  expect settled(term)[0].route == ["Elm", "Farm", "Oak", "School"]
  term.runs[0].pickup_order = []
  expect problem_text(term)
    == `run 1, "Mon": "Diaz" has riders at "Oak", which isn't in the pickup order`
}

test "a road to a stop that one run's order leaves out doesn't refuse that run" {
  var term = village_term(three_runs())
  term.pickup_order.push("Ash")
  term.roads.push(road("Ash", "School", 1))
  expect settle(term) == settle(village_term(three_runs()))
}

test "a term is checked before it's settled" {
  mon = three_runs()[0]
  expect settle(village_term([mon, mon])) fails Problem {
    part: :run(2, "Mon"),
    fault: :repeated_label,
  }
}

test "an unknown driver is refused before a bad payment, and that before a missing road" {
  var term = Term { ..without_farm_to_oak(three_runs()), payments: [payment("Diaz", "Ito", 0)] }
  term.runs[2].driver = "Kim"
  expect problem_text(term) == `run 3, "Wed": the driver, "Kim", isn't one of the families`
  term.runs[2].driver = "Diaz"
  expect problem_text(term) == "payment 1: the amount can't be 0"
  term.payments[0].amount = 5
  expect problem_text(term) == `run 1, "Mon": the distance from "Farm" to "Oak" is missing`
}

test "a family can have as many extras on a run as on a trip, and no more" {
  var term = village_term(three_runs()[..2])
  term.runs[1].extras.grow_by(1_000_000, terms.Extra { family: "Ito", name: "Pen", cost: 1 })
  expect totals(settled(term)[1]) == [1_000_004, 6.1, 2]
  term.runs[1].extras[0].family = "Ito"
  expect problem_text(term) == `run 2, "Tue": "Ito" can't have more than a million extras`
}

fn balances(term: Term) -> List<Money> { settle(term).balances.map(each => each.balance) }

test "a balance is what a family drove and sent, less its shares and what it received" {
  expect balances(village_term(three_runs())) == [1.16, -3.93, 2.77]
  expect settle(example_term()).balances == [
    Balance { family: "Ito", shares: 8.84, drove: 10, sent: 0, received: 5, balance: -3.84 },
    Balance { family: "Diaz", shares: 8.93, drove: 5, sent: 5, received: 0, balance: 1.07 },
    Balance { family: "Berg", shares: 9.33, drove: 12.1, sent: 0, received: 0, balance: 2.77 },
  ]
  expect balances(favors()) == [0, -6, 6]
}

test "neighbors are at most a cent apart after a thousand runs" {
  expect settle(neighbors_term(1000)).balances.map(each => each.shares) == [333.34, 333.33, 333.33]
}

test "the runs and payments can add up to the limit, and not a cent more" {
  var term = costliest_term()
  expect balances(term) == [max_total, -max_total]
  reason = "the runs and payments can't add up to more than 10,000,000,000,000,000.00"
  expect problem_text(Term { ..term, payments: [payment("Ito", "Diaz", 0.01)] })
    == "payment 1: {reason}"
  term.runs[0].extras = [terms.Extra { family: "Diaz", name: "Pen", cost: 0.01 }]
  expect problem_text(term) == "run 1000, \"Run 999\": {reason}"
}

fn who_pays(term: Term) -> List<Text> {
  settle(term).transfers.map(each => "{each.from} > {each.to} {each.amount}")
}

test "those who owe pay those who are owed" {
  expect who_pays(village_term(three_runs())) == ["Diaz > Ito 1.16", "Diaz > Berg 2.77"]
  expect who_pays(favors()) == ["Diaz > Berg 6.00"]
  expect who_pays(without_farm_to_oak(three_runs()[2..])) == ["Ito > Diaz 3.50"]
}

test "a family that overpays is paid back, and exact payments leave nothing to do" {
  expect who_pays(example_term()) == ["Ito > Diaz 1.07", "Ito > Berg 2.77"]
  exact = [payment("Diaz", "Ito", 1.16), payment("Diaz", "Berg", 2.77)]
  expect who_pays(village_term(three_runs(), exact)) == []
}

test "a term with only payments is cleared by the fewest transfers" {
  var term = village_term(
    [],
    [
      payment("Ito", "Berg", 5),
      payment("Ito", "Shah", 1),
      payment("Diaz", "Shah", 2),
      payment("Diaz", "Cole", 3),
    ],
  )
  term.families.append([household("Shah", "Oak"), household("Cole", "Oak")])
  expect balances(term) == [6, 5, -5, -3, -3]
  expect who_pays(term) == ["Berg > Diaz 5.00", "Shah > Ito 3.00", "Cole > Ito 3.00"]
}

test "recording one transfer may change the others" {
  var term = village_term(
    [],
    [
      payment("Ito", "Berg", 7),
      payment("Diaz", "Berg", 2),
      payment("Diaz", "Shah", 1),
      payment("Cole", "Shah", 7),
    ],
  )
  term.families.append([household("Shah", "Oak"), household("Cole", "Oak")])
  expect who_pays(term)
    == ["Berg > Ito 7.00", "Berg > Diaz 2.00", "Shah > Diaz 1.00", "Shah > Cole 7.00"]
  term.payments.push(payment("Berg", "Diaz", 2))
  expect who_pays(term) == ["Berg > Cole 7.00", "Shah > Ito 7.00", "Shah > Diaz 1.00"]
}

fn parking_items(run: Settlement) -> List<Money> { run.shares.map(share => share.for_parking) }

test "a family that's absent pays no parking" {
  term = village_term([
    Run { label: "Wed", driver: "Diaz", riders: Map.of_pairs([("Berg", 0)]), parking: 3 },
  ])
  run = settled(term)[0]
  expect run.cost == 8 and parking_items(run) == [1.5, 1.5, 0] and totals(run) == [5, 3, 0]
  expect who_pays(term) == ["Ito > Diaz 5.00"]
}

test "a driver with no riders gets all the parking back, unless nobody rode" {
  var term = favors()
  for edit run in term.runs { run.parking = 2.5 }
  [favor, empty] = settled(term) else panic("there are two runs")
  expect totals(favor) == [0, 8.5, 0] and empty.cost == 0
  expect who_pays(term) == ["Diaz > Berg 8.50"]
}

test "the families take turns to pay the odd cent for parking" {
  var term = village_term(List.filled_by(3, i => Run { label: "{i}", driver: "Ito", parking: 1 }))
  for edit leg in term.roads { leg.toll = 0 }
  expect settled(term).map(run => parking_items(run))
    == [[0.34, 0.33, 0.33], [0.33, 0.34, 0.33], [0.33, 0.33, 0.34]]
  expect settle(term).balances.map(each => each.shares) == [4, 4, 22]
  expect who_pays(term) == ["Diaz > Ito 4.00", "Berg > Ito 22.00"]
}

test "an odd cent for parking counts when a later run has a spare cent" {
  term = village_term([
    Run { label: "Mon", driver: "Berg", pickup_order: ["Oak", "Elm"], parking: 1 },
    Run { label: "Tue", driver: "Ito" },
  ])
  [mon, tue] = settled(term) else panic("there are two runs")
  expect mon.cost == 9 and parking_items(mon) == [0.34, 0.33, 0.33]
  expect totals(mon) == [4.34, 2.33, 2.33]
  expect tue.cost == 10 and totals(tue) == [1.33, 1.34, 7.33]
}

test "neighbors with parking end a term within a cent of each other" {
  var term = neighbors_term(1000)
  for edit run in term.runs { run.parking = 1 }
  expect settle(term).balances.map(each => each.shares) == [666.67, 666.67, 666.66]
}

test "a neighbor who has paid far fewer spare cents still isn't two ahead on one run" {
  var term = neighbors_term(7)
  for edit run in term.runs[..6] { (run.riders["Ito"], run.parking) = (0, 0.01) }
  term.runs[6].parking = 1
  expect settle(term).runs[5].spare_cents_paid[..3] == [0, 3, 3]
  expect totals(settled(term)[6]) == [0.67, 0.67, 0.66]
}
