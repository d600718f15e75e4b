// Compares `ledger.settle` with a slow model on generated terms. The model is written from the
// ticket, and calls none of the library's code.
import random
import ../ledger { Balance }
import ./model { generated_parking, generated_trip, model_settlement_in_term, trip_with_ties }
import ./samples { household, payment }
import ../terms { Run, Term }
import ../trips { Money, Name, Trip }

// Takes its families and roads from a generated trip, so some roads differ by direction. The last
// family is often the first one's twin, with the same stop and the same riders on every run.
pub fn generated_term(seed: u64) -> Term {
  var rng = random.new(seed)
  trip = if rng.below(2) == 0 { generated_trip(seed) } else { trip_with_ties(seed) }
  var term = Term {
    school: trip.school,
    pickup_order: trip.pickup_order,
    running_costs: trip.running_costs,
    families: trip.families.map(each => household(each.name, each.stop, each.riders)),
    roads: trip.roads.filter(
      road => [road.from, road.to].all(end => end == trip.school or trip.pickup_order.has(end))
    ),
  }

  (last, has_twins) = (term.families.size - 1, rng.below(2) == 0)
  if has_twins {
    term.families[last] = terms.Family { ..term.families[0], name: "Twin" }
  }

  names = term.families.map(family => family.name)
  for i in 0..rng.below(9) {
    var run = Run { label: "Run {i}", driver: names[rng.below(names.size)] }
    (run.home, run.round_trip) = (rng.below(2) == 0, rng.below(2) == 0)
    for _ in 0..rng.below(3) { run.riders[names[rng.below(names.size)]] = rng.below(3) }
    if has_twins {
      run.riders["Twin"] = run.riders.get(names[0]) else term.families[0].riders
    }

    for _ in 0..rng.below(3) {
      cost = Money.units(rng.below(500))
      run.extras.push(terms.Extra { family: names[rng.below(names.size)], name: "Snack", cost })
    }

    if rng.below(2) == 0 {
      var order = copy term.pickup_order
      rng.shuffle(edit order)
      run.pickup_order = order
    }

    run.parking = generated_parking(edit rng)
    term.runs.push(run)
  }

  for _ in 0..rng.below(5) {
    (from, to) = (names[rng.below(names.size)], names[rng.below(names.size)])
    if from != to {
      term.payments.push(payment(from, to, Money.units(1 + rng.below(2000))))
    }
  }

  term
}

fn model_trip(term: Term, run: Run) -> Trip {
  var start: Name = "None", families = List<trips.Family>()
  for usual in term.families {
    if usual.name == run.driver { start = usual.stop }
    var family = trips.Family { name: usual.name, stop: usual.stop, riders: usual.riders }
    for name, riders in run.riders {
      if name == usual.name { family.riders = riders }
    }

    for extra in run.extras {
      if extra.family == usual.name {
        family.extras.push(trips.Extra { name: extra.name, cost: extra.cost })
      }
    }

    families.push(family)
  }

  var order = copy run.pickup_order else term.pickup_order
  order.sort_by(stop => stop != start)
  Trip {
    driver: run.driver,
    start,
    pickup_order: order,
    school: term.school,
    return_to: if run.round_trip { start } else { none },
    running_costs: term.running_costs,
    parking: run.parking,
    families,
    roads: term.roads,
  }
}

test "a term's runs and balances are exactly the model's" (seed: u64) {
  term = generated_term(seed)
  settled = ledger.settle(term)
  var paid = List.filled(term.families.size, 0), accounts = Map<Text, Balance>()
  for each in term.families {
    accounts[each.name] = Balance {
      family: each.name,
      shares: 0,
      drove: 0,
      sent: 0,
      received: 0,
      balance: 0,
    }
  }

  expect settled.runs.map(run => run.label) == term.runs.map(run => run.label)
  for i, run in term.runs {
    expected = model_settlement_in_term(model_trip(term, run), run.home, edit paid)
    expect settled.runs[i].settlement.value == expected
    accounts[run.driver].drove += expected.cost
    accounts[run.driver].balance += expected.due_to_driver
    for share in expected.shares {
      accounts[share.family].shares += share.total
      accounts[share.family].balance -= share.due_to_driver
    }
  }

  for made in term.payments {
    accounts[made.from].sent += made.amount
    accounts[made.from].balance += made.amount
    accounts[made.to].received += made.amount
    accounts[made.to].balance -= made.amount
  }

  expect settled.balances == accounts.values()
}

test "once the transfers are paid, everyone is square" (seed: u64) {
  var term = generated_term(seed)
  for each in ledger.settle(term).transfers {
    term.payments.push(payment(each.from, each.to, each.amount))
  }

  settled = ledger.settle(term)
  expect settled.balances.all(each => each.balance == 0) and settled.transfers.is_empty()
}

test "twins are never more than a cent apart, before extras" (seed: u64) {
  term = generated_term(seed)
  twin = term.families.find_where(family => family.name == "Twin") else return
  var gap: Money = 0
  for run in ledger.settle(term).runs {
    ride_costs =
      run.settlement.value.shares.map(share => share.total - share.extras.sum(each => each.cost))
    gap += ride_costs[0] - ride_costs[twin]
    expect gap.abs() <= 0.01
  }
}
