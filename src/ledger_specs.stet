// The definitions that the claims in ledger.stet and its parts use. None of them is built.

part of ledger

// Runs

spec fn settlement_of(run: SettledRun) -> Settlement { run.settlement.value }

spec fn cost_cents(run: SettledRun) -> Int { settlement_of(run).cost.units }

// The spare cents that were paid before the run at a position.
spec fn paid_before(runs: [SettledRun], at: Int) -> SpareCents {
  if 0 < at <= runs.size { runs[at - 1].spare_cents_paid } else { no_spare_cents }
}

// Whether a run was settled as a single trip, after some spare cents, and its own were added to
// them.
spec fn is_settled_as_trip(term: Term, run: Run, paid: SpareCents, settled: SettledRun) -> Bool {
  opaque

  term.has_family(run.driver)
    and term.trip(run, term.usable_roads()) returns trip
    and carpool.settle_after(trip, paid) returns (single, spare_cents)
    and settled.label == run.label
    and settlement_of(settled).route
      == (if run.home { single.route.reversed() } else { single.route })
    and Settlement { ..settlement_of(settled), route: single.route } == single
    and every i in 0..paid.size { settled.spare_cents_paid[i] == paid[i] + spare_cents[i] }
}

// Whether one of the families drove the run, and their shares cover its cost.
spec fn is_shared_in_full(term: Term, run: SettledRun) -> Bool {
  settlement = settlement_of(run)
  term.has_family(settlement.driver)
    and 0 <= settlement.cost <= max_total
    and settlement.shares.size == term.families.size
    and settlement.shares.sum(share => share.total.units) == settlement.cost.units
    and every share in settlement.shares { 0 <= share.total <= settlement.cost }
}

// Whether the run has each family's riders and bill, and charges nobody who was absent.
spec fn lists_each_family(term: Term, run: SettledRun) -> Bool {
  shares = settlement_of(run).shares
  shares.size == term.families.size
    and run.riders.size == shares.size
    and every i, share in shares {
      share.family == term.families[i].name and (run.riders[i] > 0 or share.total == 0)
    }
}

// Roads

// A trip that has only the term's roads, just as they were listed, to measure a route on.
spec fn road_map(term: Term) -> Trip {
  Trip {
    driver: term.school,
    start: term.school,
    pickup_order: [],
    school: term.school,
    running_costs: term.running_costs,
    families: [],
    roads: term.roads,
  }
}

spec fn is_measured_as_driven(term: Term, settlement: Settlement) -> Bool {
  settlement.distance.units == distance_along(road_map(term), settlement.route)
    and settlement.shares.sum(share => share.for_tolls.units)
      == tolls_along(road_map(term), settlement.route)
}

// Whether the trip has the term's usable roads, turned around if it's for a run home.
spec fn has_usable_roads(term: Term, trip: Trip, home: Bool) -> Bool {
  usable = term.roads.filter(road => term.can_visit(road.from) and term.can_visit(road.to))
  trip.roads.size == usable.size and every i, road in usable { trip.roads[i] == turned(road, home) }
}

spec fn turned(road: Road, home: Bool) -> Road {
  if home { Road { ..road, from: road.to, to: road.from } } else { road }
}

// Twins

// Whether two families are neighbors on every run: they have the same stop, and equal riders.
spec fn are_twins(term: Term, a: Family, b: Family) -> Bool {
  a.stop == b.stop and every run in term.runs {
    (run.riders.get(a.name) else a.riders) == (run.riders.get(b.name) else b.riders)
  }
}

// What a family's shares of some runs come to before extras, in cents.
spec fn total_ride_cents(runs: [SettledRun], member: Int) -> Int {
  runs.sum(run => if settlement_of(run).shares.get(member) is some(share) {
    ride_cents(share)
  } else {
    0
  })
}

// Twins have the same exact values on each run, so only their spare cents set them apart.
spec fn twins_differ_by_spare_cents(term: Term, runs: [SettledRun]) -> Bool {
  paid = paid_before(runs, runs.size)
  every i, a in term.families {
    every j, b in term.families {
      if are_twins(term, a, b) {
        total_ride_cents(runs, i) - total_ride_cents(runs, j) == paid[i] - paid[j]
          and paid[i] - paid[j] <= 1
      }
    }
  }
}

// Balances and transfers

// Whether it has a family's totals for some runs and payments.
spec fn is_balance_of(member: Int, runs: [SettledRun], payments: [Payment], each: Balance) -> Bool {
  each.shares.units == runs.sum(run => share_cents(run, member))
    and each.drove.units == runs.sum(run => driven_cents(run, each.family))
    and each.sent.units == payments.sum(made => sent_cents(made, each.family))
    and each.received.units == payments.sum(made => received_cents(made, each.family))
    and each.balance == each.drove + each.sent - each.shares - each.received
}

spec fn share_cents(run: SettledRun, member: Int) -> Int {
  if settlement_of(run).shares.get(member) is some(share) { share.total.units } else { 0 }
}

spec fn driven_cents(run: SettledRun, family: Name) -> Int {
  if settlement_of(run).driver == family { cost_cents(run) } else { 0 }
}

spec fn sent_cents(payment: Payment, family: Name) -> Int {
  if payment.from == family { payment.amount.units } else { 0 }
}

spec fn received_cents(payment: Payment, family: Name) -> Int {
  if payment.to == family { payment.amount.units } else { 0 }
}

// What a family receives, less what it pays, in cents.
spec fn gain(transfers: [Transfer], family: Name) -> Int {
  transfers.sum(
    each => (if each.to == family { each.amount.units } else { 0 })
      - if each.from == family { each.amount.units } else { 0 }
  )
}

// Whether it's some amount from a family that owes to one that's owed.
spec fn repays(balances: [Balance], transfer: Transfer) -> Bool {
  transfer.amount > 0
    and balances.any(each => each.family == transfer.from and each.balance < 0)
    and balances.any(each => each.family == transfer.to and each.balance > 0)
}

spec fn is_within_limit(runs: [SettledRun], payments: [Payment]) -> Bool {
  runs.sum(run => cost_cents(run)) + payments.sum(made => made.amount.units) <= max_total.units
}

// Saved results

// Whether the runs and payments account for every balance, and the transfers clear them all. Then
// nothing that moved any money has been lost.
internal spec fn Ledger.fits_together(self) -> Bool {
  @balances.all_distinct(each => each.family)
    and @runs.all(run => is_run_among(@balances, run))
    and @payments.all(made => is_listed(@balances, made.from) and is_listed(@balances, made.to))
    and @transfers.all(transfer => repays(@balances, transfer))
    and every member, each in @balances {
      is_balance_of(member, @runs, @payments, each)
        and -max_total <= each.balance <= max_total
        and gain(@transfers, each.family) == each.balance.units
    }
}

spec fn is_run_among(balances: [Balance], run: SettledRun) -> Bool {
  settlement = settlement_of(run)
  is_listed(balances, settlement.driver)
    and settlement.shares.size == balances.size
    and run.riders.size == balances.size
    and settlement.shares.sum(share => share.total.units) == settlement.cost.units
    and every member, share in settlement.shares {
      share.family == balances[member].family and (run.riders[member] > 0 or share.total == 0)
    }
}

spec fn is_listed(balances: [Balance], family: Name) -> Bool {
  balances.any(each => each.family == family)
}
