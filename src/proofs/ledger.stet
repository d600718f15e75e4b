part of ledger

// An amount that's put down to a name is counted for just one family.
proof fn counted_once(balances: [Balance], name: Name, cents: Int) {
  require balances.all_distinct(each => each.family)
  claim balances.sum(each => if name == each.family { cents } else { 0 })
    == if balances.any(each => each.family == name) { cents } else { 0 }
}

// If each item is wholly divided among the members, their totals add up to that of the items.
proof fn divided_in_full<M: Exact, T: Exact>(
  members: [M],
  items: [T],
  part: fn(T, M) -> Int,
  whole: fn(T) -> Int,
) {
  require every item in items { members.sum(member => part(item, member)) == whole(item) }
  claim members.sum(member => items.sum(item => part(item, member))) == items.sum(whole)

  if items.last() is some(last) {
    earlier = items[..items.size - 1]
    divided_in_full(members, earlier, part, whole)
  }
}

// Each run's cost is one family's credit and is all shared out, and each payment has two sides.
proof fn balances_add_up(term: Term, runs: [SettledRun], balances: [Balance]) {
  require term.has_sound_names(), every run in runs { is_shared_in_full(term, run) }
  require balances.size == term.families.size
  require every i, each in balances {
    each.family == term.families[i].name and is_balance_of(i, runs, term.payments, each)
  }

  claim balances.sum(each => each.balance.units) == 0

  costs = runs.sum(run => cost_cents(run))
  payments_total = term.payments.sum(made => made.amount.units)
  prove balances.sum(each => each.shares.units) == costs by {
    members = range_list(0, balances.size)
    divided_in_full(members, runs, (run, i) => share_cents(run, i), run => cost_cents(run))
    prove balances.sum(each => each.shares.units) == members.sum(i => balances[i].shares.units)
  }

  prove balances.sum(each => each.drove.units) == costs by {
    prove every run in runs {
      balances.sum(each => driven_cents(run, each.family)) == cost_cents(run)
    } by {
      counted_once(balances, settlement_of(run).driver, cost_cents(run))
    }

    divided_in_full(
      balances,
      runs,
      (run, each) => driven_cents(run, each.family),
      run => cost_cents(run),
    )
  }

  prove balances.sum(each => each.sent.units) == payments_total by {
    prove every made in term.payments {
      balances.sum(each => sent_cents(made, each.family)) == made.amount.units
    } by {
      counted_once(balances, made.from, made.amount.units)
    }

    divided_in_full(
      balances,
      term.payments,
      (made, each) => sent_cents(made, each.family),
      made => made.amount.units,
    )
  }

  prove balances.sum(each => each.received.units) == payments_total by {
    prove every made in term.payments {
      balances.sum(each => received_cents(made, each.family)) == made.amount.units
    } by {
      counted_once(balances, made.to, made.amount.units)
    }

    divided_in_full(
      balances,
      term.payments,
      (made, each) => received_cents(made, each.family),
      made => made.amount.units,
    )
  }

  totals_make_balances(balances)
}

proof fn totals_make_balances(balances: [Balance]) {
  require every each in balances {
    each.balance == each.drove + each.sent - each.shares - each.received
  }

  claim balances.sum(each => each.balance.units)
    == balances.sum(each => each.drove.units)
      + balances.sum(each => each.sent.units)
      - balances.sum(each => each.shares.units)
      - balances.sum(each => each.received.units)
}

proof fn parts_stay_within<T: Exact>(items: [T], part: fn(T) -> Int, whole: fn(T) -> Int) {
  require every item in items { 0 <= part(item) <= whole(item) }
  claim every n in 0..=items.size { 0 <= items[..n].sum(part) <= items.sum(whole) }
}

proof fn filter_keeps_road(term: Term, roads: [Road], from: Name, to: Name) {
  require term.can_visit(from), term.can_visit(to)
  claim roads
      .filter(road => term.can_visit(road.from) and term.can_visit(road.to))
      .first_where(road => road.from == from and road.to == to)
    == roads.first_where(road => road.from == from and road.to == to)
}

proof fn same_road_either_way(term: Term, trip: Trip, home: Bool, from: Name, to: Name) {
  require has_usable_roads(term, trip, home), term.can_visit(from), term.can_visit(to)

  spec road = road_taken(trip, from, to)
  spec driven = if home {
    road_taken(road_map(term), to, from)
  } else {
    road_taken(road_map(term), from, to)
  }

  claim road?.distance == driven?.distance and road?.toll == driven?.toll

  filter_keeps_road(term, term.roads, from, to)
  filter_keeps_road(term, term.roads, to, from)
}

proof fn first_leg_comes_off(trip: Trip, places: [Name]) {
  require places.size >= 2

  spec road = road_taken(trip, places[0], places[1])
  claim distance_along(trip, places)
    == (road?.distance.units else 0) + distance_along(trip, places[1..])
  claim tolls_along(trip, places) == (road?.toll.units else 0) + tolls_along(trip, places[1..])

  if places.size > 2 { first_leg_comes_off(trip, places[..places.size - 1]) }
}

proof fn same_length_either_way(term: Term, trip: Trip, home: Bool, places: [Name]) {
  require has_usable_roads(term, trip, home), every place in places { term.can_visit(place) }

  spec driven = if home { places.reversed() } else { places }
  claim distance_along(trip, places) == distance_along(road_map(term), driven)
  claim tolls_along(trip, places) == tolls_along(road_map(term), driven)

  if places.size >= 2 {
    last = places.size - 1
    same_length_either_way(term, trip, home, places[..last])
    same_road_either_way(term, trip, home, places[last - 1], places[last])
    first_leg_comes_off(road_map(term), places.reversed())
  }
}

// None of a family's four totals passes the limit, even partway through adding it up.
proof fn totals_stay_within_limit(term: Term, runs: [SettledRun], member: Int, family: Name) {
  spec payments = term.payments

  require is_within_limit(runs, payments), every run in runs { is_shared_in_full(term, run) }

  spec costs = runs.sum(run => cost_cents(run))
  spec payments_total = payments.sum(made => made.amount.units)
  claim costs >= 0 and payments_total >= 0
  claim every n in 0..=runs.size {
    0 <= runs[..n].sum(run => share_cents(run, member)) <= costs
      and 0 <= runs[..n].sum(run => driven_cents(run, family)) <= costs
  }

  claim every n in 0..=payments.size {
    0 <= payments[..n].sum(made => sent_cents(made, family)) <= payments_total
      and 0 <= payments[..n].sum(made => received_cents(made, family)) <= payments_total
  }

  parts_stay_within(runs, run => share_cents(run, member), run => cost_cents(run))
  parts_stay_within(runs, run => driven_cents(run, family), run => cost_cents(run))
  parts_stay_within(payments, made => sent_cents(made, family), made => made.amount.units)
  parts_stay_within(payments, made => received_cents(made, family), made => made.amount.units)
}
