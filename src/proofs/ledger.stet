part of ledger

// Whether one of the families drove the run, and their shares cover its cost.
spec fn is_paid_in_full(term: Term, run: SettledRun) -> Bool {
  settlement = run.settlement.value
  term.has_family(settlement.driver)
    and 0 <= settlement.cost <= max_total
    and settlement.shares.size == term.families.size
    and settlement.shares.sum(share => share.total.units) == settlement.cost.units
    and every share in settlement.shares { 0 <= share.total <= settlement.cost }
}

spec fn is_within_limit(runs: [SettledRun], payments: [Payment]) -> Bool {
  runs.sum(run => run.settlement.value.cost.units) + payments.sum(made => made.amount.units)
    <= max_total.units
}

// Twins have the same exact values on each run, so only their spare cents set them apart.
spec fn twins_differ_by_spare_cents(term: Term, runs: [SettledRun]) -> Bool {
  paid = paid_before(runs, runs.size)
  every i, a in term.families {
    every j, b in term.families {
      if are_twins(term, a, b) {
        rides(runs, i) - rides(runs, j) == paid[i] - paid[j] and paid[i] - paid[j] <= 1
      }
    }
  }
}

// An amount that's put down to a name is counted for just one family.
proof fn counted_once(balances: [Balance], name: Name, cents: Int) {
  require balances.all_distinct(each => each.family)
  claim balances.sum(each => if name == each.family { cents } else { 0 })
    == if balances.any(each => each.family == name) { cents } else { 0 }
}

// If each item is wholly divided among the members, their totals add up to that of the items.
proof fn divided_in_full<M: Exact, T: Exact>(
  members: [M],
  items: [T],
  part: fn(T, M) -> Int,
  whole: fn(T) -> Int,
) {
  require every item in items { members.sum(member => part(item, member)) == whole(item) }
  claim members.sum(member => items.sum(item => part(item, member))) == items.sum(whole)

  if items.last() is some(last) {
    earlier = items[..items.size - 1]
    divided_in_full(members, earlier, part, whole)
    prove members.sum(member => items.sum(item => part(item, member)))
      == members.sum(member => earlier.sum(item => part(item, member)))
        + members.sum(member => part(last, member))
  }
}

// Each run's cost is one family's credit and is all shared out, and each payment has two sides.
proof fn balances_add_up(term: Term, runs: [SettledRun], balances: [Balance]) {
  require term.has_sound_names(), every run in runs { is_paid_in_full(term, run) }
  require balances.size == term.families.size
  require every i, each in balances {
    each.family == term.families[i].name and is_balance_of(i, runs, term.payments, each)
  }

  claim balances.sum(each => each.balance.units) == 0

  costs = runs.sum(run => run.settlement.value.cost.units)
  paid = term.payments.sum(made => made.amount.units)
  prove balances.sum(each => each.shares.units) == costs by {
    members = range_list(0, balances.size)
    divided_in_full(
      members,
      runs,
      (run, i) => share_cents(run, i),
      run => run.settlement.value.cost.units,
    )
    prove balances.sum(each => each.shares.units) == members.sum(i => balances[i].shares.units)
  }

  prove balances.sum(each => each.drove.units) == costs by {
    prove every run in runs {
      balances.sum(each => driven_cents(run, each.family)) == run.settlement.value.cost.units
    } by {
      counted_once(balances, run.settlement.value.driver, run.settlement.value.cost.units)
    }

    divided_in_full(
      balances,
      runs,
      (run, each) => driven_cents(run, each.family),
      run => run.settlement.value.cost.units,
    )
  }

  prove balances.sum(each => each.sent.units) == paid by {
    prove every made in term.payments {
      balances.sum(each => sent_cents(made, each.family)) == made.amount.units
    } by {
      counted_once(balances, made.from, made.amount.units)
    }

    divided_in_full(
      balances,
      term.payments,
      (made, each) => sent_cents(made, each.family),
      made => made.amount.units,
    )
  }

  prove balances.sum(each => each.received.units) == paid by {
    prove every made in term.payments {
      balances.sum(each => received_cents(made, each.family)) == made.amount.units
    } by {
      counted_once(balances, made.to, made.amount.units)
    }

    divided_in_full(
      balances,
      term.payments,
      (made, each) => received_cents(made, each.family),
      made => made.amount.units,
    )
  }

  totals_make_balances(balances)
}

proof fn totals_make_balances(balances: [Balance]) {
  require every each in balances {
    each.balance == each.drove + each.sent - each.shares - each.received
  }

  claim balances.sum(each => each.balance.units)
    == balances.sum(each => each.drove.units)
      + balances.sum(each => each.sent.units)
      - balances.sum(each => each.shares.units)
      - balances.sum(each => each.received.units)
}

proof fn parts_stay_within<T: Exact>(items: [T], part: fn(T) -> Int, whole: fn(T) -> Int) {
  require every item in items { 0 <= part(item) <= whole(item) }
  claim every n in 0..=items.size { 0 <= items[..n].sum(part) <= items.sum(whole) }
}
