// Settles a whole term of runs. Describe it as a `terms.Term`, and pass it to `settle`.

pub module

import format { Flat }
import json { Json }
import ./carpool { Settlement, Share, SpareCents, no_spare_cents, ride_cents }
import ./src/clearing
import ./src/route_specs { distance_along, pickups, road_taken, tolls_along }
import ./src/wording { labeled_run }
import ./terms { Family, Fault, Payment, Problem, Run, Term, max_total }
import ./trips { Money, Name, Riders, Road, Trip }

part src/ledger_specs, src/mismatches, src/proofs/ledger

pub data Ledger {
  runs: List<SettledRun>,
  payments: List<Payment> = [],
  balances: List<Balance>,    // One for each of the term's families, in the same order.
  transfers: List<Transfer>,  // The fewest that clear the balances, by payer and then receiver.
}

pub data SettledRun {
  label: Name,
  settlement: Flat<Settlement>,  // In JSON, its fields are beside the label.
  riders: List<Riders> = [],     // One for each family.

  // The spare cents that each family has paid on this run and those before it. It's a working
  // count, which is kept because it decides the next run's ties, and the claims on `settle` say so
  // by naming it. No statement needs it, so the JSON leaves it out, and it's all zeros once read
  // back.
  spare_cents_paid: SpareCents = no_spare_cents,
}

internal fn SettledRun.driver(self) -> Str { @settlement.value.driver }

internal fn SettledRun.shares(self) -> [Share] { @settlement.value.shares }

fn SettledRun.cost(self) -> Money { @settlement.value.cost }

internal fn SettledRun.cost_if_driven_by(self, family: Str) -> Money {
  if @driver() == family { @cost() } else { 0 }
}

pub data Balance {
  family: Name,
  shares: Money,
  drove: Money,  // The whole cost of the runs that it drove.
  sent: Money,
  received: Money,
  balance: Money,  // Positive if the family is owed.
}

pub data Transfer { from: Name, to: Name, amount: Money }

// The JSON has to hold all that `report.statements` reads. An older result has no `payments` or
// `riders`. It can still be read, and `Ledger.check` finds what it lacks.
pub Ledger is Json
pub SettledRun is Json { skip spare_cents_paid }

pub fn settle(term: Term) -> Ledger fails Problem {
  // No term crashes it, even one with the largest numbers.
  claim never panics

  // Every run keeps the rules on `carpool.settle_after`, given the spare cents of those before it.
  claim if succeeds {
    result.runs.size == term.runs.size and every at, run in result.runs {
      is_settled_as_trip(term, term.runs[at], paid_before(result.runs, at), run)
    }
  }

  // A run's distance and tolls are those of the roads along its route, in the direction driven.
  claim if succeeds {
    every run in result.runs { is_measured_as_driven(term, settlement_of(run)) }
  }

  // Two families with the same stop and riders are at most a cent apart over the whole term.
  claim if succeeds {
    every i, a in term.families {
      every j, b in term.families {
        if are_twins(term, a, b) {
          total_ride_cents(result.runs, i) - total_ride_cents(result.runs, j) <= 1
        }
      }
    }
  }

  // A balance is what the family drove and sent, less its shares and what it received.
  claim if succeeds {
    result.balances.size == term.families.size and every i, each in result.balances {
      each.family == term.families[i].name and is_balance_of(i, result.runs, term.payments, each)
    }
  }

  // The balances add up to zero, and the transfers leave every family at exactly zero.
  claim if succeeds { result.balances.sum(each => each.balance.units) == 0 }
  claim if succeeds {
    every each in result.balances { gain(result.transfers, each.family) == each.balance.units }
  }

  // Only those who owe pay, and only those who are owed receive. So nobody does both.
  claim if succeeds {
    every transfer in result.transfers { repays(result.balances, transfer) }
  }

  claim if succeeds {
    every a in result.transfers {
      every b in result.transfers { a.from != b.to }
    }
  }

  // Its parts fit together, so `report.statements` won't refuse it.
  claim if succeeds { result.fits_together() }

  term.check()
  runs = settle_runs(term)
  check_total(term, runs)
  balances = List.filled_by(term.families.size, member => balance(term, runs, member))
  proof balances_add_up(term, runs, balances)
  Ledger { runs, payments: term.payments, transfers: transfers(balances), balances }
}

fn settle_runs(term: Term) -> List<SettledRun> fails Problem {
  proved require term.has_sound_names()
  claim never panics
  claim if succeeds {
    result.size == term.runs.size and every at, run in result {
      is_settled_as_trip(term, term.runs[at], paid_before(result, at), run)
    }
  }

  claim if succeeds {
    every run in result {
      is_shared_in_full(term, run) and lists_each_family(term, run)
    }
  }

  claim if succeeds {
    every run in result { is_measured_as_driven(term, settlement_of(run)) }
  }

  claim if succeeds { twins_differ_by_spare_cents(term, result) }

  roads = term.usable_roads()
  var runs = List<SettledRun>()
  for at, run in term.runs {
    invariant runs.size == at
    invariant every done, settled in runs {
      is_settled_as_trip(term, term.runs[done], paid_before(runs, done), settled)
    }

    invariant every settled in runs { is_shared_in_full(term, settled) }
    invariant every settled in runs { lists_each_family(term, settled) }
    invariant every settled in runs { is_measured_as_driven(term, settlement_of(settled)) }
    invariant every count in paid_before(runs, at) { count <= 2 * at }
    invariant twins_differ_by_spare_cents(term, runs)

    paid = runs.last()?.spare_cents_paid else no_spare_cents
    runs.push(settle_run(term, run, roads, paid) catch fault { fail term.run_problem(at, fault) })
  }

  runs
}

fn settle_run(term: Term, run: Run, roads: [Road], paid: SpareCents) -> SettledRun fails Fault {
  proved require term.has_family(run.driver), roads == term.usable_roads()
  proved require every count in paid { count < 2 * term.runs.size }
  claim never panics
  claim if succeeds {
    is_settled_as_trip(term, run, paid, result) and is_shared_in_full(term, result)
  }

  claim if succeeds {
    every i, count in paid { count <= result.spare_cents_paid[i] <= count + 2 }
  }

  claim if succeeds {
    every i, a in term.families {
      every j, b in term.families {
        if a.stop == b.stop
            and (run.riders.get(a.name) else a.riders) == (run.riders.get(b.name) else b.riders) {
          gap = result.spare_cents_paid[i] - result.spare_cents_paid[j]
          shares = settlement_of(result).shares
          ride_cents(shares[i]) - ride_cents(shares[j]) == gap - (paid[i] - paid[j])
            and gap <= max(paid[i] - paid[j], 1)
        }
      }
    }
  }

  claim if succeeds { is_measured_as_driven(term, settlement_of(result)) }
  claim if succeeds { lists_each_family(term, result) }

  trip = term.trip(run, roads)
  (settlement, spare_cents) = carpool.settle_after(trip, paid) catch problem {
    if run.home and problem is :missing_road(from, to) { fail :trip(:missing_road(to, from)) }
    fail :trip(problem)
  }

  // These two steps make the search for the third much shorter.
  prove term.can_visit(trip.start) and term.can_visit(trip.school)
  prove every stop in pickups(trip) { term.can_visit(stop) }
  prove every place in settlement.route { term.can_visit(place) }
  proof same_length_either_way(term, trip, run.home, settlement.route)
  route = if run.home { settlement.route.reversed() } else { settlement.route }
  SettledRun {
    label: run.label,
    settlement: Flat(Settlement { ..settlement, route }),
    riders: trip.families.map(family => family.riders),
    spare_cents_paid: List.filled_by(paid.size, i => Size(paid[i] + spare_cents[i])),
  }
}

fn check_total(term: Term, runs: [SettledRun]) fails Problem {
  proved require runs.size == term.runs.size, every run in runs { is_shared_in_full(term, run) }
  claim never panics
  claim succeeds == is_within_limit(runs, term.payments)

  var total: Money = 0
  for at, run in runs {
    invariant total.units == runs[..at].sum(each => cost_cents(each)) and 0 <= total <= max_total

    total += run.cost()
    if total > max_total { fail term.run_problem(at, :total_too_large) }
  }

  for at, payment in term.payments {
    total += payment.amount
    if total > max_total {
      fail Problem { part: :payment(at + 1), fault: :total_too_large }
    }
  }
}

fn balance(term: Term, runs: [SettledRun], member: Int) -> Balance {
  proved require 0 <= member < term.families.size, is_within_limit(runs, term.payments)
  proved require every run in runs { is_shared_in_full(term, run) }
  claim never panics
  claim result.family == term.families[member].name
    and is_balance_of(member, runs, term.payments, result)
  claim -max_total <= result.balance <= max_total

  family = term.families[member].name
  proof totals_stay_within_limit(term, runs, member, family)
  shares = runs.sum(run => run.shares()[member].total)
  drove = runs.sum(run => run.cost_if_driven_by(family))
  sent =
    term.payments.sum(payment => if payment.from == family { Money(payment.amount) } else { 0 })
  received =
    term.payments.sum(payment => if payment.to == family { Money(payment.amount) } else { 0 })
  Balance { family, shares, drove, sent, received, balance: drove + sent - shares - received }
}

fn transfers(balances: [Balance]) -> List<Transfer> {
  proved require balances.all_distinct(each => each.family)
  proved require clearing.are_balances(balances.map(each => each.balance.units))
  claim never panics
  claim every each in balances { gain(result, each.family) == each.balance.units }
  claim every transfer in result { repays(balances, transfer) }

  clearing.fewest_transfers(balances.map(each => each.balance.units)).map(transfer => Transfer {
    from: balances[transfer.from].family,
    to: balances[transfer.to].family,
    amount: Money.units(transfer.cents),
  })
}
