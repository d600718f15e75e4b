// Settles a whole term of runs. Describe it as a `terms.Term`, and pass it to `settle`.

pub module

import format { Flat }
import json { Json }
import ./carpool { Settlement, SpareCents, no_spare_cents }
import ./src/clearing
import ./terms { Fault, Payment, Problem, Run, Term, max_total }
import ./trips { Money, Name, Riders, Road }

pub data Ledger {
  runs: List<SettledRun>,
  payments: List<Payment> = [],
  balances: List<Balance>,    // One for each of the term's families, in the same order.
  transfers: List<Transfer>,  // The fewest that clear the balances, by payer and then receiver.
}

pub data SettledRun {
  label: Name,
  settlement: Flat<Settlement>,                   // In JSON, its fields are beside the label.
  riders: List<Riders> = [],                      // One for each family.
  spare_cents_paid: SpareCents = no_spare_cents,  // On this run and those before it.
}

pub data Balance {
  family: Name,
  shares: Money,
  drove: Money,  // The whole cost of the runs that it drove.
  sent: Money,
  received: Money,
  balance: Money,  // Positive if the family is owed.
}

pub data Transfer { from: Name, to: Name, amount: Money }

// The skipped fields are for the statements, and for breaking ties.
pub Ledger is Json { skip payments }

pub SettledRun is Json {
  skip riders
  skip spare_cents_paid
}

pub fn settle(term: Term) -> Ledger fails Problem {
  term.check()
  runs = settle_runs(term)
  check_total(term, runs)
  balances = List.filled_by(term.families.size, member => balance(term, runs, member))
  Ledger { runs, payments: term.payments, transfers: transfers(balances), balances }
}

fn settle_runs(term: Term) -> List<SettledRun> fails Problem {
  roads = term.usable_roads()
  var runs = List<SettledRun>()
  for at, run in term.runs {
    paid = runs.last()?.spare_cents_paid else no_spare_cents
    runs.push(settle_run(term, run, roads, paid) catch fault { fail term.run_problem(at, fault) })
  }

  runs
}

fn settle_run(term: Term, run: Run, roads: [Road], paid: SpareCents) -> SettledRun fails Fault {
  trip = term.trip(run, roads)
  (settlement, spare_cents) = carpool.settle_after(trip, paid) catch problem {
    if run.home and problem is :missing_road(from, to) { fail :trip(:missing_road(to, from)) }
    fail :trip(problem)
  }

  route = if run.home { settlement.route.reversed() } else { settlement.route }
  SettledRun {
    label: run.label,
    settlement: Flat(Settlement { ..settlement, route }),
    riders: trip.families.map(family => family.riders),
    spare_cents_paid: List.filled_by(paid.size, i => Size(paid[i] + spare_cents[i])),
  }
}

fn check_total(term: Term, runs: [SettledRun]) fails Problem {
  var total: Money = 0
  for at, run in runs {
    total += run.settlement.value.cost
    if total > max_total { fail term.run_problem(at, :total_too_large) }
  }

  for at, payment in term.payments {
    total += payment.amount
    if total > max_total {
      fail Problem { part: :payment(at + 1), fault: :total_too_large }
    }
  }
}

fn balance(term: Term, runs: [SettledRun], member: Int) -> Balance {
  family = term.families[member].name
  shares = runs.sum(run => run.settlement.value.shares[member].total)
  drove = runs.sum(run => run.paid_by(family))
  sent =
    term.payments.sum(payment => if payment.from == family { Money(payment.amount) } else { 0 })
  received =
    term.payments.sum(payment => if payment.to == family { Money(payment.amount) } else { 0 })
  Balance { family, shares, drove, sent, received, balance: drove + sent - shares - received }
}

internal fn SettledRun.paid_by(self, family: Str) -> Money {
  if @settlement.value.driver == family { @settlement.value.cost } else { 0 }
}

fn transfers(balances: [Balance]) -> List<Transfer> {
  clearing.fewest_transfers(balances.map(each => each.balance.units)).map(transfer => Transfer {
    from: balances[transfer.from].family,
    to: balances[transfer.to].family,
    amount: Money.units(transfer.cents),
  })
}
