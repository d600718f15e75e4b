// Settles a whole term of runs. Describe it as a `terms.Term`, and pass it to `settle`.

pub module

import format { Flat }
import json { Json }
import ./carpool { Settlement, SpareCents, no_spare_cents }
import ./terms { Fault, Problem, Run, Term }
import ./trips { Name, Riders, Road }

pub data Ledger { runs: List<SettledRun> }

pub data SettledRun {
  label: Name,
  settlement: Flat<Settlement>,                   // In JSON, its fields are beside the label.
  riders: List<Riders> = [],                      // One for each family.
  spare_cents_paid: SpareCents = no_spare_cents,  // On this run and those before it.
}

pub Ledger is Json

pub SettledRun is Json {
  skip riders
  skip spare_cents_paid
}

pub fn settle(term: Term) -> Ledger fails Problem {
  term.check()
  Ledger { runs: settle_runs(term) }
}

fn settle_runs(term: Term) -> List<SettledRun> fails Problem {
  roads = term.usable_roads()
  var runs = List<SettledRun>()
  for at, run in term.runs {
    paid = runs.last()?.spare_cents_paid else no_spare_cents
    runs.push(settle_run(term, run, roads, paid) catch fault { fail term.run_problem(at, fault) })
  }

  runs
}

fn settle_run(term: Term, run: Run, roads: [Road], paid: SpareCents) -> SettledRun fails Fault {
  trip = term.trip(run, roads)
  (settlement, spare_cents) = carpool.settle_after(trip, paid) catch problem {
    if run.home and problem is :missing_road(from, to) { fail :trip(:missing_road(to, from)) }
    fail :trip(problem)
  }

  route = if run.home { settlement.route.reversed() } else { settlement.route }
  SettledRun {
    label: run.label,
    settlement: Flat(Settlement { ..settlement, route }),
    riders: trip.families.map(family => family.riders),
    spare_cents_paid: List.filled_by(paid.size, i => Size(paid[i] + spare_cents[i])),
  }
}
