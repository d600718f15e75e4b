// What the parents supply about a whole term: what its runs have in common, each run, and the
// payments that they've already made.

pub module

import json { Json }
import ./src/wording { labeled_run }
import ./trips { Cost, Money, Name, Riders, Road, RunningCosts, Trip }

// The most that the runs' costs and the payments can add up to. It's more than the largest trip
// costs, and keeps every sum of balances exact in 64 bits.
pub const max_total: Money = 10_000_000_000_000_000

pub data Term {
  school: Name,
  pickup_order: List<Name>,
  running_costs: RunningCosts,
  families: Families,
  roads: List<Road>,
  runs: List<Run> = [],  // In order, since earlier runs decide who pays a tied cent.
  payments: List<Payment> = [],
}

pub type Families = List<Family> where it.size <= trips.max_families, "can't be more than eight"

// `riders` is the usual number, which a run may replace.
pub data Family { name: Name, stop: Name, riders: Riders }

pub data Run {
  label: Name,
  driver: Name,  // The run starts at this family's stop, and picks up there first.
  riders: Map<Text, Riders> = Map(),  // By family. One that isn't here rides as usual.
  extras: List<Extra> = [],
  parking: Cost = 0,
  pickup_order: List<Name>? = none,  // Replaces the term's.
  home: Bool = false,                // The whole route is driven backwards.
  round_trip: Bool = false,          // The route goes on from the school to the driver's stop.
}

pub data Extra { family: Name, name: Name, cost: Cost }

pub data Payment { from: Name, to: Name, amount: Cost }

pub Term is Json

// Why a term can't be settled.
pub data Problem { part: Part, fault: Fault }

// Runs and payments are numbered from 1.
pub type Part = whole_term | run(number: Int, label: Text) | payment(number: Int)

pub type Fault =
  | trip(trips.Problem)
  | repeated_label
  | unknown_family(Text)
  | too_many_extras(family: Text)
  | zero_payment
  | payment_to_self(Text)
  | total_too_large

pub Problem is Shown {
  fn text(self) -> Text {
    match @part {
      :whole_term => "{@fault}"
      :run(number, label) => "{labeled_run(number, label)}: {@fault}"
      :payment(number) => "payment {number}: {@fault}"
    }
  }
}

pub Fault is Shown {
  fn text(self) -> Text {
    match self {
      :trip(:unknown_place(place)) =>
        "a road leads to \"{place}\", which isn't a place in this term"
      :trip(problem) => "{problem}"
      :repeated_label => "an earlier run has the same label"
      :unknown_family(name) => "\"{name}\" isn't one of the families"
      :too_many_extras(name) => "\"{name}\" can't have more than a million extras"
      :zero_payment => "the amount can't be 0"
      :payment_to_self(name) => "\"{name}\" is both the payer and the receiver"
      :total_too_large =>
        "the runs and payments can't add up to more than {max_total.text().with_commas()}"
    }
  }
}

// What the balances rely on: each name is that of just one family.
internal spec fn Term.has_sound_names(self) -> Bool {
  @families.all_distinct(family => family.name)
    and @runs.all(run => @has_family(run.driver))
    and @payments.all(payment => @has_family(payment.from) and @has_family(payment.to))
}

// Refuses a term whose parts don't agree. What a run lacks as a trip, such as a road, is only found
// as it's settled.
internal fn Term.check(self) fails Problem {
  claim never panics
  claim if succeeds { @has_sound_names() }

  @check_common_parts() catch problem { fail Problem { part: :whole_term, fault: :trip(problem) } }

  var labels = Set<Text>()
  for at, run in @runs {
    if not labels.add(run.label) { fail @run_problem(at, :repeated_label) }
    @check_run(run) catch fault { fail @run_problem(at, fault) }
  }

  for at, payment in @payments {
    @check_payment(payment) catch fault { fail Problem { part: :payment(at + 1), fault } }
  }
}

internal fn Term.run_problem(self, at: Int, fault: Fault) -> Problem {
  Problem { part: :run(at + 1, @runs[at].label), fault }
}

fn Term.check_common_parts(self) fails trips.Problem {
  if trips.first_repeat(@families.map(family => family.name)) is some(name) {
    fail :repeated_family(name)
  }

  if trips.first_repeat(@pickup_order) is some(stop) { fail :repeated_stop(stop) }
  trips.check_roads_among(@roads, @places())
}

fn Term.check_run(self, run: Run) fails Fault {
  if not @has_family(run.driver) { fail :trip(:unknown_driver(run.driver)) }
  for name, _ in run.riders { @check_family(name) }
  for extra in run.extras { @check_family(extra.family) }
  if run.pickup_order is some(order) and trips.first_repeat(order) is some(stop) {
    fail :trip(:repeated_stop(stop))
  }
}

fn Term.check_payment(self, payment: Payment) fails Fault {
  @check_family(payment.from)
  @check_family(payment.to)
  if payment.from == payment.to { fail :payment_to_self(payment.from) }
  if payment.amount == 0 { fail :zero_payment }
}

fn Term.check_family(self, name: Str) fails Fault {
  if not @has_family(name) { fail :unknown_family(name) }
}

internal fn Term.has_family(self, name: Str) -> Bool {
  @families.any(family => family.name == name)
}

fn Term.places(self) -> Set<Text> {
  var places = Set<Text>()
  places.add(@school)
  for family in @families { places.add(family.stop) }
  for stop in @pickup_order { places.add(stop) }
  for run in @runs {
    if run.pickup_order is some(order) {
      for stop in order { places.add(stop) }
    }
  }

  places
}

// Returns the roads among the families' stops and the school, since no run goes anywhere else.
internal fn Term.usable_roads(self) -> List<Road> {
  @roads.filter(road => @can_visit(road.from) and @can_visit(road.to))
}

internal fn Term.can_visit(self, place: Str) -> Bool {
  place == @school or @families.any(family => family.stop == place)
}

// Returns a run as a single trip on some roads. A run home is the trip to school with every road
// turned around, so its route, and any road that it lacks, have to be turned back.
internal fn Term.trip(self, run: Run, roads: [Road]) -> Trip fails Fault {
  proved require @has_family(run.driver)
  claim never panics
  claim if succeeds {
    result.driver == run.driver
      and result.parking == run.parking
      and result.families.size == @families.size
      and every i, family in @families {
        result.families[i].name == family.name
          and result.families[i].stop == family.stop
          and result.families[i].riders == (run.riders.get(family.name) else family.riders)
      }
  }

  claim if succeeds {
    result.school == @school
      and @families.any(family => family.name == run.driver and family.stop == result.start)
      and result.return_to == (if run.round_trip { result.start } else { none })
      and result.roads.size == roads.size
      and every i, road in roads {
        result.roads[i]
          == if run.home { Road { ..road, from: road.to, to: road.from } } else { road }
      }
  }

  driver = @families.first_where(family => family.name == run.driver)
    else panic("a checked term knows its drivers")
  order = run.pickup_order else @pickup_order
  Trip {
    driver: driver.name,
    start: driver.stop,
    pickup_order: [driver.stop] + order.filter(stop => stop != driver.stop),
    school: @school,
    return_to: if run.round_trip { driver.stop } else { none },
    running_costs: @running_costs,
    parking: run.parking,
    families: @families.map(family => family.on(run)),
    roads: roads.map(road => if run.home {
      Road { ..road, from: road.to, to: road.from }
    } else {
      road
    }),
  }
}

fn Family.on(self, run: Run) -> trips.Family fails Fault {
  extras = run.extras
    .filter(extra => extra.family == @name)
    .map(extra => trips.Extra { name: extra.name, cost: extra.cost })
  trips.Family {
    name: @name,
    stop: @stop,
    riders: run.riders.get(@name) else @riders,
    extras: trips.Extras.of(extras) else fail :too_many_extras(@name),
  }
}
