# School carpool cost shares

A library that prices a school run and divides it among up to eight families, with a small command
that drives it. It prices the run for every group of families, and each family pays its Shapley
value: the cost that it adds, averaged over every order in which the families could have joined.
Then it adds an even part of any parking and each family's own riders and extras, and says what's due
to the driver. It can also settle a whole term of runs, and say who pays whom.

## The command

    stet build src/carpool/main.stet -o tmp/carpool
    tmp/carpool examples/monday.json           # a report for the parents
    tmp/carpool --json < examples/monday.json  # the same shares as JSON
    tmp/carpool --term examples/term.json      # a term's statements, or with --json its result

The report has a bill for each family, such as this one for the family at the far end:

    Berg
      Distance                  7.00
      Tolls                     0.33
      Riders                    0.25
      Due to Ito                7.58

It exits with 1 if the trip or term is refused, with 2 for a wrong option or input that can't be
read, and with 3 if its output was lost.

## A trip

[examples/monday.json](examples/monday.json) is a whole one.

| Field | What it holds |
|-|-|
| `driver` | The family that drove and paid. List a driver who has no child on board with 0 riders. |
| `start`, `school` | The places where the run begins and ends. |
| `return_to` | Optional: where the car goes after school, if that drive is shared too. |
| `pickup_order` | The stops, in order. Each one with riders has to be there, even if it's the start. |
| `running_costs` | `per_distance`, per mile or kilometer, and optionally a flat `per_rider`. |
| `parking` | Optional: what the driver paid to park. |
| `families` | Each one's `name`, `stop`, number of `riders`, and any `extras`, with a `name` and a `cost`. |
| `roads` | `from`, `to`, `distance` and any `toll`. One serves both ways, unless the way back is listed. |

**If the start has riders, list it first in the pickup order.** A single trip follows that order as
it's typed, so otherwise the car drives back for them, and everyone pays for that. With the order
Farm, Oak, Elm, the example costs 17.10 and not 15.10.

Since smaller groups skip stops, give a road:

- from the start to each stop that has riders,
- from each stop that has riders to every later one that has riders,
- from each stop that has riders to the school, and
- from the school to `return_to`, if there is one and anybody rides.

If one is missing, the error names it. A place needs no road to itself. You may list other roads,
which are checked like the rest, but one that no group would drive changes nobody's bill.

Parking is split evenly among the families with a child in the car, however many each has, and isn't
charged if nobody rides. Odd cents go one each to the families that are listed first, but a family is
passed over if that would put it two cents ahead of one with the same stop and riders. A bill shows
it as "Parking" unless it's 0, and every share in the result has `for_parking`.

## A term

[examples/term.json](examples/term.json) is a whole one. It gives `school`, `pickup_order`,
`running_costs`, `roads` and `families` once, as a trip does. A family has its usual `riders`, and no
extras. Then come any `runs`, in order, and any `payments` already made, each with `from`, `to` and
`amount`. A run has these fields, and needs only the first two:

| Field | What it holds |
|-|-|
| `label` | A name that no other run has. |
| `driver` | The family that drove and paid. The run starts at its stop, and picks up there first. |
| `riders` | This run's numbers by family, with 0 for absent. Other families ride as usual. |
| `extras` | Each one's `family`, `name` and `cost`. |
| `parking` | What the driver paid to park on this run. |
| `pickup_order` | Replaces the term's. |
| `round_trip` | If true, the route goes on from the school to the driver's stop. |
| `home` | If true, that whole route is driven backwards, and each road is priced in that direction. |

Each run is priced and divided as a single trip is, and needs only the roads that its own groups
would drive. But a tie for a spare cent goes to the family that has paid the fewest on earlier runs,
and then to the one that's listed first. Odd cents for parking go in that order too, and count as
spare cents on later runs.

The report has a statement for each family, and ends with the fewest transfers that clear every
balance, or with "Everyone is square."

    Berg      Share  Paid as driver
      Mon      7.33            0.00
      Tue      2.00           12.10
      In all   9.33           12.10
      Waived on Wed: Snack 2.00 for Berg, paid by Diaz
      Berg is owed 2.77

    Ito pays Diaz 1.07
    Ito pays Berg 2.77

**All families should use the newest list of transfers.** The list is worked out afresh from the
balances, so recording one transfer as a payment may change the others. If one family follows an old
list and another the new one, somebody may be paid twice and somebody else not at all.

An extra is waived if its family has nobody in the car. It gets a line in that family's statement and
in the driver's, once if they're the same. These lines come before the payments, and go by run, then
by the families' order, then as listed.

With `--json`, the result has:

- `runs`: each as a single trip's result, plus its `label` and a list of each family's `riders`.
- `payments`: those that the term lists.
- `balances`: each `family`, with its `shares`, the cost of the runs that it `drove`, the payments
  that it `sent` and `received`, and its `balance`, which is positive if it's owed.
- `transfers`: `from`, `to` and `amount`, by payer and then receiver, in the families' order.

The whole term is refused for whatever would refuse a trip, a blank or repeated label, an unknown
family, or a payment that's zero or to oneself. To keep the sums exact, it's also refused if its
runs' costs and its payments add up to more than 10,000,000,000,000,000. The refusal says which run
or payment is at fault, counting from 1:

    carpool: run 2, "Tue": "parking": must be 0 to 1000000000

## The library

In your own project, run `stet add DIR school/carpool`, where DIR is this folder. Then:

```stet
import school/carpool
import school/carpool/trips { Family, Road, RunningCosts, Trip }

fn main() {
  trip = Trip {
    driver: "Ito",
    start: "Elm",
    pickup_order: ["Elm", "Farm"],
    school: "School",
    running_costs: RunningCosts { per_distance: 0.5 },
    families: [
      Family { name: "Ito", stop: "Elm", riders: 1 },
      Family { name: "Berg", stop: "Farm", riders: 2 },
    ],
    roads: [
      Road { from: "Elm", to: "School", distance: 6 },
      Road { from: "Elm", to: "Farm", distance: 8 },
      Road { from: "Farm", to: "School", distance: 10 },
    ],
  }

  // Prints "Ito: 1.50" and "Berg: 7.50". It fails with a trips.Problem if the trip is refused.
  for share in carpool.settle(trip).shares { Console.print("{share.family}: {share.total}") }
}
```

trips.stet has the input, carpool.stet the result, and report.stet's `text` lays a result out.
For a term, pass a `terms.Term` to `ledger.settle`, and its result to `report.statements`. A run's
`Settlement` is `run.settlement.value`.

**Read JSON with `json.decode_strict`,** as the command does, which refuses an unknown field. Plain
`json.decode` skips one, so a toll that's misspelled as `"tolls"` is silently lost.

A term's result can be saved as JSON, and read back as a `ledger.Ledger` for the same statements.
`report.statements` fails with a `ledger.Mismatch` if the result's runs, payments, balances and
transfers don't fit together. That includes one saved before results had `riders` and `payments`,
unless its term had no runs or payments. Settle the term again to replace it.

[NOTES.md](NOTES.md) has the choices that were made where the spec is silent.

## What's proved, and what's only tested

These are proved of `carpool.settle`, for every trip. A term's rules come after them.

**Which trips are settled**

- A trip is settled just when it passes the checks on its families, stops and listed roads, and has
  every road asked for above. A refusal names a fault that the trip really has, or a needed road
  that it really lacks.
- No trip makes it panic or overflow, even with the largest numbers.

**What the run costs**

- The route goes from the start through each stop that has riders, in the pickup order, to the
  school and any `return_to`. It's empty if nobody rides.
- The distance is that of the roads along the route. The cost is that distance times the rate,
  rounded once, plus those roads' tolls, the riders, the extras that aren't waived and, if anybody
  rides, the parking.
- Each group of families is priced for distance and tolls alone, on the cheapest run that picks up
  its riders. That run keeps to the pickup order, and may pass other stops that have riders. A tie
  is settled as [NOTES.md](NOTES.md) says.
- If a trip is settled both with and without a road that no group would drive, the bills are the
  same.

**Who pays what**

- The shares add up to the trip's cost, to the cent.
- What a family pays for distance and tolls together is its Shapley value for those prices, rounded
  down, plus any spare cent. Spare cents go to those who lost the most by rounding, and in a tie to
  the family that's listed first. Only one set of amounts fits that rule.
- What it pays for tolls follows the same rule, for the tolls on each group's run. The tolls on the
  bills add up to those on the route, and if no listed road has a toll, no bill has one. A toll on
  a road that only a smaller group would drive can show as a charge on one bill and a credit on
  another.
- If anybody rides, the parking on the bills adds up to the fee, to the cent. Each family in the car
  pays the even part, rounded down, and at most one odd cent, so they're within a cent of each other.
- Those odd cents go to the families that are listed first, with one exception. A family that pays
  a spare cent on this trip waits its turn behind any with the same stop and riders that don't.
- Families with the same stop and number of riders are at most a cent apart, with their parking and
  before their extras.
- A family with nobody in the car pays nothing. Its extras are listed as waived, and nobody else's
  are.
- The driver is due the trip's cost less their own family's share. Each other family owes its share.
- No share is negative, or more than the trip's cost.
- A bill's items add up to its total, and it has only that family's riders and extras.

The proofs begin at a `Trip` and end at a `Settlement`. They don't cover time or memory. They define
a Shapley value for eight families, and fill up a smaller trip with families that add no cost. That
this equals the textbook formula for the real families alone is only tested, against a separate slow
model that has to give the very same settlement on generated trips.

**A term**

These are proved of `ledger.settle`. No term makes it panic or overflow, and if a term is settled:

- Each run is settled as a trip from the driver's stop, with that run's riders and parking, and a
  run home has that route backwards. It keeps the rules above, but for whose turn it is to pay a
  cent. That it uses the right running costs, pickup order and extras is only tested.
- Wherever those rules give a cent to the family that's listed first, a run gives it to the one that
  has paid the fewest spare cents on earlier runs, and then to the one that's listed first. Odd
  cents for parking count as spare cents paid, and cents from rounding the toll items don't.
- A run's distance and tolls are those of the term's roads along its route, in the direction driven.
- Two families with the same stop, and equal riders on every run, are at most a cent apart over the
  whole term, with parking and before extras.
- A balance is the cost of the runs that the family drove, plus the payments that it sent, less its
  shares and the payments that it received. The balances add up to zero.
- The transfers leave every family at exactly zero. Each goes from a family that owes to one that's
  owed, so nobody both pays and receives.
- Its result's parts fit together, so `report.statements` doesn't refuse it.

No result makes `report.statements` panic, wherever it came from. It gives statements just when the
parts fit together. That means, among other things, that each run has a share and a number of riders
for every family, the runs and payments account for every balance, and the transfers clear them all.
It can't tell if someone has edited a saved result so that it still fits, as by deleting a waived
extra or a run that cost nothing.

The ranges of numbers, the limit of eight families and the rule against blank names are checked at
run time, as a trip is read or built. JSON that breaks one is refused, and code that does so panics.

These are only tested:

- Which terms are refused, and that a refusal names the right run or payment.
- That no shorter list of transfers would do, against a separate slow search, and their order.
- That a trip has the same route and other items with parking as without it. The rules above for
  those don't mention parking, but no claim compares the two trips.
- Reading the JSON and writing it, and that a saved result gives the same statements.
- That every extra in a term is either charged, or shown in the statements as waived.
- The report, the statements, and the wording of each refusal.
- The command's options and exit codes, that it gets through the largest trip and the costliest
  term, and that 1,000 runs of eight families take under five seconds.
- That another project can add the library, and run the example above.
