# School carpool cost shares

When parents share a school run, what should the family at the far end pay? An even split makes the
others pay for its detour. This library has each family pay for the cost that it adds, and says
what's due to the driver. It settles a single trip or a whole term of runs, for up to eight
families, and comes with a small command.

## How the cost is divided

What a family adds depends on who is already in the car. So the library works out the *fare*, which
is the running cost plus the tolls, for every possible group of the families. Each family pays the
amount that it adds to the fare, averaged over every order in which the families could have joined.
That average is called its *Shapley value*.

An average is seldom a whole number of cents. Each one is rounded down, and the few cents of the
fare that are left over are the *spare cents*. The families whose amounts lost the most by rounding
pay one each. In a tie, the family that's listed first pays.

Parking is split evenly among the families with a child in the car, however many each has, and isn't
charged if nobody rides. Any cents that are left over are the *odd cents*, and the families that are
listed first pay one each. But a family is passed over if that would put it two cents ahead of a
*neighbor*, which here means a family with the same stop and the same number of riders.

Last, each family pays any flat cost for its riders, and for its own extras, such as a lunch that
the driver bought. A family with nobody in the car pays nothing, and its extras are waived.

## Settling a trip with the command

Build the command in this folder:

    stet build src/carpool/main.stet -o tmp/carpool

In [examples/monday.json](examples/monday.json), Ito drives from Elm. Diaz lives at Oak, which is on
the way to school, and Berg lives far out at Farm. Shah has nobody in the car today.

```json
{
  "driver": "Ito",
  "start": "Elm",
  "pickup_order": ["Elm", "Farm", "Oak"],
  "school": "School",
  "running_costs": { "per_distance": 0.50, "per_rider": 0.25 },
  "families": [
    { "name": "Ito", "stop": "Elm", "riders": 1 },
    { "name": "Diaz", "stop": "Oak", "riders": 2, "extras": [{ "name": "Lunch", "cost": 4.10 }] },
    { "name": "Berg", "stop": "Farm", "riders": 1 },
    { "name": "Shah", "stop": "Oak", "riders": 0 }
  ],
  "roads": [
    { "from": "Elm", "to": "Farm", "distance": 8 },
    { "from": "Elm", "to": "Oak", "distance": 2 },
    { "from": "Farm", "to": "Oak", "distance": 6 },
    { "from": "Elm", "to": "School", "distance": 6, "toll": 1.00 },
    { "from": "Farm", "to": "School", "distance": 10, "toll": 1.00 },
    { "from": "Oak", "to": "School", "distance": 4, "toll": 1.00 }
  ]
}
```

Berg pays 6.00 for the detour to Farm, and the three families that ride split the 3.00 that the
direct drive would cost. Each pays a third of the toll, and Ito, who is listed first, has it rounded
up.

```console
$ tmp/carpool examples/monday.json
Ito drove Elm > Farm > Oak > School, a distance of 18.

Ito
  Distance                  1.00
  Tolls                     0.34
  Riders                    0.25
  Own share, already paid   1.59

Diaz
  Distance                  1.00
  Tolls                     0.33
  Riders                    0.50
  Extra: Lunch              4.10
  Due to Ito                5.93

Berg
  Distance                  7.00
  Tolls                     0.33
  Riders                    0.25
  Due to Ito                7.58

Shah
  Due to Ito                0.00

Trip cost                  15.10
Due to Ito in all          13.51
```

Add `--json` to get the same result as JSON. With no file, the command reads standard input. It
exits with 1 if the trip or term is refused, with 2 for a wrong option or input that can't be read,
and with 3 if its output was lost.

### What a trip holds

| Field | What it holds |
|-|-|
| `driver` | The family that drove and paid. List a driver who has no child on board with 0 riders. |
| `start`, `school` | The places where the run begins and ends. |
| `return_to` | Optional: where the car goes after school, if that drive is shared too. |
| `pickup_order` | The stops, in order. Each one with riders has to be there, even if it's the start. |
| `running_costs` | `per_distance`, per mile or kilometer, and optionally a flat `per_rider`. |
| `parking` | Optional: what the driver paid to park. |
| `families` | Each one's `name`, `stop`, number of `riders`, and any `extras`, with a `name` and a `cost`. |
| `roads` | `from`, `to`, `distance` and any `toll`. One serves both ways, unless the way back is listed. |

**If the start has riders, list it first in the pickup order.** A single trip follows that order as
it's typed, so otherwise the car drives back for them, and everyone pays for that. With the order
Farm, Oak, Elm, the example costs 17.10 and not 15.10.

Since smaller groups skip stops, give a road:

- from the start to each stop that has riders,
- from each stop that has riders to every later one that has riders,
- from each stop that has riders to the school, and
- from the school to `return_to`, if there is one and anybody rides.

If one is missing, the error names it. A place needs no road to itself. You may list other roads,
which are checked like the rest, but one that no group would drive changes nobody's bill.

A bill has a line for "Parking" unless it's 0, and every share in the JSON has `for_parking`.

## Settling a term with the command

A term is a list of runs, which different families may drive, and of the payments that they've made
so far. [examples/term.json](examples/term.json) has the same roads as the trip above, and no cost
per rider. Ito, Berg and Diaz each drive once:

```json
  "runs": [
    { "label": "Mon", "driver": "Ito" },
    {
      "label": "Tue",
      "driver": "Berg",
      "pickup_order": ["Oak", "Elm"],
      "extras": [{ "family": "Diaz", "name": "Lunch", "cost": 4.10 }]
    },
    {
      "label": "Wed",
      "driver": "Diaz",
      "riders": { "Berg": 0 },
      "extras": [{ "family": "Berg", "name": "Snack", "cost": 2.00 }]
    }
  ],
  "payments": [{ "from": "Diaz", "to": "Ito", "amount": 5.00 }]
```

The report has a statement for each family. It ends with the fewest transfers that clear every
balance, or with "Everyone is square." Here are the last statement and the transfers:

```console
$ tmp/carpool --term examples/term.json | tail -n 9
Berg      Share  Paid as driver
  Mon      7.33            0.00
  Tue      2.00           12.10
  In all   9.33           12.10
  Waived on Wed: Snack 2.00 for Berg, paid by Diaz
  Berg is owed 2.77

Ito pays Diaz 1.07
Ito pays Berg 2.77
```

**All families should use the newest list of transfers.** The list is worked out afresh from the
balances, so recording one transfer as a payment may change the others. If one family follows an old
list and another the new one, somebody may be paid twice and somebody else not at all.

An extra is waived if its family has nobody in the car. It gets a line in that family's statement
and in the driver's, once if they're the same. These lines come before the payments, and go by run,
then by the families' order, then as listed.

### What a term holds

A term gives `school`, `pickup_order`, `running_costs`, `roads` and `families` once, as a trip does.
A family has its usual `riders`, and no extras. Then come any `runs`, in order, and any `payments`,
each with `from`, `to` and `amount`. A run has these fields, and needs only the first two:

| Field | What it holds |
|-|-|
| `label` | A name that no other run has. |
| `driver` | The family that drove and paid. The run starts at its stop, and picks up there first. |
| `riders` | This run's numbers by family, with 0 for absent. Other families ride as usual. |
| `extras` | Each one's `family`, `name` and `cost`. |
| `parking` | What the driver paid to park on this run. |
| `pickup_order` | Replaces the term's. |
| `round_trip` | If true, the route goes on from the school to the driver's stop. |
| `home` | If true, that whole route is driven backwards, and each road is priced in that direction. |

Each run is priced and divided as a single trip is, and needs only the roads that its own groups
would drive. But a tie for a spare cent goes to the family that has paid the fewest on earlier runs,
and then to the one that's listed first. Odd cents for parking go in that order too, and count as
spare cents on later runs.

The whole term is refused for whatever would refuse a trip, a blank or repeated label, an unknown
family, or a payment that's zero or to oneself. To keep the sums exact, it's also refused if its
runs' costs and its payments add up to more than 10,000,000,000,000,000. The refusal says which run
or payment is at fault, counting from 1:

    carpool: run 2, "Tue": "parking": must be 0 to 1000000000

### A term's result

With `--json`, the result has four lists:

- `runs` has each run as a single trip's result, plus its `label` and each family's `riders`.
- `payments` has those that the term lists.
- `balances` has each `family`, with its `shares`, the cost of the runs that it `drove`, the
  payments that it `sent` and `received`, and its `balance`, which is positive if it's owed.
- `transfers` has a `from`, a `to` and an `amount` for each transfer. They go by payer and then by
  receiver, in the families' order.

## Using the library

In your own project, run `stet add DIR school/carpool`, where DIR is this folder. To settle a trip,
pass a `trips.Trip` to `carpool.settle`:

```stet
import school/carpool
import school/carpool/trips { Family, Road, RunningCosts, Trip }

fn main() {
  trip = Trip {
    driver: "Ito",
    start: "Elm",
    pickup_order: ["Elm", "Farm"],
    school: "School",
    running_costs: RunningCosts { per_distance: 0.5 },
    families: [
      Family { name: "Ito", stop: "Elm", riders: 1 },
      Family { name: "Berg", stop: "Farm", riders: 2 },
    ],
    roads: [
      Road { from: "Elm", to: "School", distance: 6 },
      Road { from: "Elm", to: "Farm", distance: 8 },
      Road { from: "Farm", to: "School", distance: 10 },
    ],
  }

  // Prints "Ito: 1.50" and "Berg: 7.50". It fails with a trips.Problem if the trip is refused.
  for share in carpool.settle(trip).shares { Console.print("{share.family}: {share.total}") }
}
```

The result is a `carpool.Settlement`, and `report.text` lays it out as the command does.

To settle a term, pass a `terms.Term` to `ledger.settle`. This program needs a copy of
examples/term.json beside it:

```stet
import json
import school/carpool/ledger
import school/carpool/terms { Term }

const term_json: Str = embed "term.json"

fn main() {
  term = json.decode_strict<Term>(term_json)

  // Prints "Ito pays Diaz 1.07" and "Ito pays Berg 2.77", or would fail with a terms.Problem.
  for transfer in ledger.settle(term).transfers {
    Console.print("{transfer.from} pays {transfer.to} {transfer.amount}")
  }
}
```

The result is a `ledger.Ledger`, and `report.statements` lays it out. Each of its runs has a
`Settlement`, which is `run.settlement.value`.

**Read JSON with `json.decode_strict`,** as the command does, which refuses an unknown field. Plain
`json.decode` skips one, so a toll that's misspelled as `"tolls"` is silently lost.

A term's result can be saved as JSON, and read back as a `ledger.Ledger` for the same statements.
`report.statements` fails with a `ledger.Mismatch` if the result's runs, payments, balances and
transfers don't fit together. That includes one saved before results had `riders` and `payments`,
unless its term had no runs or payments. Settle the term again to replace it.

## What's proved, and what's only tested

These main points are proved for every trip that's settled, and for every run of a term:

- The shares add up to the cost, to the cent.
- A family's part of the fare is its Shapley value, rounded as described above for a trip or a run.
- Neighbors are at most a cent apart, with their parking and before their extras.
- A family with nobody in the car pays nothing, and no share is negative or more than the cost.
- The driver is due the cost less their own family's share, and each other family owes its share.

For a term, it's also proved that the balances add up to zero, and that the transfers leave every
family at exactly zero. No trip or term makes the library's `settle` functions panic or overflow.

### Only tested

- The proofs fill up a smaller trip to eight families, with ones that add no cost. That this gives
  the textbook Shapley values for the real families is tested against a separate slow model.
- That no shorter list of transfers would do is tested against a slow search, as is their order.
- Tests check that a run uses the right running costs, pickup order and extras, that every extra in
  a term is charged or shown as waived, and that parking changes neither the route nor the other
  items.
- They check which terms are refused, that a refusal names the right run or payment, and its
  wording.
- They cover reading and writing JSON, the text of the report and the statements, and that a saved
  result gives the same statements.
- They cover the command's options and exit codes, the largest trip, the costliest term and the
  examples on this page. No proof covers time or memory, but a test has 1,000 runs take under five
  seconds.

The ranges of numbers, the limit of eight families and the rule against blank names are checked at
run time, as a trip is read or built. JSON that breaks one is refused, and code that does so panics.

### The rest of what's proved

- **Refusals.** A trip is settled just when its families, stops and listed roads pass their checks,
  and it has every road asked for above. A refusal names a fault or a missing road that's real.
- **The cost.** The route makes each stop that has riders, in the pickup order, and is empty if
  nobody rides. The cost is its distance times the rate, rounded once, plus its tolls, the riders,
  and the extras and parking that are charged.
- **Fares.** A group's fare is that of the cheapest route that picks up its riders in order, which
  may pass other stops that have riders. If a trip is settled both with and without a road that no
  group would drive, the bills are the same.
- **Bills.** A bill's items add up, and it has only that family's riders and extras. The extras are
  waived just when the family has nobody in the car.
- **Tolls.** Tolls are divided by the same rule as the fare, and add up to those on the route. If no
  listed road has a toll, no bill has one. But if Berg's stop takes Ito's car off a road with a toll
  of 1.00, their bills can show 0.50 for Ito and -0.50 for Berg.
- **Parking.** If anybody rides, the parking on the bills adds up to the fee. Each family in the car
  pays the even part and at most one odd cent. Those go in the order listed, except that a family
  that pays a spare cent waits behind any neighbors that don't.
- **Runs.** A run is settled as a trip from the driver's stop, with its own riders and parking. A
  run home has that route backwards, and each road is priced in the direction driven. Whoever has
  paid the fewest spare cents before comes first for a tied or an odd cent. Odd cents count toward
  that, and cents from rounding the toll items don't. Families that are neighbors on every run end
  the term at most a cent apart, before extras.
- **Balances.** A balance is the cost of the runs that the family drove and the payments that it
  sent, less its shares and the payments that it received. A transfer goes from a family that owes
  to one that's owed, so nobody both pays and receives.
- **Saved results.** `report.statements` never panics, and accepts a result just when its parts fit
  together, as those from `ledger.settle` always do. It can't tell if a saved result was edited so
  that it still fits, as by deleting a waived extra or a run that cost nothing.

[NOTES.md](NOTES.md) has the rules that must always hold, and the choices that were made where the
spec is silent. [AGENTS.md](AGENTS.md) is a guide to the code.
