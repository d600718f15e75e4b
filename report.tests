import json
import ./src/samples {
  costliest_term, example_term, household, payment, three_runs, toll_village, village, village_term,
}
import ./terms { Extra, Run, Term }
import ./trips { Name, Trip }

// Returns the last of a trip's three bills, with one space between its words.
fn last_bill(trip: Trip) -> Text {
  text(carpool.settle(trip)).split_text("\n\n").list()[3].words().list().join(" ")
}

test "a bill has parking after tolls and before riders, unless it's 0" {
  var trip = Trip { ..toll_village(), parking: 3 }
  expect last_bill(trip) == "Berg Distance 7.00 Tolls 0.33 Parking 1.00 Due to Ito 8.33"
  trip.running_costs.per_rider = 0.25
  expect last_bill(trip) == "Berg Distance 7.00 Tolls 0.33 Parking 1.00 Riders 0.25 Due to Ito 8.58"
  expect last_bill(Trip { ..village(), parking: 0.02 }) == "Berg Distance 7.00 Due to Ito 7.00"
}

fn printed(term: Term) -> Text { statements(ledger.settle(term)) }

test "each family's statement has its runs, its payments and what it owes or is owed" {
  expected = """
    Ito       Share  Paid as driver
      Mon      1.34           10.00
      Tue      4.00            0.00
      Wed      3.50            0.00
      In all   8.84           10.00
      Received 5.00 from Diaz
      Ito owes 3.84

    Diaz      Share  Paid as driver
      Mon      1.33            0.00
      Tue      6.10            0.00
      Wed      1.50            5.00
      In all   8.93            5.00
      Waived on Wed: Snack 2.00 for Berg, paid by Diaz
      Sent 5.00 to Ito
      Diaz is owed 1.07

    Berg      Share  Paid as driver
      Mon      7.33            0.00
      Tue      2.00           12.10
      In all   9.33           12.10
      Waived on Wed: Snack 2.00 for Berg, paid by Diaz
      Berg is owed 2.77

    Ito pays Diaz 1.07
    Ito pays Berg 2.77

    """
  expect printed(example_term()) == expected
}

test "a waived extra is shown to its family and the driver, by run and then by family" {
  zoo = Run {
    label: "Zoo",
    driver: "Ito",
    riders: Map.of_pairs([("Berg", 0)]),
    extras: [Extra { family: "Berg", name: "Ticket", cost: 40 }],
  }

  pool = Run {
    label: "Pool",
    driver: "Ito",
    riders: Map.of_pairs([("Berg", 0), ("Ito", 0)]),
    extras: [
      Extra { family: "Berg", name: "Cap", cost: 3 },
      Extra { family: "Ito", name: "Towel", cost: 6 },
    ],
  }

  expected = """
    Ito       Share  Paid as driver
      Zoo      2.00            4.00
      Pool     0.00            4.00
      In all   2.00            8.00
      Waived on Zoo: Ticket 40.00 for Berg, paid by Ito
      Waived on Pool: Towel 6.00 for Ito, paid by Ito
      Waived on Pool: Cap 3.00 for Berg, paid by Ito
      Ito is owed 6.00

    Diaz      Share  Paid as driver
      Zoo      2.00            0.00
      Pool     4.00            0.00
      In all   6.00            0.00
      Diaz owes 6.00

    Berg      Share  Paid as driver
      In all   0.00            0.00
      Waived on Zoo: Ticket 40.00 for Berg, paid by Ito
      Waived on Pool: Cap 3.00 for Berg, paid by Ito
      Berg owes nothing

    Diaz pays Ito 6.00

    """
  expect printed(village_term([zoo, pool])) == expected
}

test "the report says when everyone is square" {
  exact = [payment("Diaz", "Ito", 1.16), payment("Diaz", "Berg", 2.77)]
  expect printed(village_term(three_runs(), exact))
    .ends_with("  Berg owes nothing\n\nEveryone is square.\n")
  expect printed(Term { ..village_term([]), families: [] }) == "Everyone is square.\n"
}

test "a run is listed for its driver and its riders, even if it cost nothing, and for nobody else" {
  favor = Run { label: "Favor", driver: "Berg", riders: Map.of_pairs([("Berg", 0), ("Ito", 0)]) }
  var term = village_term([favor])
  for edit road in term.roads { (road.distance, road.toll) = (0, 0) }
  expect printed(term).split_text("\n\n").map(part => part.contains("Favor"))
    == [false, true, true, false]
}

test "a name or a label can't add a line to the statements" {
  var term = village_term(three_runs(), [payment("Shah", "Ito", 5)])
  term.families.push(household("Shah", "Oak", 0))
  line_count = printed(term).lines().size
  term.runs[0].label = "Mon\nIto pays"
  term.runs[2].extras[0].name = "Snack\nIto pays"
  term.families[3].name = "Shah\nIto pays"
  term.payments[0].from = "Shah\nIto pays"
  expect printed(term).lines().size == line_count
}

fn saved(term: Term) -> Text { json.encode(ledger.settle(term)) }

fn printed_from(result: Str) -> Text { statements(json.decode_strict<Ledger>(result)) }

test "a saved result has the statements that it had before" {
  read_back = printed_from(saved(example_term()))
  expect read_back == printed(example_term())
  expect read_back.ends_with("\nIto pays Diaz 1.07\nIto pays Berg 2.77\n")
}

test "a saved result with no runs keeps its payments" {
  read_back = printed_from(saved(Term { ..example_term(), runs: [] }))
  expect read_back.contains("  Received 5.00 from Diaz\n  Ito owes 5.00\n")
  expect read_back.contains("  Sent 5.00 to Ito\n  Diaz is owed 5.00\n")
}

test "a saved result knows who rode in a run that cost nothing" {
  var term =
    village_term([Run { label: "Free", driver: "Ito", riders: Map.of_pairs([("Berg", 0)]) }])
  term.running_costs.per_distance = 0
  for edit road in term.roads { road.toll = 0 }
  read_back = printed_from(saved(term))
  expect read_back.count("Free") == 2
  expect read_back.split_text("\n\n").map(part => part.contains("  Free     0.00            0.00"))
    == [true, true, false, false]
}

// Returns a term's result as it was written before it had payments and riders.
fn saved_by_older_version(term: Term) -> Text {
  var tree = json.parse(saved(term)).tree()
  _ = tree.remove("payments")
  for at in 0..term.runs.size { _ = tree.remove_at(["runs", "{at}", "riders"]) }
  tree.json()
}

test "an older result is refused if it lacks something that its statements need" {
  expect printed_from(saved_by_older_version(example_term())) fails Mismatch.run(1, "Mon")
  only_payments = Term { ..example_term(), runs: [] }
  expect printed_from(saved_by_older_version(only_payments)) fails Mismatch.balance("Ito")
  expect printed_from(saved_by_older_version(village_term([]))) == printed(village_term([]))
}

fn printed_after(change: fn(edit Ledger)) -> Text {
  var settled = ledger.settle(example_term())
  change(edit settled)
  printed_from(json.encode(settled))
}

test "a result whose parts don't fit together is refused, and the error names the part" {
  expect printed_after(
    result => result.runs[0].settlement.value.shares.truncate(2)
  ) fails Mismatch.run(1, "Mon")
  expect printed_after(result => result.runs[1].riders[0] = 0) fails Mismatch.run(2, "Tue")
  expect printed_after(
    result => result.runs[0].settlement.value.shares.swap(0, 1)
  ) fails Mismatch.run(1, "Mon")
  expect printed_after(result => result.runs.truncate(2)) fails Mismatch.balance("Ito")
  expect printed_after(result => result.payments[0].to = "Kim") fails Mismatch.payment(1)
  expect printed_after(result => result.payments[0].amount = 4) fails Mismatch.balance("Ito")
  expect printed_after(result => result.transfers[1].from = "Diaz") fails Mismatch.transfer(2)
  expect printed_after(result => result.transfers[1].to = "Diaz") fails Mismatch.balance("Diaz")
  expect printed_after(result => result.balances[2].family = "Ito") fails Mismatch.repeated_family(
    "Ito"
  )
  expect "{Mismatch.run(1, "Mon")}"
    == `run 1, "Mon", doesn't fit the rest of the result, so the term has to be settled again`
}

fn mismatch_after(change: fn(edit Ledger)) -> Text {
  _ = printed_after(change) catch Mismatch(mismatch) { return "{mismatch}" }
  panic("it was printed")
}

test "the error's text begins with the part that doesn't fit" {
  expect mismatch_after(result => result.payments[0].to = "Kim")
    .starts_with("payment 1 doesn't fit")
  expect mismatch_after(result => result.transfers[0].amount = 0)
    .starts_with("transfer 1 doesn't fit")
  expect mismatch_after(result => result.transfers.truncate(1))
    .starts_with(`the balance for "Ito" doesn't fit`)
  expect mismatch_after(result => result.balances[2].family = "Ito")
    .starts_with(`a second balance for "Ito" doesn't fit`)
}

test "no character makes a name that prints as nothing, or spoils one that has more in it" {
  var invisible = List<Text>()
  for code in 0..=0x10ffff {
    char = Char.of(u32(code)) else continue
    expect Name.of("{char}Berg") is not none
    if Name.of(" {char}\u{200b}{char}") is some(name) and lines([name]).is_blank() {
      invisible.push(code.hex(4))
    }
  }

  expect invisible == []
}

test "the costliest term can be saved and read back" {
  term = costliest_term()
  read_back = printed_from(saved(term))
  expect read_back == printed(term) and read_back.ends_with("Diaz pays Ito 10000000000000000.00\n")
}
