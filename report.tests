import ./src/samples { household, payment, three_runs, village_term }
import ./terms { Run, Term }

fn printed(term: Term) -> Text { statements(ledger.settle(term)) }

test "each family's statement has its runs, its payments and what it owes or is owed" {
  expected = """
    Ito       Share  Paid as driver
      Mon      1.34           10.00
      Tue      4.00            0.00
      Wed      3.50            0.00
      In all   8.84           10.00
      Received 5.00 from Diaz
      Ito owes 3.84

    Diaz      Share  Paid as driver
      Mon      1.33            0.00
      Tue      6.10            0.00
      Wed      1.50            5.00
      In all   8.93            5.00
      Sent 5.00 to Ito
      Diaz is owed 1.07

    Berg      Share  Paid as driver
      Mon      7.33            0.00
      Tue      2.00           12.10
      In all   9.33           12.10
      Berg is owed 2.77

    Ito pays Diaz 1.07
    Ito pays Berg 2.77

    """
  expect printed(village_term(three_runs(), [payment("Diaz", "Ito", 5)])) == expected
}

test "the report says when everyone is square" {
  exact = [payment("Diaz", "Ito", 1.16), payment("Diaz", "Berg", 2.77)]
  expect printed(village_term(three_runs(), exact))
    .ends_with("  Berg owes nothing\n\nEveryone is square.\n")
  expect printed(Term { ..village_term([]), families: [] }) == "Everyone is square.\n"
}

test "a run is listed for its driver and its riders, even if it cost nothing, and for nobody else" {
  favor = Run { label: "Favor", driver: "Berg", riders: Map.of_pairs([("Berg", 0), ("Ito", 0)]) }
  var term = village_term([favor])
  for edit road in term.roads { (road.distance, road.toll) = (0, 0) }
  expect printed(term).split_text("\n\n").map(part => part.contains("Favor"))
    == [false, true, true, false]
}

test "a name or a label can't add a line to the statements" {
  var term = village_term(three_runs(), [payment("Shah", "Ito", 5)])
  term.families.push(household("Shah", "Oak", 0))
  line_count = printed(term).lines().size
  term.runs[0].label = "Mon\nIto pays"
  term.families[3].name = "Shah\nIto pays"
  term.payments[0].from = "Shah\nIto pays"
  expect printed(term).lines().size == line_count
}
