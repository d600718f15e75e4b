import ./src/samples { example_term, household, payment, road, three_runs, village_term }

// Returns why the example term is refused after a change, or none if it's accepted.
fn refusal_after(change: fn(edit Term)) -> Text? {
  var term = example_term()
  change(edit term)
  term.check() catch problem { return "{problem}" }
  none
}

test "a term whose parts agree is accepted, even with no runs" {
  expect refusal_after(_ => {}) is none
  expect refusal_after(term => term.runs = []) is none
}

test "each run has its own label" {
  expect refusal_after(term => term.runs[1].label = "Mon")
    == `run 2, "Mon": an earlier run has the same label`
}

test "a run names only the term's families" {
  expect refusal_after(term => term.runs[0].driver = "Kim")
    == `run 1, "Mon": the driver, "Kim", isn't one of the families`
  expect refusal_after(term => term.runs[2].riders["Burg"] = 0)
    == `run 3, "Wed": "Burg" isn't one of the families`
  expect refusal_after(term => term.runs[1].extras[0].family = "Dias")
    == `run 2, "Tue": "Dias" isn't one of the families`
}

test "a run's pickup order lists no stop twice, even the driver's" {
  expect refusal_after(term => term.runs[1].pickup_order = ["Farm", "Oak", "Elm", "Farm"])
    == `run 2, "Tue": "Farm" is in the pickup order twice`
}

test "a payment is of some amount, from one family to another" {
  (bad, reason) = each(
    (payment("Ito", "Ito", 1), `"Ito" is both the payer and the receiver`),
    (payment("Ito", "Berg", 0), "the amount can't be 0"),
    (payment("Kim", "Berg", 1), `"Kim" isn't one of the families`),
    (payment("Ito", "Kim", 1), `"Kim" isn't one of the families`),
  )
  expect refusal_after(term => term.payments.push(bad)) == "payment 2: {reason}"
}

fn refusal_without_runs(change: fn(edit Term)) -> Text? {
  refusal_after(term => {
    term.runs = []
    change(edit term)
  })
}

test "the families, the pickup order and the roads are checked even if no run uses them" {
  expect refusal_without_runs(term => term.families.push(household("Ito", "Oak")))
    == `two families are named "Ito"`
  expect refusal_without_runs(term => term.pickup_order.push("Elm"))
    == `"Elm" is in the pickup order twice`
  expect refusal_without_runs(term => term.roads.push(road("Elm", "Oak", 3)))
    == `the road from "Elm" to "Oak" is listed twice`
}

test "a road may lead to a stop in any pickup order, but to no unknown place" {
  var term = village_term(three_runs())
  term.roads.push(road("Elm", "Ash", 3))
  expect refusal_after(other => other = copy term)
    == `a road leads to "Ash", which isn't a place in this term`
  Term { ..term, pickup_order: ["Ash"] }.check()
  term.runs[1].pickup_order = ["Ash"]
  term.check()
}

test "a value that's out of range, or a field that isn't known, is refused as it's read" {
  term = example_term()
  text = json.encode(term)
  expect json.decode_strict<Term>(text) == term
  (good, bad, place) = each(
    (`"label":"Tue"`, `"label":" "`, "runs[1].label"),
    (`"Berg":0`, `"Berg":-1`, "runs[2].riders.Berg"),
    (`"Berg":0`, `"Berg":0,"Berg":1`, "runs[2].riders.Berg"),
    (`"cost":4.10`, `"cost":4.101`, "runs[1].extras[0].cost"),
    (`"amount":5.00`, `"amount":-5`, "payments[0].amount"),
    (`"riders":2`, `"riders":2,"extras":[]`, "families[1].extras"),
  )
  _ = json.decode_strict<Term>(text.replace(good, bad)) catch e {
    expect e.path == place
    return
  }

  panic("{bad} was accepted")
}
