// These tests run the real main on a simulated machine.
import carpool { Settlement }
import server/scenarios { CommandResult, run_command }
import ../samples { monday_json, term_json }

const monday_report = """
  Ito drove Elm > Farm > Oak > School, a distance of 18.

  Ito
    Distance                  1.00
    Tolls                     0.34
    Riders                    0.25
    Own share, already paid   1.59

  Diaz
    Distance                  1.00
    Tolls                     0.33
    Riders                    0.50
    Extra: Lunch              4.10
    Due to Ito                5.93

  Berg
    Distance                  7.00
    Tolls                     0.33
    Riders                    0.25
    Due to Ito                7.58

  Shah
    Due to Ito                0.00

  Trip cost                  15.10
  Due to Ito in all          13.51

  """

const bad_amounts: List<(Text, Text)> = [
  ("-1", "must be 0 to 1000000000"),
  ("1.005", "must have at most 2 digits after the point"),
  ("1000000000.01", "must be 0 to 1000000000"),
]

pub fn with_tool(scene: fn()) {
  scenarios.run(main, autostart: false, files: [("monday.json", monday_json)], scene)
}

// All that the command does when it refuses its input.
pub fn refusal(message: Str) -> CommandResult {
  CommandResult { exit_code: 1, stderr: "carpool: {message}\n" }
}

test "a trip is read from a file or from standard input" with scenarios {
  with_tool(() => {
    expect run_command("monday.json") == CommandResult { stdout: monday_report }
    expect run_command("", input: monday_json) == CommandResult { stdout: monday_report }
    expect run_command("-", input: monday_json) == CommandResult { stdout: monday_report }
  })
}

test "--json prints the whole settlement" with scenarios {
  with_tool(() => {
    printed = json.decode_strict<Settlement>(run_command("--json monday.json").stdout)
    expect printed == carpool.settle(json.decode<Trip>(monday_json))
  })
}

test "--json keeps the names and the decimal places that other programs read" with scenarios {
  with_tool(() => {
    printed = run_command("--json monday.json").stdout.words().list().join("")
    expect printed.starts_with(
      `{"driver":"Ito","route":["Elm","Farm","Oak","School"],"distance":18.000,"cost":15.10,`
    )
    expect printed.contains(
      `{"family":"Diaz","for_distance":1.00,"for_tolls":0.33,"for_parking":0.00,`
        + `"for_riders":0.50,"extras":[{"name":"Lunch","cost":4.10}],"waived_extras":[],`
        + `"total":5.93,"due_to_driver":5.93}`
    )
    expect printed.ends_with(`}],"due_to_driver":13.51}`)
  })
}

test "a result that was written before there was parking can still be read" {
  settlement = carpool.settle(json.decode<Trip>(monday_json))
  older = json.encode(settlement).replace(`"for_parking":0.00,`, "")
  expect not older.contains("parking") and json.decode_strict<Settlement>(older) == settlement
}

fn monday_with_parking(fee: Str) -> Text {
  monday_json.replace(`"driver": "Ito",`, "\"driver\": \"Ito\", \"parking\": {fee},")
}

test "a trip's parking is read and billed, or refused as any other amount is" with scenarios {
  with_tool(() => {
    printed = run_command("--json", input: monday_with_parking("3")).stdout.words().list().join("")
    expect printed.count(`"for_parking":1.00,`) == 3 and printed.contains(`"cost":18.10,`)
    for (fee, reason) in bad_amounts {
      expect run_command("", input: monday_with_parking(fee)) == refusal("\"parking\": {reason}")
    }
  })
}

test "the report shows a credit, and whichever family drove as having paid" with scenarios {
  toll_free_detour = monday_json
    .replace(`"driver": "Ito"`, `"driver": "Berg"`)
    .replace(`"distance": 10, "toll": 1.00`, `"distance": 10`)
    .replace(`"riders": 2`, `"riders": 0`)
  expected = """
    Berg drove Elm > Farm > School, a distance of 18.

    Ito
      Distance                   1.50
      Tolls                      0.50
      Riders                     0.25
      Due to Berg                2.25

    Diaz
      Extra: Lunch             waived
      Due to Berg                0.00

    Berg
      Distance                   7.50
      Tolls                     -0.50
      Riders                     0.25
      Own share, already paid    7.25

    Shah
      Due to Berg                0.00

    Trip cost                    9.50
    Due to Berg in all           2.25

    """
  with_tool(() => {
    expect run_command("", input: toll_free_detour) == CommandResult { stdout: expected }
  })
}

test "a run with no riders says so, and shows what was waived" with scenarios {
  empty = monday_json.replace(`"riders": 1`, `"riders": 0`).replace(`"riders": 2`, `"riders": 0`)
  with_tool(() => {
    printed = run_command("", input: empty).stdout
    expect printed.starts_with("Nobody rode.\n")
    expect printed.contains(
      "Diaz\n  Extra: Lunch             waived\n  Due to Ito                 0.00\n"
    )
  })
}

test "a name can't add a line to the report" with scenarios {
  with_tool(() => {
    printed = run_command("", input: monday_json.replace("Ito", `Ito\nDue`)).stdout
    expect printed.lines().size == monday_report.lines().size
  })
}

// Text that's copied from a map or a list of contacts often has one.
test "an invisible direction mark in a name doesn't show in the report" with scenarios {
  marked = monday_json.replace("Ito", `Ito\u200f`).replace("Farm", `\u200eFarm`)
  with_tool(() => {
    expect run_command("", input: marked) == CommandResult { stdout: monday_report }
  })
}

test "a name or label with only direction marks and spaces is blank" with scenarios {
  blank = each(`\u200e`, ` \u200f `, `\u061c\u200b`)
  with_tool(() => {
    expect run_command("--term", input: term_json.replace("Berg", blank))
      == refusal(`"families[2].name": can't be blank`)
    expect run_command("--term", input: term_json.replace("Tue", blank))
      == refusal(`run 2: "label": can't be blank`)
    expect run_command("", input: monday_json.replace("School", blank))
      == refusal(`"school": can't be blank`)
  })
}

test "a name with more than a direction mark is kept as given" with scenarios {
  marked = term_json.replace("Berg", `Berg\u200e`)
  with_tool(() => {
    expect run_command("--term", input: marked).stdout.ends_with("\nIto pays Berg 2.77\n")
    result = json.decode<ledger.Ledger>(run_command("--term --json", input: marked).stdout)
    expect result.balances[2].family == "Berg\u{200e}"
  })
}

test "a name with a space at its end is another family's" with scenarios {
  input =
    monday_json.replace(`"Shah", "stop": "Oak", "riders": 0`, `"Ito ", "stop": "Elm", "riders": 1`)
  with_tool(() => {
    lines = run_command("", input: input).stdout.lines().map(line => line.words().list().join(" "))
    expect lines.filter(line => line.starts_with("Own") or line.starts_with("Due")) == [
      "Own share, already paid 1.25",
      "Due to Ito 5.60",
      "Due to Ito 7.25",
      "Due to Ito 1.25",
      "Due to Ito in all 14.10",
    ]
  })
}

test "a trip that's refused prints only the reason" with scenarios {
  with_tool(() => {
    expect run_command("", input: "\{") == refusal("must be JSON, but ends too soon")
    expect run_command("", input: monday_json.replace("1.00", "-1"))
      == refusal(`"roads[3].toll": must be 0 to 1000000000`)
    expect run_command("", input: monday_json.replace(`"Farm", "Oak"]`, `"Oak", "Farm", "Oak"]`))
      == refusal(`"Oak" is in the pickup order twice`)
    misspelled = run_command("", input: monday_json.replace("toll", "tol"))
    expect misspelled.exit_code == 1 and misspelled.stderr.contains("tol isn't allowed here")
  })
}

test "each refusal says what's wrong, and where" with scenarios {
  first_road = `"from": "Elm", "to": "Farm"`
  with_tool(() => {
    for (good, bad, message) in [
      (`"Shah"`, `"Berg"`, `two families are named "Berg"`),
      (`"driver": "Ito"`, `"driver": "Kim"`, `the driver, "Kim", isn't one of the families`),
      (
        `"stop": "Farm"`,
        `"stop": "Ash"`,
        `"Berg" has riders at "Ash", which isn't in the pickup order`,
      ),
      (
        first_road,
        `"from": "Elm", "to": "Ash"`,
        `a road leads to "Ash", which isn't a place in this trip`,
      ),
      (first_road, `"from": "Elm", "to": "Oak"`, `the road from "Elm" to "Oak" is listed twice`),
      (
        first_road,
        `"from": "Elm", "to": "Elm"`,
        `the road from "Elm" to itself can't have a distance or a toll`,
      ),
      (first_road, `"from": "Oak", "to": "Elm"`, `the distance from "Elm" to "Farm" is missing`),
      (`"distance": 8`, `"distance": 8, "distance": 1`, `"roads[0].distance": appears twice`),
    ] {
      expect run_command("", input: monday_json.replace(good, bad)) == refusal(message)
    }
  })
}

test "a ninth family is refused" with scenarios {
  more = List.filled_by(5, i => "\{\"name\": \"{i}\", \"stop\": \"Oak\", \"riders\": 1},")
  with_tool(() => {
    expect run_command(
      "",
      input: monday_json.replace(`"families": [`, `"families": [` + more[1..].join("")),
    ).exit_code == 0
    expect run_command(
      "",
      input: monday_json.replace(`"families": [`, `"families": [` + more.join("")),
    ) == refusal(`"families": can't be more than eight`)
  })
}

test "a missing file or a wrong option exits with 2" with scenarios {
  with_tool(() => {
    expect run_command("x")
      == CommandResult { exit_code: 2, stderr: "carpool: \"x\": no such file or folder\n" }
    expect run_command("--csv").exit_code == 2
  })
}

test "a damaged trip is settled or refused, and never panics" (position: u16, new_byte: u8) {
  var input = copy monday_json.bytes
  input[Int(position) % input.size] = new_byte
  trip = json.decode_strict<Trip>(input) catch _ { return }
  _ = report.text(carpool.settle(trip) catch _ { return })
}

test "--term prints the statements, and then who pays whom" with scenarios {
  with_tool(() => {
    printed = run_command("--term", input: term_json)
    expect printed
      == CommandResult { stdout: report.statements(ledger.settle(json.decode<Term>(term_json))) }
    expect printed.stdout.ends_with("\n\nIto pays Diaz 1.07\nIto pays Berg 2.77\n")
  })
}

test "--term --json gives each run as a trip with a label, the balances and the transfers"
    with scenarios {
  with_tool(() => {
    printed = run_command("--term --json", input: term_json).stdout.words().list().join("")
    expect printed.starts_with(
      `{"runs":[{"label":"Mon","driver":"Ito","route":["Elm","Farm","Oak","School"],`
        + `"distance":18.000,"cost":10.00,"shares":[{"family":"Ito","for_distance":1.00,`
    )
    expect printed.ends_with(
      `"waived_extras":[{"name":"Snack","cost":2.00}],"total":0.00,"due_to_driver":0.00}],`
        + `"due_to_driver":3.50,"riders":[1,2,0]}],`
        + `"payments":[{"from":"Diaz","to":"Ito","amount":5.00}],"balances":[`
        + `{"family":"Ito","shares":8.84,"drove":10.00,"sent":0.00,"received":5.00,"balance":-3.84},`
        + `{"family":"Diaz","shares":8.93,"drove":5.00,"sent":5.00,"received":0.00,"balance":1.07},`
        + `{"family":"Berg","shares":9.33,"drove":12.10,"sent":0.00,"received":0.00,"balance":2.77}],`
        + `"transfers":[{"from":"Ito","to":"Diaz","amount":1.07},`
        + `{"from":"Ito","to":"Berg","amount":2.77}]}`
    )
  })
}

test "what --term --json prints can be read back for the same statements" with scenarios {
  with_tool(() => {
    saved = json.decode_strict<ledger.Ledger>(run_command("--term --json", input: term_json).stdout)
    expect report.statements(saved) == run_command("--term", input: term_json).stdout
  })
}

test "a term that's refused prints only the reason, and the run or payment at fault"
    with scenarios {
  with_tool(() => {
    for (good, bad, message) in [
      (`"Tue"`, `"Mon"`, `run 2, "Mon": an earlier run has the same label`),
      (`"Tue"`, `" "`, `run 2: "label": can't be blank`),
      (`"driver": "Berg",`, "", `run 2, "Tue": "driver": is needed`),
      (
        `"label": "Tue",`,
        `"parkng": 1, "label": "Tue",`,
        `run 2, "Tue": "parkng": line 21: parkng isn't allowed here. Did you mean parking?`,
      ),
      (`"Berg": 0`, `"Berg": -1`, `run 3, "Wed": "riders" for "Berg": must be 0 to 10000`),
      ("4.10", "-1", `run 2, "Tue": "cost" of item 1 in "extras": must be 0 to 1000000000`),
      (`["Oak", "Elm"]`, `["Oak", ""]`, `run 2, "Tue": item 2 in "pickup_order": can't be blank`),
      (`"amount": 5.00`, `"amount": -1`, `payment 1: "amount": must be 0 to 1000000000`),
      (`"Berg": 0`, `"Burg": 0`, `run 3, "Wed": "Burg" isn't one of the families`),
      (`"from": "Diaz"`, `"from": "Ito"`, `payment 1: "Ito" is both the payer and the receiver`),
      (`"amount": 5.00`, `"amount": 0`, "payment 1: the amount can't be 0"),
      (
        `{ "from": "Farm", "to": "Oak", "distance": 6 },`,
        "",
        `run 1, "Mon": the distance from "Farm" to "Oak" is missing`,
      ),
    ] {
      expect run_command("--term", input: term_json.replace(good, bad)) == refusal(message)
    }
  })
}

fn term_with_absent_families(count: Int) -> Text {
  last = `"stop": "Farm", "riders": 1 }`
  more = List.filled_by(count, i => ", \{\"name\": \"F{i}\", \"stop\": \"Oak\", \"riders\": 0}")
  term_json.replace(last, last + more.join(""))
}

test "families that never ride owe nothing, but count toward a term's eight" with scenarios {
  with_tool(() => {
    printed = run_command("--term", input: term_with_absent_families(5)).stdout
    for i in 0..5 { expect printed.contains("  F{i} owes nothing\n") }
    expect printed.ends_with("\n\nIto pays Diaz 1.07\nIto pays Berg 2.77\n")
    expect run_command("--term", input: term_with_absent_families(6))
      == refusal(`"families": can't be more than eight`)
  })
}

fn term_with_parking(fee: Str) -> Text {
  term_json.replace(`"label": "Tue",`, "\"label\": \"Tue\", \"parking\": {fee},")
}

test "a run's parking is in the statements, or is refused with the run's position" with scenarios {
  with_tool(() => {
    printed = run_command("--term", input: term_with_parking("3")).stdout
    expect printed.contains("  Tue      3.00           15.10\n")
    expect printed.ends_with("\n\nIto pays Diaz 0.07\nIto pays Berg 4.77\n")
    for (fee, reason) in bad_amounts {
      expect run_command("--term", input: term_with_parking(fee))
        == refusal("run 2, \"Tue\": \"parking\": {reason}")
    }
  })
}

test "a trip isn't read as a term, or a term as a trip" with scenarios {
  with_tool(() => {
    expect run_command("--term monday.json").exit_code == 1
    expect run_command("", input: term_json).exit_code == 1
  })
}

test "a damaged term is settled or refused, and never panics" (position: u16, new_byte: u8) {
  var input = copy term_json.bytes
  input[Int(position) % input.size] = new_byte
  _ = settle(input, Options { file: none, term: true, json: false }) catch _ { return }
}
