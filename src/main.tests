// These tests run the real main on a simulated machine.
import server/scenarios { CommandResult, run_command }
import ./carpool { Settlement }

const monday: Str = embed "../examples/monday.json"

const monday_report = """
  Ito drove Elm > Farm > Oak > School, a distance of 18.

  Ito
    Distance                  1.00
    Tolls                     0.34
    Riders                    0.25
    Own share, already paid   1.59

  Diaz
    Distance                  1.00
    Tolls                     0.33
    Riders                    0.50
    Extra: Lunch              4.10
    Due to Ito                5.93

  Berg
    Distance                  7.00
    Tolls                     0.33
    Riders                    0.25
    Due to Ito                7.58

  Shah
    Due to Ito                0.00

  Trip cost                  15.10
  Due to Ito in all          13.51

  """

fn with_tool(scene: fn()) {
  scenarios.run(main, autostart: false, files: [("monday.json", monday)], scene)
}

fn refusal(message: Str) -> CommandResult {
  CommandResult { exit_code: 1, stderr: "carpool: {message}\n" }
}

test "a trip is read from a file or from standard input" with scenarios {
  with_tool(() => {
    expect run_command("monday.json") == CommandResult { stdout: monday_report }
    expect run_command("", input: monday) == CommandResult { stdout: monday_report }
    expect run_command("-", input: monday) == CommandResult { stdout: monday_report }
  })
}

test "--json prints the whole settlement" with scenarios {
  with_tool(() => {
    printed = json.decode_strict<Settlement>(run_command("--json monday.json").stdout)
    expect printed == carpool.settle(json.decode<Trip>(monday))
  })
}

test "a run with no riders says so, and shows what was waived" with scenarios {
  empty = monday.replace(`"riders": 1`, `"riders": 0`).replace(`"riders": 2`, `"riders": 0`)
  with_tool(() => {
    printed = run_command("", input: empty).stdout
    expect printed.starts_with("Nobody rode.\n")
    expect printed.contains(
      "Diaz\n  Extra: Lunch             waived\n  Due to Ito                 0.00\n"
    )
  })
}

test "a name can't add a line to the report" with scenarios {
  with_tool(() => {
    printed = run_command("", input: monday.replace("Ito", `Ito\nDue`)).stdout
    expect printed.lines().size == monday_report.lines().size
  })
}

test "a trip that's refused prints only the reason" with scenarios {
  with_tool(() => {
    expect run_command("", input: "\{") == refusal("must be JSON, but ends too soon")
    expect run_command("", input: monday.replace("1.00", "-1"))
      == refusal(`"roads[3].toll": must be 0 to 1000000000`)
    expect run_command("", input: monday.replace(`"Farm", "Oak"]`, `"Oak", "Farm", "Oak"]`))
      == refusal(`"Oak" is in the pickup order twice`)
    misspelled = run_command("", input: monday.replace("toll", "tol"))
    expect misspelled.exit_code == 1 and misspelled.stderr.contains("tol isn't allowed here")
  })
}

test "a ninth family is refused" with scenarios {
  more = List.filled_by(5, i => "\{\"name\": \"{i}\", \"stop\": \"Oak\", \"riders\": 1},")
  with_tool(() => {
    expect run_command(
      "",
      input: monday.replace(`"families": [`, `"families": [` + more[1..].join("")),
    ).exit_code == 0
    expect run_command("", input: monday.replace(`"families": [`, `"families": [` + more.join("")))
      == refusal(`"families": can't be more than eight`)
  })
}

test "a missing file or a wrong option exits with 2" with scenarios {
  with_tool(() => {
    expect run_command("x")
      == CommandResult { exit_code: 2, stderr: "carpool: \"x\": no such file or folder\n" }
    expect run_command("--csv").exit_code == 2
  })
}

test "a damaged trip is settled or refused, and never panics" (position: u16, new_byte: u8) {
  var input = copy monday.bytes
  input[Int(position) % input.size] = new_byte
  trip = json.decode_strict<Trip>(input) catch _ { return }
  _ = report.text(carpool.settle(trip) catch _ { return })
}
