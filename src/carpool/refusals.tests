// Spoils each value of the examples in turn, and checks that the command's refusal says where.
import json { Tree }
import server/scenarios { run_command }
import ./main { refusal, with_tool }
import ../samples { monday_json, paths_in, term_json }

// Expects the command to refuse some input, and returns its reason.
fn message_for(options: Str, input: Str) -> Text {
  result = run_command(options, input: input)
  message = result.stderr.trim_prefix("carpool: ").trim_end()
  expect result == refusal(message)
  message
}

fn with_value(source: Str, path: [Text], value: Str) -> Text {
  var tree = json.parse(source).tree()
  expect tree.put_at(path.map(step => step[..]), json.from_text("HERE"))
  json.pretty(tree.json()).replace(`"HERE"`, value)
}

fn is_in_run_or_payment(path: [Text]) -> Bool {
  path.size >= 2 and (path[0] == "runs" or path[0] == "payments")
}

// Expects a message to begin with the run or payment, and to name each later step, counting from 1.
fn expect_place(message: Str, path: [Text]) {
  at = path[1].to_int() else panic("runs and payments are lists")
  start = if path[0] == "payments" {
    "payment {at + 1}: "
  } else if path.size == 2 or path[2] == "label" {
    "run {at + 1}: "
  } else {
    "run {at + 1}, \"{["Mon", "Tue", "Wed"][at]}\": "
  }

  expect message.starts_with(start) and not message.contains("[")
  for step in path[2..] {
    expect message.contains(if step.to_int() is some(index) { "item {index + 1}" } else { step })
  }
}

test "any bad value in a run or payment is refused with its place" with scenarios {
  bad = each("-1", "0.001", `" "`, "[[]]")
  with_tool(() => {
    for path in paths_in(json.parse(term_json).root()).filter(path => is_in_run_or_payment(path)) {
      expect_place(message_for("--term", with_value(term_json, path, bad)), path)
    }
  })
}

fn term_message(good: Str, bad: Str) -> Text { message_for("--term", term_json.replace(good, bad)) }

test "a run is named by its label only if it has just one, which is sound" with scenarios {
  label = each("", `"label": " ",`, `"label": 2,`, `"label": "Tue", "label": "Thu",`)
  with_tool(() => {
    expect term_message(`"label": "Tue",`, "\"parking\": -1, {label}")
      == `run 2: "parking": must be 0 to 1000000000`
  })
}

test "a bad number of riders names the family, however that's spelled" with scenarios {
  (written, name) =
    each((`Jos\u00e9`, "José"), ("St. John [2]", "St. John [2]"), (`O\"Neil`, `O"Neil`))
  number = each("-1", "1.0", "null", `"1"`)
  with_tool(() => {
    for times in [1, 50] {
      expect term_message(`"Berg": 0`, "\"Ito\": 1, \"{written.repeat(times)}\": {number}")
        .starts_with("run 3, \"Wed\": \"riders\" for \"{name.repeat(times)}\": ")
    }
  })
}

test "a repeated name doesn't move the blame" with scenarios {
  with_tool(() => {
    expect term_message(`"Berg": 0`, `"Berg": 0, "Berg": 1, "Ito": -1`)
      == `run 3, "Wed": "riders" for "Berg": appears twice`
    two_lists = term_json.replace(`"payments"`, `"runs": [{}, { "label": "Thu" }], "payments"`)
    expect message_for("--term", two_lists.replace("4.10", "-1")).starts_with(`run 2, "Tue": `)
  })
}

test "a fault outside the runs and payments isn't put down to one" with scenarios {
  with_tool(() => {
    expect term_message(`"riders": 2`, `"riders": -1`) == `"families[1].riders": must be 0 to 10000`
    expect message_for("--term", "\{") == "must be JSON, but ends too soon"
  })
}

test "half an emoji is refused with its place, and a whole one is settled" with scenarios {
  half = "has half of a surrogate pair"
  with_tool(() => {
    expect term_message("Tue", `Tue \ud83d`) == "run 2: \"label\": line 21: {half}"
    expect term_message("Lunch", `Lunch\ud83d`)
      == "run 2, \"Tue\": \"name\" of item 1 in \"extras\": line 24: {half}"
    expect term_message(`"to": "Ito"`, `"to": "Ito\ud83d"`) == "payment 1: \"to\": line 33: {half}"
    expect message_for("", monday_json.replace("Diaz", `Diaz\ud83d`))
      == "\"families[1].name\": line 9: {half}"
    expect run_command("--term", input: term_json.replace("Tue", `Tue \ud83d\ude00`)).stdout
      .contains("  Tue 😀  ")
  })
}

test "half an emoji in any text or any field's name is refused with its place" with scenarios {
  (options, source) = each(("--term", term_json), ("", monday_json))
  half = each(`\ud83d`, `\ude00`)
  doc = json.parse(source)
  with_tool(() => {
    for path in [List<Text>()] + paths_in(doc.root()) {
      var tree = doc.tree()
      value = tree.edit_at(path.map(step => step[..]), found => found.json())
        else panic("the path came from this tree")
      if not value.starts_with(`"`) and not value.starts_with(`{"`) { continue }

      // The first quote opens either the text, or the name of the object's first field.
      (before, after) = value.cut('"')
      input = with_value(source, path, "{before}\"{half}{after else panic("it has a quote")}")
      line = input.lines().find_where(text => text.contains(half)) else panic("it was put in")
      message = message_for(options, input)
      expect message.ends_with("line {line + 1}: has half of a surrogate pair")
      expect not message.contains("*")
      if is_in_run_or_payment(path) { expect_place(message, path) }
    }
  })
}

test "an unknown field whose name looks like a path isn't taken for one" with scenarios {
  index = each("0", "-1", "9223372036854775807")
  last = each("name", `n\u0061me`)
  with_tool(() => {
    expect term_message(`"school"`, "\"runs[{index}].{last}\": 1, \"school\"")
      .starts_with("line 2: ")
    name = "\"extras[{index}].{last}\""
    expect term_message(`"Tue"`, "\"Tue\", {name}: 1").starts_with("run 2, \"Tue\": {name}: ")
    expect term_message(`"Lunch"`, "\"Lunch\", {name}: 1")
      .starts_with("run 2, \"Tue\": {name} of item 1 in \"extras\": ")
  })
}
