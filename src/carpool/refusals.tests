// Spoils each value of the examples in turn, and checks that the command's refusal says where.
import json { Tree }
import server/scenarios { run_command }
import ./main { with_tool }
import ../samples { paths_in }

const term: Str = embed "../../examples/term.json"

fn refusal(options: Str, input: Str) -> Text {
  result = run_command(options, input: input)
  expect result.exit_code == 1 and result.stdout == ""
  result.stderr.trim_prefix("carpool: ").trim_end()
}

fn with_value(source: Str, path: [Text], value: Str) -> Text {
  var tree = json.parse(source).tree()
  expect tree.put_at(path.map(step => step[..]), json.from_text("HERE"))
  json.pretty(tree.json()).replace(`"HERE"`, value)
}

fn is_in_run_or_payment(path: [Text]) -> Bool {
  path.size >= 2 and (path[0] == "runs" or path[0] == "payments")
}

// Expects a message to begin with the run or payment, and to name each later step, counting from 1.
fn expect_place(message: Str, path: [Text]) {
  at = path[1].to_int() else panic("runs and payments are lists")
  start = if path[0] == "payments" {
    "payment {at + 1}: "
  } else if path.size == 2 or path[2] == "label" {
    "run {at + 1}: "
  } else {
    "run {at + 1}, \"{["Mon", "Tue", "Wed"][at]}\": "
  }

  expect message.starts_with(start) and not message.contains("[")
  for step in path[2..] {
    expect message.contains(if step.to_int() is some(index) { "item {index + 1}" } else { step })
  }
}

test "any bad value in a run or payment is refused with its place" with scenarios {
  bad = each("-1", "0.001", `" "`, "[[]]")
  with_tool(() => {
    for path in paths_in(json.parse(term).root()).filter(path => is_in_run_or_payment(path)) {
      expect_place(refusal("--term", with_value(term, path, bad)), path)
    }
  })
}
