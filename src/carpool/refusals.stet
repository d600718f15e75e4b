// Words an error from reading JSON for a parent. The reader's own text is meant for a log: it
// counts from 0, and hides the names that came from the input.

import json { Node }
import carpool/trips { Name, Riders }
import ../wording { labeled_run }

pub type Refusal { message: Text }

pub Refusal is Shown {
  fn text(self) -> Text { @message }
}

pub fn of_trip(input: [u8], error: json.Error) -> Refusal {
  Refusal { message: bad_value(input, error).message_with_path }
}

// A fault in a run or a payment begins as the text of a `terms.Problem` does. Any other is worded
// as a trip's is.
pub fn of_term(input: [u8], error: json.Error) -> Refusal {
  bad = bad_value(input, error)
  location = locate(input, bad.steps) else return Refusal { message: bad.message_with_path }
  Refusal { message: "{location}: {bad.reason}" }
}

// Where the reader stopped, and why.
type BadValue { steps: List<Step>, reason: Text, message_with_path: Text }

fn bad_value(input: [u8], error: json.Error) -> BadValue {
  reason = error.reason.unquoted()

  // Only its wording tells this error from the others, since it has no `json.Cause` of its own.
  if reason == "has half of a surrogate pair" { return half_emoji(input, error) }
  BadValue { steps: steps_to(error), reason, message_with_path: "{error}" }
}

// Half an emoji gets a line number, since it may be in a field's name, which the path leaves out.
fn half_emoji(input: [u8], error: json.Error) -> BadValue {
  var reason: Text = error.reason.unquoted()
  if error.offset is some(offset) {
    line = 1 + input[..offset].count(byte => byte == '\n')
    reason = "line {line}: {reason}"
  }

  message_with_path = if error.path.is_empty() { reason } else { "\"{error.path}\": {reason}" }
  BadValue { steps: split_path(error.path), reason, message_with_path }
}

// Names the run or payment that some steps lead into, and then the field. It returns none if they
// lead anywhere else, or if the input isn't JSON.
fn locate(input: [u8], steps: [Step]) -> Text? {
  first = try steps.first()
  index = try first.index
  term = try parse_leniently(input)
  entry = (try values_named(term.root(), first.name).first()).item(index)
  name = try entry_name(first.name, index + 1, entry)
  if steps.size == 1 { name } else { "{name}: {field_name(entry, steps[1..])}" }
}

fn parse_leniently(input: [u8]) -> json.Doc? {
  options = json.Options { allow_duplicates: true, keep_deeper_raw: true }
  json.parse_with(input, options) catch _ { return none }
}

fn entry_name(list: Str, number: Int, entry: Node) -> Text? {
  match list {
    "runs" if sound_label(entry) is some(label) => labeled_run(number, label)
    "runs" => "run {number}"
    "payments" => "payment {number}"
    else => none
  }
}

fn sound_label(run: Node) -> Name? {
  [label] = values_named(run, "label") else return none
  if json.has_lone_surrogate(label.json()) { return none }
  Name.of(try label.as_text())
}

fn field_name(entry: Node, steps: [Step]) -> Text {
  riders_field_name(entry, steps) else steps.map(step => step.words()).reversed().join(" of ")
}

// A run's riders are the only values whose names the parents choose.
fn riders_field_name(run: Node, steps: [Step]) -> Text? {
  if steps.size != 2 or steps[0].name != "riders" { return none }
  family = try family_at_fault(run)
  "\"riders\" for \"{family}\""
}

// The error's path has this name too, but with its escapes left in, and cut short if it's long.
fn family_at_fault(run: Node) -> Text? {
  riders = try values_named(run, "riders").first()
  var seen = Set<Text>()
  for family in try riders.as_object() {
    if not seen.add(family.name) { return family.name }
    _ = family.value.decode_strict<Riders>() catch _ { return family.name }
  }

  none
}

// A name may be repeated. The reader stops at the repeat, so any other fault is in the first value.
fn values_named(parent: Node, name: Str) -> List<Node> {
  members = parent.as_object() else return []
  members.filter(member => member.name == name).map(member => member.value)
}

// One step of a path, such as `parking` or `runs[1]`.
type Step { name: Text, index: Int? }

fn Step.words(self) -> Text {
  if @index is some(index) { "item {index + 1} in \"{@name}\"" } else { "\"{@name}\"" }
}

// A path may end with a family's or an unknown field's name, which can have dots and brackets of
// its own. The logged path stops before that name, as in `runs[2].riders.*, line 29`.
fn steps_to(error: json.Error) -> List<Step> {
  fields = error.logged_path().cut(',').0.trim_suffix(".*")
  var steps = split_path(fields)
  if not steps.is_empty() and error.path.strip_prefix("{fields}.") is some(name) {
    steps.push(Step { name, index: none })
  }

  steps
}

fn split_path(path: Str) -> List<Step> {
  if path.is_empty() { return [] }
  path.split('.').map(field => {
    (name, bracketed) = field.trim_suffix("]").cut('[')
    Step { name, index: bracketed?.to_int() }
  })
}
