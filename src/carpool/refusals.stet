// Words an error from reading JSON for a parent. The reader's own text is meant for a log: it
// counts from 0, and hides the names that came from the input.

import json { Node }
import carpool/trips { Name, Riders }

pub type Refusal { message: Text }

pub Refusal is Shown {
  fn text(self) -> Text { @message }
}

pub fn of_term(input: [u8], error: json.Error) -> Refusal {
  place = place_in_run_or_payment(input, error.path) else return by_path(input, error)
  Refusal { message: "{place}: {reason(input, error)}" }
}

// For a trip, or for the parts that a term's runs have in common.
pub fn by_path(input: [u8], error: json.Error) -> Refusal {
  if not is_half_emoji(error) { return Refusal { message: "{error}" } }
  if error.path.is_empty() { return Refusal { message: reason(input, error) } }
  Refusal { message: "\"{error.path}\": {reason(input, error)}" }
}

// Half an emoji gets a line number, since it may be in a field's name, which the path leaves out.
fn reason(input: [u8], error: json.Error) -> Text {
  if is_half_emoji(error) and error.offset is some(offset) {
    line = 1 + input[..offset].count(byte => byte == '\n')
    return "line {line}: {error.reason.unquoted()}"
  }

  error.reason.unquoted()
}

// Only its wording tells this error from the others, since it has no `json.Cause` of its own.
fn is_half_emoji(error: json.Error) -> Bool {
  error.reason.unquoted() == "has half of a surrogate pair"
}

// It begins as the text of a `terms.Problem` does, and goes on to name the field.
fn place_in_run_or_payment(input: [u8], path: Str) -> Text? {
  options = json.Options { allow_duplicates: true, keep_deeper_raw: true }
  term = json.parse_with(input, options) catch _ { return none }
  if is_own_field(term.root(), path) { return none }
  item = try first_item(term.root(), path)
  part = match item.list {
    "runs" if sound_label(item.value) is some(label) => "run {item.index + 1}, \"{label}\""
    "runs" => "run {item.index + 1}"
    "payments" => "payment {item.index + 1}"
    else => return none
  }

  if item.rest.is_empty() { part } else { "{part}: {field(item.value, item.rest)}" }
}

fn sound_label(run: Node) -> Name? {
  [label] = values_named(run, "label") else return none
  if json.has_lone_surrogate(label.json()) { return none }
  Name.of(try label.as_text())
}

fn field(parent: Node, path: Str) -> Text {
  if is_own_field(parent, path) { return "\"{path}\"" }
  if path.starts_with("riders.") and family_at_fault(parent) is some(family) {
    return "\"riders\" for \"{family}\""
  }

  item = first_item(parent, path) else return "\"{path}\""
  place = "item {item.index + 1} in \"{item.list}\""
  if item.rest.is_empty() { place } else { "\"{item.rest}\" of {place}" }
}

// An unknown field may have a name that only looks like a longer path.
fn is_own_field(parent: Node, path: Str) -> Bool { parent.get(path) is not none }

// The error's path has this name too, but with its escapes left in, and cut short if it's long.
fn family_at_fault(run: Node) -> Text? {
  riders = try values_named(run, "riders").first()
  var seen = Set<Text>()
  for family in try riders.as_object() {
    if not seen.add(family.name) { return family.name }
    _ = family.value.decode_strict<Riders>() catch _ { return family.name }
  }

  none
}

// The item of a list that a path begins with, and the rest of that path.
type Item { list: Str, index: Int, value: Node, rest: Str }

// Follows the first step of a path such as `runs[1].extras[0].cost`.
fn first_item(parent: Node, path: Str) -> Item? {
  (step, rest) = path.cut('.')
  (list, bracketed) = step.cut('[')
  index = try (try bracketed).trim_suffix("]").to_int()
  items = try values_named(parent, list).first()
  Item { list, index, value: items.item(index), rest: rest else "" }
}

// A name may be repeated. The reader stops at the repeat, so any other fault is in the first value.
fn values_named(parent: Node, name: Str) -> List<Node> {
  members = parent.as_object() else return []
  members.filter(member => member.name == name).map(member => member.value)
}
