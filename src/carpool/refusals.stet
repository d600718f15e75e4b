// Words an error from reading JSON for a parent. The reader's own text is meant for a log: it
// counts from 0, and hides the names that came from the input.

import json { Node }
import carpool/trips { Name, Riders }

pub type Refusal { message: Text }

pub Refusal is Shown {
  fn text(self) -> Text { @message }
}

pub fn of_term(input: [u8], error: json.Error) -> Refusal {
  place = place_in_run_or_payment(input, error) else return by_path(input, error)
  Refusal { message: "{place}: {reason(input, error)}" }
}

// For a trip, or for the parts that a term's runs have in common.
pub fn by_path(input: [u8], error: json.Error) -> Refusal {
  if not is_half_emoji(error) { return Refusal { message: "{error}" } }
  if error.path.is_empty() { return Refusal { message: reason(input, error) } }
  Refusal { message: "\"{error.path}\": {reason(input, error)}" }
}

// Half an emoji gets a line number, since it may be in a field's name, which the path leaves out.
fn reason(input: [u8], error: json.Error) -> Text {
  if is_half_emoji(error) and error.offset is some(offset) {
    line = 1 + input[..offset].count(byte => byte == '\n')
    return "line {line}: {error.reason.unquoted()}"
  }

  error.reason.unquoted()
}

// Only its wording tells this error from the others, since it has no `json.Cause` of its own.
fn is_half_emoji(error: json.Error) -> Bool {
  error.reason.unquoted() == "has half of a surrogate pair"
}

// It begins as the text of a `terms.Problem` does, and goes on to name the field.
fn place_in_run_or_payment(input: [u8], error: json.Error) -> Text? {
  steps = steps_to(error)
  first = try steps.first()
  index = try first.index
  options = json.Options { allow_duplicates: true, keep_deeper_raw: true }
  term = json.parse_with(input, options) catch _ { return none }
  item = (try values_named(term.root(), first.name).first()).item(index)
  part = match first.name {
    "runs" if sound_label(item) is some(label) => "run {index + 1}, \"{label}\""
    "runs" => "run {index + 1}"
    "payments" => "payment {index + 1}"
    else => return none
  }

  if steps.size == 1 { return part }
  if steps.size == 3 and steps[1].name == "riders" and family_at_fault(item) is some(family) {
    return "{part}: \"riders\" for \"{family}\""
  }

  field = steps[1..].map(step => step.words()).reversed().join(" of ")
  "{part}: {field}"
}

fn sound_label(run: Node) -> Name? {
  [label] = values_named(run, "label") else return none
  if json.has_lone_surrogate(label.json()) { return none }
  Name.of(try label.as_text())
}

// The error's path has this name too, but with its escapes left in, and cut short if it's long.
fn family_at_fault(run: Node) -> Text? {
  riders = try values_named(run, "riders").first()
  var seen = Set<Text>()
  for family in try riders.as_object() {
    if not seen.add(family.name) { return family.name }
    _ = family.value.decode_strict<Riders>() catch _ { return family.name }
  }

  none
}

// A name may be repeated. The reader stops at the repeat, so any other fault is in the first value.
fn values_named(parent: Node, name: Str) -> List<Node> {
  members = parent.as_object() else return []
  members.filter(member => member.name == name).map(member => member.value)
}

// One step of a path, such as `parking` or `runs[1]`.
type Step { name: Text, index: Int? }

fn Step.words(self) -> Text {
  if @index is some(index) { "item {index + 1} in \"{@name}\"" } else { "\"{@name}\"" }
}

// A path may end with a family's or an unknown field's name, which can have dots and brackets of
// its own. The logged path stops before that name, as in `runs[2].riders.*, line 29`.
fn steps_to(error: json.Error) -> List<Step> {
  fields = if is_half_emoji(error) {
    error.path[..]
  } else {
    error.logged_path().cut(',').0.trim_suffix(".*")
  }

  if fields.is_empty() { return [] }
  var steps = fields.split('.').map(field => {
    (name, bracketed) = field.trim_suffix("]").cut('[')
    Step { name, index: bracketed?.to_int() }
  })

  if error.path.strip_prefix("{fields}.") is some(name) { steps.push(Step { name, index: none }) }
  steps
}
