// Lays a settlement out for the parents to read.

pub module

import unicode
import ./carpool { Settlement, Share }
import ./trips { Money }

pub fn text(settlement: Settlement) -> Text {
  var rows = List<List<Text>>()
  for share in settlement.shares {
    rows.append(bill(share, settlement.driver))
    rows.push([])
  }

  rows.push(row("Trip cost", settlement.cost))
  rows.push(row("Due to {settlement.driver} in all", settlement.due_to_driver))

  // The heading is a table of its own, so that its names are made safe just as the bills' are.
  first_line = unicode.format_table([[heading(settlement)]], [:left])
  "{first_line}\n{unicode.format_table(rows, [:left, :right])}"
}

fn heading(settlement: Settlement) -> Text {
  if settlement.route.is_empty() { return "Nobody rode." }
  route = settlement.route.join(" > ")
  "{settlement.driver} drove {route}, a distance of {settlement.distance.text().without_trailing_zeros()}."
}

fn bill(share: Share, driver: Str) -> List<List<Text>> {
  var rows: List<List<Text>> = [[share.family]]
  for (label, amount) in [
    ("Distance", share.for_distance),
    ("Tolls", share.for_tolls),
    ("Riders", share.for_riders),
  ] {
    if amount != 0 { rows.push(row("  {label}", amount)) }
  }

  for extra in share.extras { rows.push(row("  Extra: {extra.name}", extra.cost)) }
  for extra in share.waived_extras { rows.push(["  Extra: {extra.name}", "waived"]) }
  rows.push(
    row(
      if share.family == driver { "  Own share, already paid" } else { "  Due to {driver}" },
      share.total,
    )
  )
  rows
}

fn row(label: Str, amount: Money) -> List<Text> { [label, amount.text()] }
