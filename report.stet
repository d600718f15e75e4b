// Lays a settlement or a term's ledger out for the parents to read.

pub module

import unicode
import ./carpool { Settlement, Share }
import ./ledger { Balance, Ledger, Mismatch }
import ./trips { Money }

pub fn text(settlement: Settlement) -> Text {
  var rows = List<List<Text>>()
  for share in settlement.shares {
    rows.append(bill(share, settlement.driver))
    rows.push([])
  }

  rows.push(row("Trip cost", settlement.cost))
  rows.push(row("Due to {settlement.driver} in all", settlement.due_to_driver))

  // The heading is a table of its own, so that its names are made safe just as the bills' are.
  first_line = unicode.format_table([[heading(settlement)]], [:left])
  "{first_line}\n{unicode.format_table(rows, [:left, :right])}"
}

fn heading(settlement: Settlement) -> Text {
  if settlement.route.is_empty() { return "Nobody rode." }
  route = settlement.route.join(" > ")
  "{settlement.driver} drove {route}, a distance of {settlement.distance.text().without_trailing_zeros()}."
}

fn bill(share: Share, driver: Str) -> List<List<Text>> {
  var rows: List<List<Text>> = [[share.family]]
  for (label, amount) in [
    ("Distance", share.for_distance),
    ("Tolls", share.for_tolls),
    ("Parking", share.for_parking),
    ("Riders", share.for_riders),
  ] {
    if amount != 0 { rows.push(row("  {label}", amount)) }
  }

  for extra in share.extras { rows.push(row("  Extra: {extra.name}", extra.cost)) }
  for extra in share.waived_extras { rows.push(["  Extra: {extra.name}", "waived"]) }
  rows.push(
    row(
      if share.family == driver { "  Own share, already paid" } else { "  Due to {driver}" },
      share.total,
    )
  )
  rows
}

fn row(label: Str, amount: Money) -> List<Text> { [label, amount.text()] }

// Returns a statement for each family, and then who pays whom. It fails if the ledger's parts don't
// fit together, as in a saved one that has lost some of them.
pub fn statements(ledger: Ledger) -> Text fails Mismatch {
  claim never panics
  claim succeeds == ledger.fits_together()

  ledger.check()
  var output = ""
  for member, balance in ledger.balances {
    output.add(runs_table(ledger, member))
    output.add(lines(waived_lines(ledger, balance.family)))
    output.add(lines(payment_lines(ledger, balance.family) + [standing(balance), ""]))
  }

  if ledger.transfers.is_empty() { return "{output}Everyone is square.\n" }
  output + lines(ledger.transfers.map(each => "{each.from} pays {each.to} {each.amount}"))
}

fn runs_table(ledger: Ledger, member: Int) -> Text {
  balance = ledger.balances[member]
  var rows: List<List<Text>> = [[balance.family, "Share", "Paid as driver"]]
  for run in ledger.runs {
    if run.riders[member] > 0 or run.driver() == balance.family {
      share = run.shares()[member].total
      rows.push(["  {run.label}", share.text(), run.cost_if_driven_by(balance.family).text()])
    }
  }

  rows.push(["  In all", balance.shares.text(), balance.drove.text()])
  unicode.format_table(rows, [:left, :right, :right])
}

fn waived_lines(ledger: Ledger, family: Str) -> List<Text> {
  var listed = List<Text>()
  for run in ledger.runs {
    driver = run.driver()
    for share in run.shares() {
      if family != share.family and family != driver { continue }
      for extra in share.waived_extras {
        what = "{extra.name} {extra.cost} for {share.family}"
        listed.push("  Waived on {run.label}: {what}, paid by {driver}")
      }
    }
  }

  listed
}

fn payment_lines(ledger: Ledger, family: Str) -> List<Text> {
  var listed = List<Text>()
  for payment in ledger.payments {
    if payment.from == family { listed.push("  Sent {payment.amount} to {payment.to}") }
    if payment.to == family {
      listed.push("  Received {payment.amount} from {payment.from}")
    }
  }

  listed
}

fn standing(balance: Balance) -> Text {
  if balance.balance > 0 { return "  {balance.family} is owed {balance.balance}" }
  if balance.balance < 0 { return "  {balance.family} owes {-balance.balance}" }
  "  {balance.family} owes nothing"
}

// The lines are a table of one column, so that their names are made safe just as the bills' are.
fn lines(texts: [Text]) -> Text { unicode.format_table(texts.map(line => [line]), [:left]) }
