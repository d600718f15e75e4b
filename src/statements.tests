// Rules that every term's statements keep, tried on generated terms and on damaged results.
import json { Node, Tree }
import ../ledger { Ledger }
import ../report
import ./samples { example_term, paths_in }
import ./term_model { generated_term }

test "saving a result and reading it back changes nothing in its statements" (seed: u64) {
  settled = ledger.settle(generated_term(seed))
  saved = json.encode(settled)
  expect report.statements(json.decode_strict<Ledger>(saved)) == report.statements(settled)
  expect report.statements(json.decode<Ledger>(json.pretty(saved))) == report.statements(settled)
}

test "every extra is either charged, or shown as waived to its family and the driver" (seed: u64) {
  term = generated_term(seed)
  settled = ledger.settle(term)
  statements = report.statements(settled).split_text("\n\n").map(part => part.lines())
  var waived = List.filled(term.families.size, List<Text>())
  for at, run in term.runs {
    for member, family in term.families {
      extras = run.extras.filter(extra => extra.family == family.name)
      share = settled.runs[at].settlement.value.shares[member]
      if share.extras.map(extra => extra.cost) == extras.map(extra => extra.cost) { continue }
      for extra in extras {
        line = "  Waived on {run.label}: {extra.name} {extra.cost} "
          + "for {extra.family}, paid by {run.driver}"
        for reader, each in term.families {
          if each.name == extra.family or each.name == run.driver { waived[reader].push(line) }
        }
      }
    }
  }

  for member, expected in waived {
    lines = statements[member]
    totals = lines.find_where(line => line.starts_with("  In all")) else panic("it has no totals")
    expect lines[totals + 1..].first_items(expected.size).join("\n") == expected.join("\n")
    expect lines.count(line => line.contains("Waived")) == expected.size
  }
}

fn line_count(saved: Tree) -> Int {
  report.statements(json.decode<Ledger>(saved.json())).lines().size
}

test "with any one value removed or replaced, a result is refused or keeps every line" {
  // A result that has lost a waived extra is the true result of another term, so this has none.
  var term = example_term()
  term.runs[2].extras = []
  saved = json.parse(json.encode(ledger.settle(term))).tree()
  whole = line_count(saved)
  replacement: Text? = each(
    none,
    "0",
    "1",
    "-1",
    "92233720368547758.07",
    "-92233720368547758.08",
    "[]",
    `"Ito"`,
    `"Berg"`,
    `"Kim"`,
  )
  for path in paths_in(saved.root()) {
    var damaged = copy saved
    if replacement is some(text) {
      expect damaged.put_at(path.map(step => step[..]), json.parse(text).tree())
    } else {
      expect damaged.remove_at(path.map(step => step[..])) is not none
    }

    left = line_count(damaged) catch _ { continue }

    // A family can ride for 0.00, so giving Berg a rider on Wed makes a sound result.
    adds_rider = path == ["runs", "2", "riders", "2"] and replacement == "1"
    expect (path, left) == (path, if adds_rider { whole + 1 } else { whole })
  }
}
