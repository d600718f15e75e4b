# Reviews

## 2027-01-07, after parking was added

No wrong amount was found. There's one bug, which only a caller of the library can meet.

### What was tried

- 8,000 random trips and terms through the built command, against a separate model in exact
  fractions. They had ties, neighbors, absences, parking, roads that differ by direction, stops at
  the school, runs home, round trips and the largest numbers. Every route, item, balance and count
  of transfers agreed, as did the reports' totals and the 267 refusals for a missing road.
- About 30 ways to write `parking`, odd `riders` on a run, repeated and unknown fields, and input
  that was cut short, doubled, deeply nested, not UTF-8, or the command's own output.
- Names with control characters, direction marks, wide letters and emoji. A missing file, a folder
  and a full disk.
- Eight families on 1,000 runs (0.2 s) and 40,000 (8 s). A million extras, 500,000 payments and
  250,000 roads each took under a second.
- From another project, writing a trip, a term, a settlement and a ledger as JSON and reading them
  back.

### Bugs

1. **The statements of a saved term's result panic, or leave out its payments.**
   - Input: in a project that has added the library, with `term` read from examples/term.json:

         saved = json.decode_strict<ledger.Ledger>(json.encode(ledger.settle(term)))
         Console.print(report.statements(saved))

   - Right answer: the statements that it had before it was saved, ending "Ito pays Berg 2.77", or
     else a refusal that the caller can handle. The library reads its own result without complaint,
     and a single trip's result does come back whole. A comment in ledger.stet names this gap, but
     README.md, NOTES.md and the comment on `report.statements` don't.
   - What it did: it panicked with exit 101, "stopped: Index at …/report.stet:71 (index 0, size 0)".
     With the term's runs taken out, it printed wrong statements with no warning. Ito's went from
     "In all 0.00 0.00" straight to "Ito owes 5.00", without "Received 5.00 from Diaz".

### For the owner to decide

These follow README.md and NOTES.md, but could hurt or puzzle a parent.

- **Should a term's statements show a waived extra?** Give examples/term.json one run, which Ito
  drives, with Berg absent and a Ticket of 40.00 for Berg. It's waived, as decided, so Ito isn't
  repaid. A trip's report would say "waived", but no statement mentions it. Only `--json` does.
- **Should every refusal count runs from 1?** Parking of -1 on the second run is refused as
  `runs[1].parking`, with no label, while a repeated label there is "run 2". A parent could look at
  the wrong run.
- **Should one family pay both cents?** Three families at one stop share a fare of 1.00 and parking
  of 1.00. With a child each they pay 0.67, 0.67 and 0.66. If the first has two, they pay 0.68, 0.66
  and 0.66, though riders cost nothing. This belongs with the open question in NOTES.md.
- **Is a name that's only a direction mark blank?** With Berg renamed `"\u200e"`, the example term
  is settled, and ends "Ito pays  2.77". A name that's only a zero-width space is refused.

### What's called proved

Each sentence in README.md was read against its claims, and three were corrected:

- No claim says that a term's run uses the term's running costs. That's only tested. Its start,
  which was listed as only tested, is proved.
- A group's price has just distance and tolls. The words took in riders, extras and parking too.
- The words could be read to say that cents in toll items count as spare cents paid. They don't.
