# Reviews

## 2027-01-07, after parking was added

No wrong amount was found. There's one bug, which only a caller of the library can meet.

### What was tried

- 8,000 random trips and terms through the built command, against a separate model in exact
  fractions. They had ties, neighbors, absences, parking, roads that differ by direction, stops at
  the school, runs home, round trips and the largest numbers. Every route, item, balance and count
  of transfers agreed, as did the reports' totals and the 267 refusals for a missing road.
- About 30 ways to write `parking`, odd `riders` on a run, repeated and unknown fields, and input
  that was cut short, doubled, deeply nested, not UTF-8, or the command's own output.
- Names with control characters, direction marks, wide letters and emoji. A missing file, a folder
  and a full disk.
- Eight families on 1,000 runs (0.2 s) and 40,000 (8 s). A million extras, 500,000 payments and
  250,000 roads each took under a second.
- From another project, writing a trip, a term, a settlement and a ledger as JSON and reading them
  back.

### Bugs

1. **The statements of a saved term's result panic, or leave out its payments.**
   - Input: in a project that has added the library, with `term` read from examples/term.json:

         saved = json.decode_strict<ledger.Ledger>(json.encode(ledger.settle(term)))
         Console.print(report.statements(saved))

   - Right answer: the statements that it had before it was saved, ending "Ito pays Berg 2.77", or
     else a refusal that the caller can handle. The library reads its own result without complaint,
     and a single trip's result does come back whole. A comment in ledger.stet names this gap, but
     README.md, NOTES.md and the comment on `report.statements` don't.
   - What it did: it panicked with exit 101, "stopped: Index at …/report.stet:71 (index 0, size 0)".
     With the term's runs taken out, it printed wrong statements with no warning. Ito's went from
     "In all 0.00 0.00" straight to "Ito owes 5.00", without "Received 5.00 from Diaz".

### For the owner to decide

These follow README.md and NOTES.md, but could hurt or puzzle a parent.

- **Should a term's statements show a waived extra?** Give examples/term.json one run, which Ito
  drives, with Berg absent and a Ticket of 40.00 for Berg. It's waived, as decided, so Ito isn't
  repaid. A trip's report would say "waived", but no statement mentions it. Only `--json` does.
- **Should every refusal count runs from 1?** Parking of -1 on the second run is refused as
  `runs[1].parking`, with no label, while a repeated label there is "run 2". A parent could look at
  the wrong run.
- **Should one family pay both cents?** Three families at one stop share a fare of 1.00 and parking
  of 1.00. With a child each they pay 0.67, 0.67 and 0.66. If the first has two, they pay 0.68, 0.66
  and 0.66, though riders cost nothing. This belongs with the open question in NOTES.md.
- **Is a name that's only a direction mark blank?** With Berg renamed `"\u200e"`, the example term
  is settled, and ends "Ito pays  2.77". A name that's only a zero-width space is refused.

### What's called proved

Each sentence in README.md was read against its claims, and three were corrected:

- No claim says that a term's run uses the term's running costs. That's only tested. Its start,
  which was listed as only tested, is proved.
- A group's price has just distance and tolls. The words took in riders, extras and parking too.
- The words could be read to say that cents in toll items count as spare cents paid. They don't.

## 2027-01-07, a second look at the same code

No wrong amount was found. There's one small bug, in a refusal. The bug above is still open.

### What was tried

- All 8,512 sets of eight whole balances from -7 to 7 that add up to zero, each in one shuffled
  order. They're full of ties, and the transfers were always sorted, and as few as a separate search
  found.
- 300 trips with stops along one straight road, whose shares have a known formula. All agreed.
- 600 random terms. With no parking, each gave the same report and JSON as the build from before
  parking, apart from `for_parking`. With parking, each statement had just the right runs, no share
  changed on shuffling the roads or adding a family that never rides, and recording the transfers as
  payments left everyone square.
- About 45 ways to write a distance, a rate or riders. Each field of both examples left out, null,
  empty or of the wrong type. Whether a refusal names the run or payment, for a dozen faults.
- A byte-order mark, CR LF, UTF-16, links, odd file names and options, a pipe that stalls for 35 s,
  a term given as a trip and the reverse, and labels that look like a statement's own lines.
- 1,000 runs with stop names of 2,000 letters (0.7 s), or with 20,000 unused stops (1.1 s).
- From another project, building a run in code, printing one run's bills, and matching on a refusal.

### Bugs

1. **A term with half an emoji in it is refused with no hint of where.**
   - Input: examples/term.json with `--term`, and the label `"Tue"` changed to `"Tue \ud83d"`. A
     JavaScript app writes that if it cuts a label short in the middle of an emoji.
   - Right answer: a refusal that names the run, as `runs[1].label`. Rule 20 in NOTES.md says that for
     any fault the refusal says which run or payment has it, and its rules for a term say that a
     value that's refused as the JSON is read is named by its path.
   - What it did: it exited with 1, and printed `carpool: "*": has half of a surrogate pair`, with no
     run, path or line. It does the same for an extra's name or a payment's `to`.

### For the owner to decide

These break no rule, but could cost a parent money.

- **Should paying one transfer leave the others as they were?** Take the runs out of
  examples/term.json, add Shah and then Cole, and make the payments Ito to Berg 7, Diaz to Berg 2,
  Diaz to Shah 1 and Cole to Shah 7. Berg is told to pay Ito 7.00 and Diaz 2.00, and Shah to pay Diaz
  1.00 and Cole 7.00. Record Berg's 2.00, and now Berg pays Cole 7.00 and Shah pays Ito 7.00. Both
  lists are right, but if Berg follows the old and Shah the new, Ito is paid twice and Cole not at
  all. The others changed after 11 of 2,018 transfers, on small random balances.
- **Should a trip pick up at its start first, as a term's run does?** Leave Elm out of the pickup
  order in examples/monday.json, and it's refused because Elm isn't there. Add it at the end, and the
  route is Elm > Farm > Oak > Elm > School, for 17.10 instead of 15.10. The car goes back for the
  driver's own child, and everyone pays for that. A term with that same order doesn't go back.
- **Should README.md tell callers to use `json.decode_strict`?** With "toll" misspelled "tolls" in
  examples/monday.json, the command refuses the trip. A caller who reads it with `json.decode` gets
  14.10 instead of 15.10, with no warning. Only a comment in the command names this.
