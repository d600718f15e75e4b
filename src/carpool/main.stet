// carpool [FILE] [--term] [--json]
//
// Exits with 1 if the trip or term is refused, and with 2 for a wrong option or input that can't be
// read.
import carpool
import cli
import io
import json
import system
import carpool/ledger
import carpool/report
import carpool/terms { Term }
import carpool/trips { Trip }
import ./refusals

// Divides the cost of a school run among families. Reads the trip as JSON from FILE or standard
// input.
data Options {
  file: cli.FileOrDash?,
  term: Bool,  // read a whole term, and say who pays whom
  json: Bool,  // print the shares as JSON
}

Options is cli.Cli { file as "FILE" }

fn main() -> u8 {
  options = cli.read<Options>("carpool") catch e { return cli.report(e) }
  input = io.reader_or_stdin(options.file?.path()).read_all() catch e { return stop(2, "{e}") }
  output = settle(input, options) catch e { return stop(1, "{e}") }
  io.with_stdout(add => add(output)) catch e { return stop(3, "output was lost: {e}") }
  0
}

// An unknown field is refused, since a misspelled "toll" would otherwise be a free road.
fn settle(input: [u8], options: Options) -> Text {
  if options.term {
    term = json.decode_strict<Term>(input) catch e { fail refusals.of_term(input, e) }
    settled = ledger.settle(term)
    if options.json { "{json.pretty(json.encode(settled))}\n" } else { report.statements(settled) }
  } else {
    trip = json.decode_strict<Trip>(input) catch e { fail refusals.of_trip(input, e) }
    settlement = carpool.settle(trip)
    if options.json { "{json.pretty(json.encode(settlement))}\n" } else { report.text(settlement) }
  }
}

fn stop(exit_code: u8, message: Str) -> u8 {
  io.report(exit_code, "carpool: {system.unquoted_line(message)}")
}
