#!/bin/sh
# Adds the library to a new project, as a user would, and calls it from there. The other tests are
# inside this project, so they can't tell what's out of a user's reach.
set -eu

library=$(cd "$(dirname "$0")/.." && pwd)
scratch=$(mktemp -d)
trap 'rm -rf "$scratch"' EXIT
cd "$scratch"

stet new user tool empty
cd user
stet add "$library" school/carpool

cat > src/main.stet <<'END'
import json
import school/carpool
import school/carpool/report
import school/carpool/trips { Trip }

const monday: Str = embed "monday.json"

fn main() {
  trip = json.decode_strict<Trip>(monday)
  Console.print(report.text(carpool.settle(trip)).trim_end())
  _ = carpool.settle(Trip { ..trip, roads: [] }) catch problem { Console.print("{problem}") }
}
END

# It gets the same report as the command does, and can tell why a trip is refused.
cp "$library/examples/monday.json" src/
"$PROGRAM" src/monday.json > ../expected
echo 'the distance from "Elm" to "School" is missing' >> ../expected
stet run > ../printed
diff ../expected ../printed

# It can settle a term too, save the result, and handle one that has lost its payments.
cat > src/main.stet <<'END'
import json
import school/carpool/ledger
import school/carpool/report
import school/carpool/terms { Term }

const term: Str = embed "term.json"

fn main() {
  settled = ledger.settle(json.decode_strict<Term>(term))
  Console.print(report.statements(settled).trim_end())
  Console.print("{settled.runs[0].settlement.value.cost}")
  saved = json.decode_strict<ledger.Ledger>(json.encode(settled))
  Console.print(report.statements(saved).trim_end())
  _ = report.statements(ledger.Ledger { ..saved, payments: [] }) catch ledger.Mismatch(mismatch) {
    if mismatch is :balance(family) { Console.print(family) }
  }
}
END

cp "$library/examples/term.json" src/
"$PROGRAM" --term src/term.json > ../expected
echo 10.00 >> ../expected
"$PROGRAM" --term src/term.json >> ../expected
echo Ito >> ../expected
stet run > ../printed
diff ../expected ../printed

# The README's two programs run just as they're written, and print what they say.
readme_program() {
  awk -v wanted="$1" '/^```/ { inside = $0 == "```stet" && ++seen == wanted; next } inside' \
    "$library/README.md"
}

readme_program 1 > src/main.stet
printf 'Ito: 1.50\nBerg: 7.50\n' > ../expected
stet run > ../printed
diff ../expected ../printed

readme_program 2 > src/main.stet
printf 'Ito pays Diaz 1.07\nIto pays Berg 2.77\n' > ../expected
stet run > ../printed
diff ../expected ../printed
