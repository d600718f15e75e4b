#!/bin/sh
# Checks that the README shows the examples as they are, and that its commands print what it says.
set -eu

library=$(cd "$(dirname "$0")/.." && pwd)
scratch=$(mktemp -d)
trap 'rm -rf "$scratch"' EXIT
cd "$scratch"

mkdir tmp examples
cp "$PROGRAM" tmp/carpool
cp "$library/examples/monday.json" "$library/examples/term.json" examples/

# Prints what's inside the README's blocks in one language.
blocks() {
  awk -v language="$1" '/^```/ { inside = $0 == "```" language; next } inside' "$library/README.md"
}

# It shows the whole trip, and the term's runs and payments.
blocks json > shown
{ cat examples/monday.json; sed -n '/"runs"/,/"payments"/p' examples/term.json; } | diff shown -

blocks console | sed -n 's/^\$ //p' > commands
blocks console | grep -v '^\$ ' > shown
sh -e commands > printed
diff shown printed
