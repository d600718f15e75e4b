#!/bin/sh
# Runs the built program on a term of 1,000 runs and eight families, which has to take a few seconds
# at most. Each family has its own stop, which is the most work. The table of roads also covers many
# stops that nobody uses, and those mustn't slow each run down.
set -eu

scratch=$(mktemp -d)
trap 'rm -rf "$scratch"' EXIT
cd "$scratch"

# The school is place 0, and family i lives at place i. Every two places are 2 apart.
awk 'BEGIN {
  printf "{\"school\":\"0\",\"running_costs\":{\"per_distance\":0.5},\"pickup_order\":["
  for (i = 1; i <= 200; i++) printf "%s\"%d\"", (i > 1 ? "," : ""), i
  printf "],\"families\":["
  for (i = 1; i <= 8; i++) {
    printf "%s{\"name\":\"F%d\",\"stop\":\"%d\",\"riders\":1}", (i > 1 ? "," : ""), i, i
  }
  printf "],\"roads\":["
  for (i = 1; i <= 200; i++) for (j = 0; j < i; j++) {
    printf "%s{\"from\":\"%d\",\"to\":\"%d\",\"distance\":2}", (i > 1 ? "," : ""), i, j
  }
  printf "],\"runs\":["
  for (i = 0; i < 1000; i++) {
    printf "%s{\"label\":\"R%d\",\"driver\":\"F%d\",", (i ? "," : ""), i, 1 + i % 8
    printf "\"round_trip\":true,\"home\":%s}", (i % 3 ? "true" : "false")
  }
  print "],\"payments\":[{\"from\":\"F8\",\"to\":\"F1\",\"amount\":2.5}]}"
}' > term.json

# Each run has nine legs at 1.00, and each family drives as many, so only the payment is left over.
timeout 5 "$PROGRAM" --term term.json > report
[ "$(grep -c '^  In all  *1125.00  *1125.00$' report)" = 8 ]
[ "$(grep -c '^  R[0-9]' report)" = 8000 ]
[ "$(grep ' pays ' report)" = 'F1 pays F8 2.50' ]

timeout 5 "$PROGRAM" --term --json term.json > result
[ "$(grep -c '"label"' result)" = 1000 ]

# Parking of 0.07 has the most odd cents to give out, and the families take turns to pay them.
sed 's/"round_trip"/"parking":0.07,&/g' term.json > parked.json
timeout 5 "$PROGRAM" --term parked.json > report
[ "$(grep -c '^  In all  *1133.75  *1133.75$' report)" = 8 ]
