#!/bin/sh
# Runs the built program on a term whose runs cost just as much as the limit allows, with the most
# extras that a family can have on a run, and then on one that's a cent over.
set -eu

scratch=$(mktemp -d)
trap 'rm -rf "$scratch"' EXIT
cd "$scratch"

# Prints that term, with the argument as its payments. Diaz's riders cost 10 trillion on each of 900
# runs, and the last run's extras cost as much as 100 more would.
term() {
  echo '{"school":"School","pickup_order":["Elm"],'
  echo '"running_costs":{"per_distance":0,"per_rider":1000000000},'
  echo '"families":[{"name":"Ito","stop":"Elm","riders":0},{"name":"Diaz","stop":"Elm","riders":10000}],'
  echo "\"roads\":[{\"from\":\"Elm\",\"to\":\"School\",\"distance\":1}],\"payments\":[$1],\"runs\":["
  seq 899 | sed 's/.*/{"label":"&","driver":"Ito"},/'
  echo '{"label":"900","driver":"Ito","extras":['
  yes '{"family":"Diaz","name":"x","cost":1000000000},' | head -n 999999
  echo '{"family":"Diaz","name":"x","cost":1000000000}]}]}'
}

term '' | "$PROGRAM" --term > report
[ "$(tail -n 1 report)" = 'Diaz pays Ito 10000000000000000.00' ]

# With Diaz absent, each of those extras is waived, and has a line in both statements.
term '' | sed 's/"riders":10000/"riders":0/' | "$PROGRAM" --term > report
[ "$(grep -c '^  Waived on 900: x 1000000000.00 for Diaz, paid by Ito$' report)" = 2000000 ]

code=0
term '{"from":"Diaz","to":"Ito","amount":0.01}' | "$PROGRAM" --term > out 2> err || code=$?
[ "$code" = 1 ]
[ ! -s out ]
grep -q "^carpool: payment 1: the runs and payments can't add up to more than" err
