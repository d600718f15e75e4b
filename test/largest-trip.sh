#!/bin/sh
# Runs the built program on the largest trip: eight families, each with the most riders and the most
# extras, and every number at its limit.
set -eu

scratch=$(mktemp -d)
trap 'rm -rf "$scratch"' EXIT
cd "$scratch"

# Prints that trip, with as many extras for each family as the argument says.
trip() {
  roads=''
  for to in 1 2 3 4 5 6 7 8 9; do
    for from in $(seq 0 $((to - 1))); do
      roads="$roads${roads:+,}{\"from\":\"$from\",\"to\":\"$to\",\"distance\":100000,\"toll\":1000000000}"
    done
  done

  echo '{"driver":"F1","start":"0","school":"9","return_to":"0","parking":1000000000,'
  echo '"pickup_order":["1","2","3","4","5","6","7","8"],'
  echo '"running_costs":{"per_distance":100000,"per_rider":1000000000},'
  echo "\"roads\":[$roads],\"families\":["
  for i in 1 2 3 4 5 6 7 8; do
    [ "$i" = 1 ] || echo ,
    echo "{\"name\":\"F$i\",\"stop\":\"$i\",\"riders\":10000,\"extras\":["
    yes '{"name":"x","cost":1000000000},' | head -n $(($1 - 1))
    echo '{"name":"x","cost":1000000000}]}'
  done

  echo ']}'
}

# Ten legs at 11 billion and the parking are split evenly, and then come the riders and extras.
share=$((13750000000 + 125000000 + 10000000000000 + 1000000000000000))
printf '%s.00\n' $share $share $share $share $share $share $share $share \
  $((8 * share)) $((7 * share)) > expected
trip 1000000 | "$PROGRAM" | grep -v Extra > report
awk '/Own share|Due to|Trip cost/ { print $NF }' report | diff expected -

code=0
trip 1000001 2> /dev/null | "$PROGRAM" > out 2> err || code=$?
[ "$code" = 1 ]
[ ! -s out ]
grep -q 'families\[0\].extras' err
