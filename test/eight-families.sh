#!/bin/sh
# Runs the built program on the most families that a trip can have. They live along one road, where
# the Shapley values are known: each stretch is split among those who need the car to go that far.
set -eu

scratch=$(mktemp -d)
trap 'rm -rf "$scratch"' EXIT
cd "$scratch"

# The driver starts at the school, which is place 0. Family i lives 840 * i away, at place i.
families='' roads=''
for i in 1 2 3 4 5 6 7 8; do
  families="$families${families:+,}{\"name\":\"F$i\",\"stop\":\"$i\",\"riders\":1}"
  for j in $(seq 0 $((i - 1))); do
    roads="$roads${roads:+,}{\"from\":\"$i\",\"to\":\"$j\",\"distance\":$((840 * (i - j)))}"
  done
done

cat > trip.json <<END
{"driver":"F1","start":"0","pickup_order":["8","7","6","5","4","3","2","1"],"school":"0",
 "running_costs":{"per_distance":0.5},"families":[$families],"roads":[$roads]}
END

# Each stretch costs 840 there and back, so the shares are 840/8, that plus 840/7, and so on.
printf '%s.00\n' 105 225 365 533 743 1023 1443 2283 6720 6615 > expected
"$PROGRAM" trip.json > report
awk '/Own share|Due to|Trip cost/ { print $NF }' report | diff expected -

code=0
echo '{}' | "$PROGRAM" > out 2> err || code=$?
[ "$code" = 1 ]
[ ! -s out ]
[ -s err ]

# A report that can't be written isn't a success.
if [ -w /dev/full ]; then
  code=0
  "$PROGRAM" trip.json > /dev/full 2> err || code=$?
  [ "$code" = 3 ]
  grep -q '^carpool: output was lost' err
fi
