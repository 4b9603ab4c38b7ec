#!/bin/sh
# Runs the demo's copies with a pair that's dead at first, and then comes back.
set -eu
export MEET="$PROGRAM"
. "$(dirname "$0")/support.sh"
time_limit=100  # That's far short of the deadline.
echo 272 | "$MEET" init run - --pairs 3 --quorum 2 --deadline 1h --aside-after 1

# Round 1's deadline has long passed, and the other rounds don't wait for pair 3.
plant_old_clock 1
run_copies 12 1+ 1- 2+ 2-
"$MEET" status run | tail -n 2 | xargs | grep -qx 'aside 3+ aside 3-'

# Both book, are called back when round 13 closes, and count from round 14 on.
run_copies 15 3+ 3- 2> notices &
returning=$!
for _ in $(seq 600); do
  if [ "$("$MEET" status run | grep -c booked)" = 2 ]; then break; fi
  sleep 0.1
done

run_copies 15 1+ 1- 2+ 2-
wait $returning
[ "$(grep -c aside notices)" = 2 ]
diff - log3+ <<END
3+: kept 14 members 1+ 1- 2+ 2- 3+ 3- next 15
3+: kept 15 members 1+ 1- 2+ 2- 3+ 3- next 16
END
