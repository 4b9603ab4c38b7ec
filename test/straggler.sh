#!/bin/sh
# Runs the demo's copies with a pair that's so late that its round has been cleared out.
set -eu
. "$(dirname "$0")/support.sh"
time_limit=50
echo 272 | "$PROGRAM" init run - --pairs 3 --quorum 2 --deadline 1h

# Stands in for the program. It holds pair 3's results back until round 1 has been cleared out, and
# clears each round as soon as 1+ has been told of it.
cat > meet <<'END'
#!/bin/sh
case "$1 $3" in
  "arrive 3"?) touch "late$3"; until [ -e cleared ]; do sleep 0.1; done ;;
  "arrive 1+") "$PROGRAM" "$@" && "$PROGRAM" clear run "$4" >> clearing 2>&1; exit ;;
esac
exec "$PROGRAM" "$@"
END
chmod +x meet
export MEET=./meet

# The deadlines of rounds 1 and 2 have long passed, and the other rounds wait for everyone.
for round in 1 2; do plant_old_clock $round; done

start_copies 15 3+ 3-
stragglers=$copies
for _ in $(seq 500); do [ -e late3+ ] && [ -e late3- ] || sleep 0.1; done
run_copies 2 1+ 1- 2+ 2-
[ "$(ls run/closed)" = 2 ]
touch cleared

start_copies 15 1+ 1- 2+ 2-
trap 'kill $copies' EXIT
wait_for $stragglers $copies
trap - EXIT
[ "$(cat log3+ log3- | grep -c kept)" = 26 ]

# The nudges only cancel if pair 3 went on from round 2's average. This is 288 - 16 * 0.75 ^ 15.
[ "$(awk '{ printf "%.6f", $1 }' run.state3-)" = 287.786185 ]
