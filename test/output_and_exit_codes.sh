#!/bin/sh
# Tests the output and exit codes of the built program, $PROGRAM. It runs in an empty folder.
set -eu

# Runs a command, saves what it prints in the files out and err, and checks its exit code.
expect_exit() {
  expected_code=$1
  shift
  code=0
  "$@" > out 2> err || code=$?
  if [ "$code" != "$expected_code" ]; then
    echo "$*: expected exit code $expected_code, but got $code: $(cat err)"
    exit 1
  fi
}

expect_text() {
  grep -qF -- "$2" "$1" || { echo "expected '$2' in $1, but got: $(cat "$1")"; exit 1; }
}

echo 280 0.5 > first
expect_exit 0 "$PROGRAM" init run first --pairs 2 --quorum 1 --deadline 1s
expect_exit 0 "$PROGRAM" join run 1+ --out state
printf '280\n0.5\n' | diff - state

# Pair 1 closes the round without 2+, which then can't overwrite the verdict, even through a link.
expect_exit 4 "$PROGRAM" arrive run 1+ 1 first --out state --timeout 0s
echo 290 1.5 | expect_exit 0 "$PROGRAM" arrive run 1- 1 - --out state
printf 'kept 1\nmembers 1+ 1-\nnext 2\n' | diff - out
ln -s run/closed/1 link
expect_exit 1 "$PROGRAM" arrive run 2+ 1 first --out link
expect_text err "can't be inside"
expect_exit 3 "$PROGRAM" arrive run 2+ 1 first --out state
printf '285\n1\n' | diff - state

# A closed round's results can be removed, and the run goes on.
rm -r run/rounds/1
expect_exit 0 "$PROGRAM" join run 1+ --out state
"$PROGRAM" show run 1 | cat > out
printf 'members 1+ 1-\n285\n1\n' | diff - out

# A waiter stops if its barrier is replaced, even by one that's just like it.
"$PROGRAM" arrive run 1+ 2 first --out state --timeout 1m 2> leftover &
waiter=$!
for _ in $(seq 600); do [ -e run/rounds/2/clock ] || sleep 0.1; done
kill -STOP $waiter
rm -r run
"$PROGRAM" init run first --pairs 2 --quorum 1 --deadline 1s || { kill -KILL $waiter; exit 1; }
kill -CONT $waiter
expect_exit 1 wait $waiter
expect_text leftover 'removed or replaced'

# A suspended waiter whose verdict has been cleared out stops, and doesn't close its round again.
"$PROGRAM" init long first --pairs 2 --quorum 1 --deadline 0s
"$PROGRAM" arrive long 2+ 1 first --out unwritten --timeout 1m 2> leftover &
waiter=$!
for _ in $(seq 600); do [ -e long/rounds/1/clock ] || sleep 0.1; done
kill -STOP $waiter
trap 'kill -KILL $waiter' EXIT
for round in 1 2; do
  expect_exit 4 "$PROGRAM" arrive long 1+ $round first --out state --timeout 0s
  expect_exit 0 "$PROGRAM" arrive long 1- $round first --out state --timeout 0s
done
rm long/closed/1
kill -CONT $waiter
trap - EXIT
expect_exit 5 wait $waiter
expect_text leftover 'verdict has been removed'
expect_exit 5 "$PROGRAM" arrive long 2- 1 first --out unwritten
expect_text err 'has to join'
[ ! -e unwritten ]
[ "$(ls long/closed)" = 2 ]

expect_exit 1 "$PROGRAM" join missing 1+ --out state
expect_text err 'no barrier'

expect_exit 0 "$PROGRAM" --help
expect_text out usage
