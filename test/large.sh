#!/bin/sh
# Runs a round with a large state, and one with more members than the closer has file descriptors.
set -eu

# meet_once FOLDER PAIRS SIZE: every + leaves 3, 4, 5 … and every - leaves -1, 0, 1 …
meet_once() {
  seq 1 "$3" > "$1.expected"
  seq 3 $(($3 + 2)) > "$1.input+"
  seq -1 $(($3 - 2)) > "$1.input-"
  "$PROGRAM" init "$1" "$1.expected" --pairs "$2" --quorum 1 --deadline 1h
  waiters=
  for pair in $(seq "$2"); do
    for sign in + -; do
      "$PROGRAM" arrive "$1" "$pair$sign" 1 "$1.input$sign" --out "$1.state$pair$sign" \
        --timeout 5m > "$1.report$pair$sign" &
      waiters="$waiters $!"
    done
  done

  for waiter in $waiters; do wait "$waiter"; done
  for state in "$1".state*; do cmp "$1.expected" "$state"; done
  for report in "$1".report*; do cmp "$1.report1+" "$report"; done
  [ "$(grep members "$1.report1+" | wc -w)" = $((2 * $2 + 1)) ]
}

meet_once wide 5 999999
ulimit -n 64
meet_once crowded 100 10
