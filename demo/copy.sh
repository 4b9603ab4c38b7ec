#!/bin/sh
# copy.sh FOLDER MEMBER ROUNDS [SLOW_ROUND]
#
# One copy of a toy model, and the loop that a real one needs around it. $MEET is the program.
set -eu
folder=$1 member=$2 rounds=$3 slow_round=${4:-0}
state=$folder.state$member result=$folder.result$member

# Temperatures relax toward 288 K, from a state that's nudged by the pair's number and the sign.
model() {
  awk -v pair="${member%[+-]}" -v sign="${member##*[0-9]}1" \
    '{ x = $1 + sign * pair / 10; printf "%.17g\n", x + (288 - x) / 4 }' "$state" > "$result"
  if [ "$round" = "$slow_round" ]; then sleep 1.5; fi
}

report=$("$MEET" join "$folder" "$member" --out "$state")
while round=${report##*next }; [ "$round" -le "$rounds" ]; do
  model

  report=$("$MEET" arrive "$folder" "$member" "$round" "$result" --out "$state") || case $? in
    3) ;;  # This copy was left behind. It goes on all the same, from the state that it's given.
    5) report=$("$MEET" join "$folder" "$member" --out "$state") ;;  # Its round was cleared out.
    *) exit 1 ;;
  esac
  echo "$member:" $report
done
