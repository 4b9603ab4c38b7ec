#!/bin/sh
# Runs the demo. Who is kept depends on the machine's speed, but the forecast doesn't: the
# toy model is linear, so the nudges of any complete pairs cancel.
set -eu
sh "$(dirname "$0")/../demo/run.sh" "$PROGRAM" > out
tail -n 2 out | awk '{ printf "%.6f\n", $1 }' > forecast
printf '281.250000\n294.750000\n' | diff - forecast
