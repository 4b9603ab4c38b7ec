#!/bin/sh
# run.sh PROGRAM
#
# Runs three pairs for three rounds, in a temporary folder. 3- is too slow in round 2.
set -eu
export MEET="$1"
work=$(mktemp -d)
trap 'rm -rf "$work"' EXIT

echo 272 304 | "$MEET" init "$work/run" - --pairs 3 --quorum 2 --deadline 1s
for member in 1+ 1- 2+ 2- 3+; do sh "$(dirname "$0")/copy.sh" "$work/run" "$member" 3 & done
sh "$(dirname "$0")/copy.sh" "$work/run" 3- 3 2
wait
"$MEET" show "$work/run" 3
