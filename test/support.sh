# What the scripts that run the demo's copies share. It isn't a test itself.
copy="$(dirname "$0")/../demo/copy.sh"

# start_copies LAST_ROUND MEMBER...: starts these copies on the barrier `run`, and sets $copies to
# their processes. Each writes to its own log, and is stopped after $time_limit seconds.
start_copies() {
  last_round=$1 copies=
  shift
  for member in "$@"; do
    timeout "$time_limit" sh "$copy" run "$member" "$last_round" > "log$member" &
    copies="$copies $!"
  done
}

# wait_for PROCESS...: fails if any of them did.
wait_for() {
  for process in "$@"; do wait "$process"; done
}

# run_copies LAST_ROUND MEMBER...
run_copies() {
  start_copies "$@"
  wait_for $copies
}

# plant_old_clock ROUND: makes it so that the round's deadline has long passed.
plant_old_clock() {
  mkdir "run/rounds/$1"
  echo '{"started":"2020-01-01T00:00:00Z"}' > "run/rounds/$1/clock"
}
