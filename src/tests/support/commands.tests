// Runs members of the barrier in `run`. Where there are several, one text has their names, as in
// "1+ 1-".
import server/scenarios { HostProcess, move_clock, run_command, start_command, wait, write_file }
import ./answers { still_aside }

// Writes a member's numbers to a file, and returns the command that leaves them.
pub fn arrival(member: Str, round: Int, result: Str) -> Text {
  write_file("result{member}", result)
  "arrive run {member} {round} result{member} --out state{member}"
}

// Unless a test says otherwise, every member's numbers for round N are "N 0".
pub fn usual_result(round: Int) -> Text { "{round} 0" }

// Leaves these members' results in a round that stays open, with nobody waiting.
pub fn leave(names: Str, round: Int, result: Str? = none) {
  for name in names.words() {
    command = arrival(name, round, result else usual_result(round))
    expect run_command("{command} --timeout 0s").exit_code == 4
  }
}

// Starts a waiter for each of these names, all with the same numbers.
pub fn start_waiters(names: Str, round: Int, result: Str = "1 2") -> List<HostProcess> {
  names.words().map(name => start_command(arrival(name, round, result)))
}

pub fn are_waiting(waiters: [HostProcess]) -> Bool {
  waiters.all(waiter => waiter.exit_code() is none)
}

pub fn expect_ends(waiters: [HostProcess], exit_code: Int, stdout: Str) {
  for waiter in waiters {
    expect waiter.wait_for_exit(1s) == exit_code
    expect waiter.stdout() == stdout
  }
}

// Has pairs 1 and 2 wait in a round, and expects it to have closed without pair 3 `after` that
// long.
pub fn close_with_waiters(round: Int, after: Duration, result: Str? = none) {
  waiters = start_waiters("1+ 1- 2+ 2-", round, result else usual_result(round))
  wait(after)
  expect_ends(waiters, 0, "kept {round}\nmembers 1+ 1- 2+ 2-\nnext {round + 1}\n")
}

// Has pairs 1 and 2 close a round by setting the clock to its deadline. No time goes by, which
// suits a test with a frozen command, since the simulation fails a listing that's frozen for 30
// seconds. The round has to stay open until then, unless `may_close_sooner`.
pub fn close_by_clock_jump(round: Int, may_close_sooner: Bool = false) {
  for name in "1+ 1- 2+ 2-".words() {
    ran = run_command(arrival(name, round, usual_result(round)) + " --timeout 0s")
    expect ran.exit_code == 4 or (may_close_sooner and ran.exit_code == 0)
  }

  move_clock(10m)
  ran = run_command("join run 1+ --out state1+ --timeout 0s")
  expect ran.exit_code == 0 and ran.stdout.starts_with("kept {round}\n")
}

// Books members of pair 3, which is aside, with nobody left waiting.
pub fn book(names: Str) {
  for name in names.words() {
    expect run_command("join run {name} --out state{name} --timeout 0s") == still_aside
  }
}

// What `status` says of 3+ and 3-.
pub fn third_pair() -> Text {
  run_command("status run").stdout.lines().last_items(2).map(line => line.cut(' ').0).join(" ")
}
