// A barrier that a new run replaces while a command is still using it.
import io
import server/scenarios { CommandResult, read_file, run_command, wait, write_file }
import ./support/answers { Answer, booking_notice, cleared, exclusion, refused }
import ./support/barriers { with_barrier, with_pair_aside }
import ./support/commands {
  are_waiting, arrival, close_by_clock_jump, expect_ends, leave, start_waiters,
}
import ./support/files { files_in }
import ./support/freezing { freeze_at_each_step }

// Puts another barrier in the place of `run`, with no pair 3 and with other numbers.
fn start_again(keeps_old: Bool, arrivals: Str) {
  if keeps_old { io.rename("run", "old") } else { io.remove_tree("run") }
  expect run_command("init run other --pairs 2 --quorum 2 --deadline 1h") == CommandResult {}
  for name in arrivals.words() {
    expect run_command(arrival(name, 1, "9 9") + " --timeout 0s").exit_code is 0 | 4
  }
}

// Replaces the barrier at some step of a command. That has to leave the new one alone, and either
// stop or give an answer that's wholly the old one's, as in `undisturbed`, or wholly the new one's.
fn expect_keeps_to_one_barrier(command: Str, steps: Int, undisturbed: Answer) {
  keeps_old = each(false, true)
  arrivals = each("1+ 1- 2+", "1+ 1- 2+ 2-")
  write_file("result", "7 7")
  (ran, new_files) = freeze_at_each_step(command, steps, _ => {
    start_again(keeps_old, arrivals)
    files_in("run")
  })

  if new_files is some(files) {
    expect files_in("run") == files
    stopped = CommandResult { ..ran, stderr: ran.stderr.trim_prefix(booking_notice) }
    if stopped == refused("the barrier has been removed or replaced") {
      expect read_file("state") is none or read_file("state") == undisturbed.state
      return
    }

    if ran == run_command(command) { return }
  }

  expect Answer { exit_code: ran.exit_code, stdout: ran.stdout, state: read_file("state") }
    == undisturbed
}

test "a waiter that's left from an earlier run can't close the new run's round" with scenarios {
  with_barrier(() => {
    leftover = start_waiters("1+", 1, "900 900")
    wait(11m)
    io.remove_tree("run")
    expect run_command("init run first --pairs 9 --quorum 8 --deadline 1h") == CommandResult {}
    waiters = start_waiters("1+ 1- 2+ 2-", 1)
    wait(1m)
    expect run_command("show run 1") == refused("round 1 hasn't closed")
    expect are_waiting(waiters)
    expect_ends(leftover, 1, "")
    expect leftover[0].stderr().ends_with("meet: the barrier has been removed or replaced\n")
  })
}

test "a member that's starting keeps to one barrier" with scenarios {
  set_time_limit(120s)
  with_barrier(() => {
    answer = Answer { exit_code: 0, stdout: "next 1\n", state: "280\n0.5\n" }
    expect_keeps_to_one_barrier("join run 3+ --out state", 60, answer)
  })
}

test "a round's first member keeps to one barrier" with scenarios {
  set_time_limit(120s)
  with_barrier(() => {
    command = "arrive run 3+ 1 result --out state --timeout 0s"
    expect_keeps_to_one_barrier(command, 100, Answer { exit_code: 4 })
  })
}

test "a straggler that closes the round and is restarted keeps to one barrier" with scenarios {
  set_time_limit(120s)
  with_barrier(() => {
    leave("1+ 1- 2+ 2-", 1, "1 1")
    wait(10m)
    answer = Answer { exit_code: 3, stdout: exclusion(1, 2), state: "1\n1\n" }
    expect_keeps_to_one_barrier("arrive run 3+ 1 result --out state", 220, answer)
  })
}

test "status keeps to one barrier" with scenarios {
  set_time_limit(120s)
  with_barrier(() => {
    answer = Answer { exit_code: 0, stdout: run_command("status run").stdout }
    expect_keeps_to_one_barrier("status run", 30, answer)
  })
}

test "a member that's booking keeps to one barrier, and so does recall" with scenarios {
  set_time_limit(120s)
  with_pair_aside(() => {
    (command, steps, answer) = each(
      ("join run 3+ --out state --timeout 0s", 170, Answer { exit_code: 4 }),
      ("recall run 3", 70, Answer { exit_code: 0, stdout: "next 2\n" }),
    )

    expect_keeps_to_one_barrier(command, steps, answer)
  })
}

test "clear keeps to one barrier" with scenarios {
  set_time_limit(120s)
  with_barrier(() => {
    for round in 1..=2 { close_by_clock_jump(round) }
    keeps_old = each(false, true)
    (ran, new_files) = freeze_at_each_step("clear run 1", 120, _ => {
      start_again(keeps_old, "1+ 1- 2+")
      files_in("run")
    })

    expect files_in("run") == (new_files else return)
    if ran == cleared([1]) or ran == refused("round 1 hasn't closed") { return }
    expect ran.stdout is "" | "cleared 1\n"
    expect CommandResult { ..ran, stdout: "" }
      == refused("the barrier has been removed or replaced")
  })
}
