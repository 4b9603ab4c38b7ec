// Old rounds' folders and verdicts that are removed by hand, even while members need them.
import io
import server/scenarios {
  CommandResult, read_file, remove_file, run_command, start_command, wait, write_file,
}
import ./support/answers { Answer, exclusion, refused, removed, told_to_join }
import ./support/barriers { with_barrier }
import ./support/commands { arrival, close_by_clock_jump, close_with_waiters, expect_ends, leave }
import ./support/files { clear_out, files_in, names_below }
import ./support/freezing { freeze_at_each_step, run_past_closer }
import ./support/weighted { expect_one_story, race, weighted_arrival, with_overdue_round }

test "a closed round's folder can be removed while a slow member is still at work in it"
    with scenarios {
  set_time_limit(120s)
  with_overdue_round(() => {
    (name, command) = each(("3-", weighted_arrival("3-")), ("2+", "join run 2+ --out state2+"))
    (slow, others) = freeze_at_each_step(command, 260, _ => {
      runs = race(["1+"])
      io.remove_tree("run/rounds/1")
      runs
    })

    expect slow.stderr == "" and slow.exit_code is 0 | 3
    expect_one_story([(name, slow)] + (others else []))
  })
}

// Round 1 has left pair 3 behind, and 3+ has been restarted. Round 2 closes and is removed at some
// step of a straggler's command, which has to end as if that had come wholly before or after it.
fn expect_outlasts_removal(command: Str, exit_code: Int, reports: [Text]) {
  with_barrier(() => {
    leave("1+ 1- 2+ 2-", 1, "1 1")
    wait(10m)
    for name in ["1+", "3+"] {
      expect run_command("join run {name} --out state{name}").exit_code == 0
    }

    leave("1+ 1- 2+ 2-", 2, "2 2")
    wait(10m)
    write_file("late", "900 900")
    (slow, _) = freeze_at_each_step("{command} --out state", 260, _ => {
      expect run_past_closer("join run 1+ --out state1+").exit_code == 0
      io.remove_tree("run/rounds/2")
    })

    expect slow.stderr == "" and slow.exit_code == exit_code and reports.has(slow.stdout)
    expect read_file("state") == if slow.stdout.ends_with("next 2\n") { "1\n1\n" } else { "2\n2\n" }
  })
}

test "a round's folder can be removed while a straggler is coming back into it" with scenarios {
  set_time_limit(120s)
  expect_outlasts_removal("arrive run 3+ 2 late", 3, [exclusion(2, 3)])
}

test "a round's folder can be removed while a late member is being restarted for it"
    with scenarios {
  set_time_limit(120s)
  expect_outlasts_removal("arrive run 3- 1 late", 3, [exclusion(1, 2), exclusion(1, 3)])
}

test "a round's folder can be removed while a straggler is joining it" with scenarios {
  set_time_limit(120s)
  expect_outlasts_removal("join run 3-", 0, [exclusion(1, 2), exclusion(2, 3)])
}

test "a round whose verdict was removed doesn't close again" with scenarios {
  with_barrier(() => {
    leave("3+", 1, "8 8")
    for round in 1..=2 { close_with_waiters(round, after: 10m, result: "2 2") }
    remove_file("run/closed/1")
    if each(false, true) { io.remove_tree("run/rounds/1") }
    write_file("state3-", "mine")

    before = names_below("run")
    expect run_command(arrival("3-", 1, "32 32") + " --timeout 0s") == told_to_join(1)
    expect run_command("show run 1") == removed(1)
    expect names_below("run") == before and read_file("state3-") == "mine"

    expect run_command("join run 3- --out state3-") == CommandResult { stdout: exclusion(2, 3) }
    expect run_command("show run 3") == refused("round 3 hasn't closed")
  })
}

test "closing a round discards the last one's drafts, and nothing else" with scenarios {
  with_barrier(() => {
    close_with_waiters(1, after: 10m, result: "1 1")
    write_file("run/rounds/1/notes", "mine")
    before = files_in("run/rounds/1")
    for round in 1..=2 { write_file("run/rounds/{round}/draft-0", "") }
    close_with_waiters(2, after: 10m, result: "2 2")
    expect files_in("run/rounds/1") == before and read_file("run/rounds/2/draft-0") == ""
  })
}

test "a verdict that's left among removed ones still stands" with scenarios {
  with_barrier(() => {
    for round in 1..=4 { close_with_waiters(round, after: 10m) }
    for round in 2..=3 { remove_file("run/closed/{round}") }
    for round in 1..=3 { io.remove_tree("run/rounds/{round}") }
    expect run_command(arrival("1+", 3, "32 32") + " --timeout 0s") == told_to_join(3)
    expect run_command(arrival("3+", 1, "32 32"))
      == CommandResult { exit_code: 3, stdout: exclusion(1, 5) }
    expect run_command("join run 1+ --out state").stdout == "kept 4\nmembers 1+ 1- 2+ 2-\nnext 5\n"
  })
}

test "a suspended waiter whose verdict was removed is told to join" with scenarios {
  with_barrier(() => {
    arriving = start_command(arrival("3+", 1, "8 8"))
    wait(1s)
    joining = start_command("join run 3+ --out state")
    wait(1s)
    for waiter in [arriving, joining] { waiter.signal(:stop) }
    for round in 1..=2 { close_with_waiters(round, after: 10m) }
    remove_file("run/closed/1")
    if each(false, true) { io.remove_tree("run/rounds/1") }

    for waiter in [arriving, joining] { waiter.signal(:cont) }
    expect_ends([arriving], 5, "")
    expect arriving.stderr() == told_to_join(1).stderr and read_file("state3+") is none
    expect_ends([joining], 0, exclusion(2, 3))
    expect read_file("state") == "2\n0\n" and io.list_names("run/closed") == ["2"]
  })
}

test "a waiter that was only briefly suspended notices a removed verdict at once" with scenarios {
  with_barrier(() => {
    waiter = start_command(arrival("3+", 1, "8 8"))
    wait(1s + 100ms)
    waiter.signal(:stop)
    for round in 1..=2 { close_by_clock_jump(round) }
    io.remove("run/closed/1")
    io.remove_tree("run/rounds/1")
    waiter.signal(:cont)
    expect_ends([waiter], 5, "")
    expect waiter.stderr() == told_to_join(1).stderr
  })
}

test "wherever a closer is frozen, it can't bring back a verdict that was removed" with scenarios {
  set_time_limit(120s)
  with_overdue_round(() => {
    command = weighted_arrival("3-")
    keeps_results = each(true, false)
    (slow, shown) = freeze_at_each_step(command, 240, _ => {
      expect run_past_closer(weighted_arrival("1+")).exit_code == 0
      close_by_clock_jump(2)
      first = run_command("show run 1").stdout
      io.remove("run/closed/1")
      if not keeps_results { io.remove_tree("run/rounds/1") }
      first
    })

    (listed, average) = (shown else return).cut('\n')
    expect io.list_names("run/closed") == ["2"]
    if slow == told_to_join(1) {
      expect read_file("state3-") is none
    } else {
      expect slow == CommandResult { stdout: "kept 1\n{listed}\nnext 2\n" }
      expect listed.ends_with("3-") and read_file("state3-") == average
    }
  })
}

// Rounds 1 and 2 have left pair 3 behind, and 3+ has been restarted. At some step of a command,
// rounds 3 and 4 close, and some old rounds are cleared out. It has to give one of these answers.
fn expect_outlasts_clearing(command: Str, steps: Int, cleared: [Int], answers: [Answer]) {
  with_barrier(() => {
    for round in 1..=2 { close_by_clock_jump(round) }
    expect run_command("join run 3+ --out state3+").exit_code == 0
    write_file("late", "2 0")
    (slow, _) = freeze_at_each_step(command, steps, _ => {
      for round in 3..=4 { close_by_clock_jump(round) }
      for round in cleared { clear_out(round) }
    })

    refusal_code = if command.starts_with("arrive") { 5 } else { 1 }
    expect slow.stderr.contains("verdict has been removed") == (slow.exit_code == refusal_code)
    answer = Answer { exit_code: slow.exit_code, stdout: slow.stdout, state: read_file("state") }
    expect answers.has(answer)
  })
}

fn restart(exit_code: Int, round: Int, next: Int) -> Answer {
  Answer { exit_code, stdout: exclusion(round, next), state: "{next - 1}\n0\n" }
}

test "join gets the latest state, whenever older verdicts are removed" with scenarios {
  set_time_limit(120s)
  answers = [restart(0, 2, 3), restart(0, 4, 5)]
  expect_outlasts_clearing("join run 3- --out state", 120, [1, 2, 3], answers)
}

test "a straggler whose own verdict stays gets the latest state, whenever others are removed"
    with scenarios {
  set_time_limit(120s)
  answers = [restart(3, 1, 3), restart(3, 1, 5)]
  expect_outlasts_clearing("arrive run 3- 1 late --out state", 120, [2, 3], answers)
}

test "a round doesn't need the verdict before it once it has its own" with scenarios {
  set_time_limit(120s)
  answers = [Answer { exit_code: 4 }, restart(3, 3, 5)]
  expect_outlasts_clearing("arrive run 3+ 3 late --out state --timeout 0s", 160, [1, 2], answers)
}

test "arrive tells all of a verdict that's being removed, or nothing" with scenarios {
  set_time_limit(120s)
  told = Answer { exit_code: 0, stdout: "kept 2\nmembers 1+ 1- 2+ 2-\nnext 3\n", state: "2\n0\n" }
  answers = [told, Answer { exit_code: 5 }]
  expect_outlasts_clearing("arrive run 2+ 2 late --out state", 90, [1, 2, 3], answers)
}

test "show prints all of a verdict that's being removed, or nothing" with scenarios {
  set_time_limit(120s)
  answers = [
    Answer { exit_code: 0, stdout: "members 1+ 1- 2+ 2-\n2\n0\n" },
    Answer { exit_code: 1 },
  ]
  expect_outlasts_clearing("show run 2", 50, [1, 2, 3], answers)
}
