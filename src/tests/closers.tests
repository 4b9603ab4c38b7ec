// Members that race, freeze or die as they close a round, and the turns that they take.
import io
import sim
import server/scenarios {
  CommandResult, HostProcess, move_clock, read_file, run_command, start_command, wait,
}
import ./support/answers { refused }
import ./support/barriers { with_barrier, with_pair_aside }
import ./support/commands { are_waiting, arrival, book, leave, start_waiters }
import ./support/freezing { freeze_at_each_step, run_past_closer }
import ./support/planted { plant_results }
import ./support/weighted { expect_one_story, race, with_overdue_round }

// Leaves these members' results in round 1, with nobody waiting for it.
fn leave_and_die(names: Str, result: Str) {
  waiters = start_waiters(names, 1, result)
  wait(1s)
  for waiter in waiters { waiter.signal(:kill) }
}

// Repeats a `join` of 1+ until round 1 has closed, and returns how long that took.
fn time_to_close(timeout: Duration) -> Duration {
  began = Clock.monotonic()
  loop {
    asked = Clock.monotonic()
    ran = run_command("join run 1+ --out state1+ --timeout {timeout}")
    expect Clock.monotonic() - asked < timeout + 200ms
    expect Clock.monotonic() - began < 6s
    if ran.exit_code == 0 { return Clock.monotonic() - began }
    expect ran.exit_code == 4 and ran.stdout == ""
    wait(500ms)
  }
}

fn drafts(round: Int) -> List<Text> {
  io.list_names("run/rounds/{round}").filter(name => name.starts_with("draft-"))
}

// Starts a waiter, and freezes it as soon as it's working out a round's average.
fn frozen_closer(name: Str, round: Int = 1) -> HostProcess {
  earlier = drafts(round)
  waiter = start_command("join run {name} --out state{name}")
  while drafts(round) == earlier {
    expect are_waiting([waiter])
    wait(100us)
  }

  waiter.signal(:stop)
  waiter
}

// Round 1 has every result and its clock, and nobody is waiting in it.
fn with_full_round(scene: fn()) {
  with_barrier(() => {
    leave("1+ 1- 2+ 2- 3+", 1)
    plant_results("3-", 1)
    scene()
  })
}

test "closers who race a late result all tell one story" with scenarios {
  with_overdue_round(() => {
    has_locks = each(true, false)
    scenarios.main_host().edit_disk(disk => disk.has_flock = has_locks)
    runs = simulate(only: [], () => race(["1+", "3-", "2-", "3+"]))
    expect runs.all(((_, ran)) => ran.exit_code is 0 | 3)
    expect_one_story(runs)
  })
}

test "a closer that freezes or dies at any step can't hold up or split the others" with scenarios {
  with_barrier(() => {
    leave_and_die("1+ 1- 2+ 2- 3+", "1 1")
    wait(10m)
    command = arrival("3-", 1, "7 13")
    dies = each(false, true)
    (woken, seen) = freeze_at_each_step(command, 260, caller => {
      if dies { sim.kill(caller) }
      other = start_command("join run 1+ --out state1+")
      expect other.wait_for_exit(if dies { 1s } else { 6s }) == 0
      other.stdout()
    })

    report = seen else return
    counted = report == "kept 1\nmembers 1+ 1- 2+ 2- 3+ 3-\nnext 2\n"
    expect counted or report == "kept 1\nmembers 1+ 1- 2+ 2-\nnext 2\n"
    expect read_file("state1+") == if counted { "2\n3\n" } else { "1\n1\n" }

    last = if dies { run_command(command) } else { woken }
    expect last.stdout == if counted { report } else { report.replace("kept", "excluded") }
    expect read_file("state3-") == read_file("state1+")
  })
}

test "a round's first member can't hold up the others, at whatever step it freezes or dies"
    with scenarios {
  with_barrier(() => {
    command = arrival("3+", 1, "900 900") + " --timeout 0s"
    dies = each(false, true)
    (_, seen) = freeze_at_each_step(command, 100, caller => {
      if dies { sim.kill(caller) }
      leave_and_die("1+ 1- 2+ 2-", "1 1")
      wait(10m)
      run_command("join run 1+ --out state1+ --timeout 0s")
    })

    ran = seen else return
    expect ran == CommandResult { stdout: "kept 1\nmembers 1+ 1- 2+ 2-\nnext 2\n" }
    expect run_command("show run 1").stdout == "members 1+ 1- 2+ 2-\n1\n1\n"
  })
}

test "a member that doesn't wait at all still gets past a frozen closer" with scenarios {
  with_barrier(() => {
    leave_and_die("1+ 1- 2+ 2-", "1 1")
    wait(10m)
    _ = freeze_at_each_step("join run 1- --out state1-", 200, _ => {
      expect run_past_closer("join run 1+ --out state1+").exit_code == 0
    })
  })
}

test "short timeouts leave a closer alone for 5 seconds, at whatever step it freezes"
    with scenarios {
  set_time_limit(120s)
  with_overdue_round(() => {
    (timeout, dies) = each((0s, false), (1s, false), (0s, true))
    _ = freeze_at_each_step("join run 1- --out state1-", 200, caller => {
      if dies { sim.kill(caller) }
      is_closing = not drafts(1).is_empty() and not io.exists("run/closed/1")
      taken = time_to_close(timeout)
      if dies { expect taken < 200ms } else if is_closing { expect taken > 4.5s }
    })
  })
}

test "whoever takes over gets 5 seconds too, whatever became of the first closer" with scenarios {
  with_full_round(() => {
    fate = each("stays frozen", "dies first", "dies later")
    first = frozen_closer("2+")
    if fate == "dies first" { first.signal(:kill) }
    wait(each(5.1s, 20s))
    _ = frozen_closer("2-")
    if fate == "dies later" { first.signal(:kill) }
    expect time_to_close(each(0s, 1ms, 1s, 4s, 1h)) > 4.5s
  })
}

test "a clock that jumps doesn't keep short timeouts behind a frozen closer" with scenarios {
  with_full_round(() => {
    _ = frozen_closer("2+")
    move_clock(each(24h, 0s - 24h))
    _ = time_to_close(each(0s, 1h))
  })
}

test "a booked member's timeout leaves a closer alone too, and then takes over" with scenarios {
  with_pair_aside(() => {
    leave("1+ 1- 2+", 2)
    plant_results("2-", 2)
    _ = frozen_closer("2+", 2)
    book("3+")
    expect run_command("show run 2") == refused("round 2 hasn't closed")
    wait(5s)
    book("3+")
    expect run_command("show run 2").exit_code == 0
  })
}
