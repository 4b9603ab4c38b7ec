// Setting a pair aside, and calling it back with `recall`.
import io
import server/scenarios { CommandResult, run_command, wait }
import ../main { with_machine }
import ./support/answers { exclusion, refused }
import ./support/barriers { init_run, with_aside_after, with_closable_round, with_pair_aside }
import ./support/commands {
  are_waiting, arrival, close_by_clock_jump, close_with_waiters, expect_ends, start_waiters,
  third_pair,
}
import ./support/files { clear_out, files_in, names_below }
import ./support/freezing { freeze_at_each_step }
import ./support/planted { plant_bookings, plant_restart }

test "a pair is aside once enough rounds have left it out, though they're cleared out"
    with scenarios {
  with_aside_after(
    3,
    () => for round in 1..=3 {
      expect third_pair() == "missing missing"
      close_with_waiters(round, after: 10m, result: "1 1")
      io.remove("run/closed/{round - 1}")
      io.remove_tree("run/rounds/{round}")
      if round == 3 { expect third_pair() == "aside aside" }
    },
  )
}

test "rounds don't wait for a pair that's aside" with scenarios {
  with_pair_aside(() => for round in 2..=4 { close_with_waiters(round, after: 0s) })
}

test "with a pair aside, a round still waits for the others until its deadline" with scenarios {
  with_machine(() => {
    expect run_command("{init_run.replace("quorum 2", "quorum 1")} --aside-after 1").exit_code == 0
    close_with_waiters(1, after: 10m, result: "1 1")
    waiters = start_waiters("1+ 1- 2+", 2)
    wait(10m - 1ms)
    expect are_waiting(waiters)
    expect_ends(waiters[..2], 0, "kept 2\nmembers 1+ 1-\nnext 3\n")
  })
}

test "a member that's aside can't leave a result, even with a restart" with scenarios {
  with_pair_aside(() => {
    if each(false, true) { plant_restart("3+", 2) }
    before = files_in("run")
    expect run_command(arrival("3+", 2, "900 900"))
      == refused("this member was left behind and set aside, and has to join before round 2")
    expect files_in("run") == before
  })
}

test "recall changes nothing for a pair that isn't aside, and needs one of the barrier's"
    with scenarios {
  with_machine(() => {
    expect run_command(init_run + each("", " --aside-after 2")) == CommandResult {}
    close_by_clock_jump(1)
    before = names_below("run")
    expect run_command("recall run {each(1, 3)}") == CommandResult { stdout: "next 2\n" }
    expect run_command("recall run 4") == refused("there's no pair 4: the last one is 3")
    expect names_below("run") == before
  })
}

test "a round waits for a pair that's recalled to it, even if it had begun without" with scenarios {
  with_pair_aside(() => {
    early = start_waiters("1+ 1- 2+", 2)
    wait(1m)
    for _ in 0..2 {
      expect run_command("recall run 3") == CommandResult { stdout: "next 2\n" }
    }

    expect third_pair() == "missing missing"
    waiters = early + start_waiters("2-", 2)
    wait(1m)
    expect are_waiting(waiters)

    expect run_command(arrival("3+", 2, "900 900"))
      == refused("this member was left behind, and has to join before round 2")
    expect run_command("join run 3+ --out state") == CommandResult { stdout: exclusion(1, 2) }
    expect run_command(arrival("3-", 1, "9 9"))
      == CommandResult { exit_code: 3, stdout: exclusion(1, 2) }
    all = waiters + start_waiters("3+ 3-", 2)
    expect_ends(all, 0, "kept 2\nmembers 1+ 1- 2+ 2- 3+ 3-\nnext 3\n")
    expect third_pair() == "missing missing"
  })
}

test "a recalled pair that's left out is aside again at once" with scenarios {
  with_aside_after(2, () => {
    for round in 1..=2 { close_by_clock_jump(round) }
    expect run_command("recall run 3").stdout == "next 3\n"
    close_by_clock_jump(3)
    expect third_pair() == "aside aside"
    close_with_waiters(4, after: 0s)
  })
}

test "a recall names the round that waits for the pair, whenever others close and are cleared out"
    with scenarios {
  with_pair_aside(() => {
    (ran, others) = freeze_at_each_step("recall run 3", 70, _ => {
      for round in 2..=3 { close_by_clock_jump(round, may_close_sooner: true) }
      for round in 1..=2 { clear_out(round) }
    })

    if others is none or ran.stdout == "next 4\n" {
      expect ran == CommandResult { stdout: if others is none { "next 2\n" } else { "next 4\n" } }
      expect third_pair() == "missing missing"
    } else {
      expect ran == CommandResult { stdout: "next 2\n" } and third_pair() == "aside aside"
    }
  })
}

test "a recall at any step of a closing counts or lapses, whatever is then cleared out"
    with scenarios {
  set_time_limit(120s)
  with_closable_round(() => {
    plant_bookings("3+")
    (closer, recalled) = freeze_at_each_step(
      "join run 1+ --out state1+ --timeout 0s",
      220,
      _ => run_command("recall run 3").stdout,
    )

    told = recalled else return
    is_waited_for = closer.exit_code == 4 or told == "next 3\n"
    expect told is "next 2\n" | "next 3\n" and closer.exit_code is 0 | 4
    expected = if is_waited_for { "missing missing" } else { "booked aside" }
    expect third_pair() == expected
    if closer.exit_code == 0 {
      clear_out(1)
      io.remove_tree("run/rounds/2")
      expect third_pair() == expected
    }
  })
}
