// Members that are aside, and wait to be called back.
import io
import sim
import tasks
import server/scenarios { CommandResult, power_loss, read_file, run_command, start_command, wait }
import ../main { with_machine }
import ./support/answers { booking_notice, exclusion, still_aside, told_to_join }
import ./support/barriers { init_run, with_aside_after, with_closable_round, with_pair_aside }
import ./support/commands {
  are_waiting, arrival, book, close_by_clock_jump, close_with_waiters, expect_ends, leave,
  start_waiters, third_pair,
}
import ./support/files { clear_out }
import ./support/freezing { freeze_at_each_step }
import ./support/planted { plant_bookings, plant_results }

test "members that are aside wait, and come back when the others start a cycle" with scenarios {
  with_pair_aside(() => {
    arriving = start_command(arrival("3+", 1, "900 900"))
    for round in 2..=3 { close_with_waiters(round, after: 0s) }
    joining = start_command("join run 3- --out state3-")
    wait(1h)
    expect are_waiting([arriving, joining]) and third_pair() == "booked booked"
    expect arriving.stderr() == booking_notice and joining.stderr() == booking_notice
    expect not run_command("status run").stdout.contains("deadline")

    close_with_waiters(4, after: 0s)
    expect_ends([arriving], 3, exclusion(1, 5))
    expect_ends([joining], 0, exclusion(4, 5))
    expect read_file("state3+") == "4\n0\n" and read_file("state3-") == "4\n0\n"
    expect_ends(
      start_waiters("1+ 1- 2+ 2- 3+ 3-", 5),
      0,
      "kept 5\nmembers 1+ 1- 2+ 2- 3+ 3-\nnext 6\n",
    )
  })
}

test "a waiter in the round that sets its pair aside is booked, and has one timeout"
    with scenarios {
  with_aside_after(1, () => {
    arriving = start_command(arrival("3+", 1, "900 900") + " --timeout 15m")
    wait(1s)
    joining = start_command("join run 3+ --out state3+ --timeout 899s")
    close_with_waiters(1, after: 10m, result: "1 1")
    wait(5m - 2s)
    expect are_waiting([arriving, joining]) and third_pair() == "booked aside"
    wait(1s)
    expect_ends([arriving, joining], 4, "")
    expect arriving.stderr() == still_aside.stderr and read_file("state3+") is none
  })
}

test "a booking outlasts its command and any clearing out, until a call back uses it up"
    with scenarios {
  with_pair_aside(() => {
    book("3+")
    for round in 2..=4 {
      close_with_waiters(round, after: 0s)
      clear_out(round - 1)
      io.remove_tree("run/rounds/{round}")
      expect third_pair() == "booked aside"
    }

    if each(false, true) {
      book("3-")
      close_with_waiters(5, after: 0s)
    } else {
      close_with_waiters(5, after: 0s)
      expect run_command("recall run 3").stdout == "next 6\n"
    }

    clear_out(4)
    expect third_pair() == "missing missing"
    close_by_clock_jump(6)
    clear_out(5)
    io.remove_tree("run/rounds/6")
    expect third_pair() == "aside aside"
    book("3-")
    close_with_waiters(7, after: 0s)
    expect third_pair() == "aside booked"
  })
}

test "a recall answers a booked waiter, and one that slept through it books again" with scenarios {
  with_pair_aside(() => {
    awake = start_command(arrival("3+", 1, "900 900"))
    asleep = start_command(arrival("3-", 1, "900 900"))
    wait(1s + 100ms)
    asleep.signal(:stop)
    expect run_command("recall run 3").stdout == "next 2\n"
    expect_ends([awake], 3, exclusion(1, 2))
    expect read_file("state3+") == "1\n0\n"

    close_by_clock_jump(2)
    asleep.signal(:cont)
    wait(1s)
    expect are_waiting([asleep]) and third_pair() == "aside booked"
  })
}

test "a booked arrive is refused once its verdict has gone, and a join waits on" with scenarios {
  with_pair_aside(() => {
    arriving = start_command(arrival("3+", 1, "900 900"))
    joining = start_command("join run 3+ --out state")
    close_with_waiters(2, after: 0s)
    wait(1s + 100ms)
    is_suspended = each(false, true)
    if is_suspended { arriving.signal(:stop) }
    clear_out(1)
    if not is_suspended { expect_ends([arriving], 5, "") }
    expect run_command(arrival("3-", 1, "900 900")) == told_to_join(1)
    expect are_waiting([joining]) and third_pair() == "booked aside"

    expect run_command("recall run 3").stdout == "next 3\n"
    if is_suspended { arriving.signal(:cont) }
    expect_ends([arriving], 5, "")
    expect arriving.stderr() == booking_notice + told_to_join(1).stderr
      and read_file("state3+") is none
    expect_ends([joining], 0, exclusion(2, 3))
  })
}

test "a booked waiter closes a round at its deadline, which runs from its first result"
    with scenarios {
  with_machine(() => {
    expect run_command("{init_run.replace("quorum 2", "quorum 1")} --aside-after 1").exit_code == 0
    close_by_clock_jump(1)
    waiters = start_waiters("3+ 3-", 1)
    wait(24h)
    leave("1+ 1- 2+", 2)
    wait(10m - 1s)
    expect are_waiting(waiters) and run_command("show run 2").exit_code == 1
    expect_ends(waiters, 3, exclusion(1, 3))
    expect run_command("show run 2").stdout == "members 1+ 1-\n2\n0\n"
  })
}

test "a member is booked before it closes a round, so its booking counts" with scenarios {
  with_pair_aside(() => {
    book("3+")
    plant_results("1+ 1- 2+ 2-", 2)
    expect run_command("join run 3- --out state --timeout 0s")
      == CommandResult { stdout: exclusion(2, 3), stderr: booking_notice }
  })
}

test "a booked member calls its pair back to a round that has stalled" with scenarios {
  with_pair_aside(() => {
    waiter = start_command(arrival("3+", 1, "900 900"))
    wait(1h)
    if each(false, true) { leave("1+", 2) } else { plant_results("1+", 2) }
    wait(10m - 1s)
    expect are_waiting([waiter]) and third_pair() == "booked aside"
    wait(1s)
    expect_ends([waiter], 3, exclusion(1, 2))
    expect run_command("join run 3- --out state3-") == CommandResult { stdout: exclusion(1, 2) }

    waiters = start_waiters("3+ 3- 1-", 2)
    wait(10m)
    expect_ends(waiters, 0, "kept 2\nmembers 1+ 1- 3+ 3-\nnext 3\n")
  })
}

test "a booked member that doesn't wait calls its pair back to a stalled round, and no other"
    with scenarios {
  with_machine(() => {
    expect run_command("{init_run.replace("pairs 3", "pairs 4")} --aside-after 1").exit_code == 0
    close_by_clock_jump(1)
    expect run_command("join run 4+ --out state4+ --timeout 0s").exit_code == 4
    leave("1+ 1- 2+", 2)
    wait(10m)
    ran = run_command("join run 3- --out state --timeout 0s")
    expect ran.exit_code == 0 and ran.stdout == exclusion(1, 2) and read_file("state") == "1\n0\n"
    expect run_command("status run").stdout.ends_with("missing 3-\nbooked 4+\naside 4-\n")
  })
}

test "a pair that's booked at any step of a closing is called back within two" with scenarios {
  set_time_limit(120s)
  with_closable_round(() => {
    dies = each(false, true)
    (_, seen) = freeze_at_each_step("join run 1+ --out state1+", 220, caller => {
      if dies { sim.kill(caller) }

      // These are planted, since a member that booked itself would also close the round.
      plant_bookings("3+ 3-")
    })

    if seen is none { return }
    expect run_command("join run 1+ --out state1+ --timeout 0s").exit_code == 0
    clear_out(1)
    io.remove_tree("run/rounds/2")
    if third_pair() == "booked booked" { close_with_waiters(3, after: 0s) }
    expect third_pair() == "missing missing"
  })
}

test "a member is booked, however many rounds close and are cleared out at any of its steps"
    with scenarios {
  set_time_limit(120s)
  with_pair_aside(() => {
    book("3-")
    is_recalled = each(false, true)
    (slow, others) = freeze_at_each_step("join run 3+ --out state --timeout 0s", 170, _ => {
      was_booked = third_pair() == "booked booked"
      if is_recalled { expect run_command("recall run 3").stdout == "next 2\n" }
      for round in 2..=4 { close_by_clock_jump(round, may_close_sooner: true) }
      for round in 1..=3 { clear_out(round) }
      was_booked
    })

    was_booked = others else return
    expect slow.exit_code == 4 and slow.stdout == "" and read_file("state") is none
    if not was_booked {
      expect third_pair() == if is_recalled { "booked aside" } else { "booked booked" }
    } else {
      // The pair has been called back since. The member books again, unless it had given up.
      expect third_pair() is "booked aside" | "aside aside"
    }
  })
}

test "members that book while others close all get one state, from a round that waits for them"
    with scenarios {
  with_pair_aside(() => {
    leave("1+ 1-", 2)
    commands = ["3+", "3-"].map(name => arrival(name, 1, "9 9") + " --timeout 2s")
      + ["2+", "2-"].map(name => arrival(name, 2, "2 0"))
    runs = simulate(only: [], () => tasks.map(commands, command => run_command(command)))
    expect runs[2..].all(ran => ran.stdout == "kept 2\nmembers 1+ 1- 2+ 2-\nnext 3\n")
    next = if third_pair() == "booked booked" { 4 } else { 3 }
    if next == 4 { close_with_waiters(3, after: 0s) }
    for i, name in ["3+", "3-"] {
      ran = if runs[i].exit_code == 4 { run_command(commands[i]) } else { runs[i] }
      expect ran.exit_code == 3 and ran.stdout == exclusion(1, next)
      expect read_file("state{name}") == "{next - 1}\n0\n"
    }
  })
}

test "whatever fails, a booking or a recall that was reported stands" with scenarios {
  set_time_limit(120s)
  with_pair_aside(() => {
    (command, exit_code, expected) = each(
      ("join run 3+ --out state --timeout 0s", 4, "booked aside"),
      ("recall run 3", 0, "missing missing"),
    )

    ran = simulate(() => run_command(command))
    if ran.exit_code != exit_code { expect run_command(command).exit_code == exit_code }
    power_loss()
    expect third_pair() == expected and read_file("state") is none
  })
}
