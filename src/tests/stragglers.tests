// Members that a round leaves behind, and how they come back.
import server/scenarios { CommandResult, power_loss, read_file, run_command, write_file }
import ./support/answers { refused }
import ./support/barriers { with_barrier }
import ./support/commands { arrival, close_with_waiters, expect_ends, leave, start_waiters }
import ./support/weighted { expect_one_story, race, with_overdue_round }

test "a late result enters neither its round nor the next" with scenarios {
  with_barrier(() => {
    close_with_waiters(1, after: 10m, result: "1 1")
    expect_ends(
      start_waiters("3+ 3-", 1, "900 900"),
      3,
      "excluded 1\nmembers 1+ 1- 2+ 2-\nnext 2\n",
    )
    expect read_file("state3+") == "1\n1\n"
    close_with_waiters(2, after: 10m, result: "2 2")
    expect read_file("state1+") == "2\n2\n"
  })
}

test "a straggler can't pass its numbers off as the next round's" with scenarios {
  with_barrier(() => {
    close_with_waiters(1, after: 10m, result: "1 1")
    expect run_command(arrival("3+", 2, "900 900"))
      == refused("this member was left behind, and has to join before round 2")

    // A restart is for one member and one round.
    expect run_command("join run 3+ --out state").exit_code == 0
    expect run_command(arrival("3-", 2, "900 900")).exit_code == 1
    close_with_waiters(2, after: 10m, result: "2 2")
    expect run_command(arrival("3+", 3, "900 900")).exit_code == 1
  })
}

test "a straggler that couldn't be handed its state is still refused" with scenarios {
  with_barrier(() => {
    close_with_waiters(1, after: 10m, result: "1 1")
    write_file("late", "900 900")
    failed = run_command(each("arrive run 3+ 1 late", "join run 3+") + " --out nodir/state")
    expect failed.exit_code == 1 and failed.stdout == ""
    expect run_command("arrive run 3+ 2 late --out state --timeout 0s")
      == refused("this member was left behind, and has to join before round 2")

    expect run_command("join run 3+ --out state").exit_code == 0
    leave("3+", 2, "2 2")
  })
}

test "stragglers restart from the latest state, and count again" with scenarios {
  with_barrier(() => {
    for round in 1..=3 { close_with_waiters(round, after: 10m) }
    expect_ends(start_waiters("3+", 1), 3, "excluded 1\nmembers 1+ 1- 2+ 2-\nnext 4\n")
    expect run_command("join run 3- --out state3-")
      == CommandResult { stdout: "excluded 3\nmembers 1+ 1- 2+ 2-\nnext 4\n" }
    expect read_file("state3+") == "3\n0\n" and read_file("state3-") == "3\n0\n"

    waiters = start_waiters("1+ 1- 2+ 2-", 4, "1 1") + start_waiters("3+ 3-", 4, "4 7")
    expect_ends(waiters, 0, "kept 4\nmembers 1+ 1- 2+ 2- 3+ 3-\nnext 5\n")
    expect read_file("state3+") == "2\n3\n"
  })
}

test "whatever fails, a straggler that was told to restart is let in" with scenarios {
  with_overdue_round(() => {
    expect_one_story(race(["1+"]))
    command = arrival("3-", 1, "900 900")
    told = simulate(() => run_command(command))
    power_loss()
    if told.exit_code != 3 { expect run_command(command).exit_code == 3 }
    expect read_file("state3-") == "45\n1\n"
    leave("3-", 2, "2 2")
  })
}

test "whatever fails, a straggler is only let in once it has its state" with scenarios {
  set_time_limit(120s)
  with_overdue_round(() => {
    expect_one_story(race(["1+"]))
    command = each(arrival("3-", 1, "900 900"), "join run 3- --out state3-")
    _ = simulate(() => run_command(command))
    if each(false, true) { power_loss() }
    next = run_command(arrival("3-", 2, "900 900") + " --timeout 0s")
    if next != refused("this member was left behind, and has to join before round 2") {
      expect next.exit_code == 4 and read_file("state3-") == "45\n1\n"
    }
  })
}
