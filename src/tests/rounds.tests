// Joining, leaving a result and getting the average.
import server/scenarios { CommandResult, read_file, run_command, start_command, wait, write_file }
import ../main { with_machine }
import ./support/answers { refused }
import ./support/barriers { init_run, with_barrier }
import ./support/commands { are_waiting, arrival, expect_ends, leave, start_waiters }
import ./support/files { numbers_from }
import ./support/weighted { weights }

test "a member starts round 1 from the starting state" with scenarios {
  with_barrier(() => {
    expect run_command("join run 2- --out state") == CommandResult { stdout: "next 1\n" }
    expect read_file("state") == "280\n0.5\n"
  })
}

test "join needs a barrier, one of its members and an output outside it" with scenarios {
  with_barrier(() => {
    expect run_command("join else 1+ --out state") == refused("there's no barrier in that folder")
    expect run_command("join run 4+ --out state") == refused("there's no pair 4: the last one is 3")
    expect run_command("join run 1+ --out run/start")
      == refused("--out can't be inside the barrier's folder")
    expect run_command("join run 1 --out state").exit_code == 2
  })
}

test "when everyone has arrived, all get the average at once, round after round" with scenarios {
  with_barrier(
    () => for round in 1..=3 {
      early = start_waiters("1+ 2+ 3+", round, "{round + 1} 10")
        + start_waiters("1- 2-", round, "{round - 1} 0")
      wait(9m)
      expect are_waiting(early)
      all = early + start_waiters("3-", round, "{round - 1} 3")
      expect_ends(all, 0, "kept {round}\nmembers 1+ 1- 2+ 2- 3+ 3-\nnext {round + 1}\n")
      for name in "1+ 1- 2+ 2- 3+ 3-".words() {
        expect read_file("state{name}") == "{round}\n5.5\n"
      }
    }
  )
}

test "the largest double can be averaged, and the run goes on" with scenarios {
  with_barrier(() => {
    waiters = start_waiters("1+", 1, "1.7976931348623157e308 1")
      + start_waiters("1- 2+ 2- 3+ 3-", 1, "280 1")
    expect_ends(waiters, 0, "kept 1\nmembers 1+ 1- 2+ 2- 3+ 3-\nnext 2\n")
    expect run_command("join run 1+ --out state").exit_code == 0
    expect read_file("state") == "2.9961552247705263e+307\n1\n"
  })
}

test "a state of several blocks is averaged from the kept members, position by position"
    with scenarios {
  with_machine(() => {
    size = 8192 + 3
    write_file("first", numbers_from(0, size))
    expect run_command(init_run) == CommandResult {}
    for name in "1+ 1- 2- 3+ 3-".words() {
      result = numbers_from(weights[name], size)
      leave(name, 1, result)
    }

    wait(10m)
    expect run_command("join run 3+ --out state").exit_code == 0
    expect read_file("state") == numbers_from((12 + 24 + 192 + 384) / 4, size)
  })
}

test "a member's first numbers stand, and leaving them again is safe" with scenarios {
  with_barrier(() => {
    waiters = start_waiters("1+ 1- 2+ 2- 3+", 1)
    wait(1s)
    waiters[0].signal(:kill)
    other_numbers = refused("this member has already left other numbers for round 1")
    expect run_command(arrival("1+", 1, "7 7")) == other_numbers

    report = "kept 1\nmembers 1+ 1- 2+ 2- 3+ 3-\nnext 2\n"
    expect_ends(start_waiters("1+ 3-", 1), 0, report)
    expect run_command(arrival("1+", 1, "7 7")) == other_numbers
    expect run_command(arrival("1+", 1, "1 2")) == CommandResult { stdout: report }
    expect read_file("state1+") == "1\n2\n"
  })
}

test "a result that doesn't fit is refused" with scenarios {
  with_barrier(() => {
    expect run_command(arrival("1+", 1, "1 2 3")) == refused("expected 2 numbers, but found 3")
    expect run_command(arrival("1+", 1, "inf 2"))
      == refused("value 1 isn't a finite decimal number")
    expect run_command(arrival("4+", 1, "1 2")) == refused("there's no pair 4: the last one is 3")
    expect run_command(arrival("1+", 2, "1 2")) == refused("round 2 hasn't opened yet")
    expect run_command(arrival("1+", 0, "1 2")).exit_code == 2
  })
}

test "a member that was killed as it waited takes up its wait with join" with scenarios {
  with_barrier(() => {
    waiters = start_waiters("1+ 1- 2+ 2-", 1)
    wait(1m)
    for waiter in waiters { waiter.signal(:kill) }
    rejoined = [start_command("join run 1- --out state")]
    wait(9m - 1ms)
    expect are_waiting(rejoined)
    expect_ends(rejoined, 0, "kept 1\nmembers 1+ 1- 2+ 2-\nnext 2\n")
    expect read_file("state") == "1\n2\n"
  })
}

test "waiters wake when the round closes, and not at their next look" with scenarios {
  with_barrier(() => {
    waiters = start_waiters("1+ 1- 2+ 2- 3+", 1)
    wait(1s + 100ms)
    expect run_command(arrival("3-", 1, "1 2")).exit_code == 0
    expect waiters.all(waiter => waiter.wait_for_exit(10ms) == 0)
  })
}

test "a member that gives up waiting still counts" with scenarios {
  with_barrier(() => {
    impatient = start_command(arrival("1+", 1, "5 6") + " --timeout 1m")
    wait(1m - 1ms)
    expect are_waiting([impatient])
    expect_ends([impatient], 4, "")
    expect impatient.stderr()
      == "meet: round 1 is still open, and this member's result stays in it\n"
    expect run_command("join run 1+ --out state1+ --timeout 0s").exit_code == 4
    expect read_file("state1+") is none

    waiters = start_waiters("1- 2+ 2-", 1, "1 2")
    wait(9m)
    expect_ends(waiters, 0, "kept 1\nmembers 1+ 1- 2+ 2-\nnext 2\n")
    expect read_file("state1-") == "2\n3\n"
  })
}
