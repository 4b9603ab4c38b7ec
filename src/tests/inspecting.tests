// The commands that only look: `status` and `show`.
import json
import server/scenarios { CommandResult, read_file, run_command, wait }
import ./support/answers { refused }
import ./support/barriers { with_barrier }
import ./support/commands { close_with_waiters, leave }

test "status says who the open round is waiting for" with scenarios {
  with_barrier(() => {
    expect run_command("status run").stdout.lines()[..3]
      == ["round 1", "quorum 2 of 3", "missing 1+"]
    close_with_waiters(1, after: 10m, result: "1 1")
    before = Clock.now()
    leave("2-", 2, "1 2")
    clock = read_file("run/rounds/2/clock") else panic("the deadline is running")
    first_result = json.parse(clock).at("started").decode<Moment>()
    expect before <= first_result <= Clock.now()
    wait(1m)
    expect run_command("status run").stdout == """
      round 2
      quorum 2 of 3
      deadline {first_result + 10m}
      missing 1+
      missing 1-
      missing 2+
      arrived 2-
      missing 3+
      missing 3-

      """
  })
}

test "show prints any closed round" with scenarios {
  with_barrier(() => {
    for round in 1..=2 {
      close_with_waiters(round, after: 10m, result: "{round} 0.25")
    }

    expect run_command("show run 1") == CommandResult { stdout: "members 1+ 1- 2+ 2-\n1\n0.25\n" }
    expect run_command("show run 3") == refused("round 3 hasn't closed")
  })
}
