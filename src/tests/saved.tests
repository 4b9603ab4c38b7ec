// Barriers whose files were on disk before the test's commands ran, as an earlier version left
// them.
import server/scenarios { CommandResult, read_file, remove_file, run_command, write_file }
import ../main { with_machine }
import ./support/answers { cleared, exclusion, latest_notice, refused, still_aside, told_to_join }
import ./support/barriers { repeat_planted_init }
import ./support/commands { arrival, book, leave }
import ./support/planted { plant_results, plant_start, plant_verdict, planted_number }

test "a barrier that was saved and cleared out before removal was allowed still works"
    with scenarios {
  with_machine(() => {
    plant_start(pairs: 3, quorum: 2, size: 1)
    for round in [1, 4] { plant_verdict(round, [1, 2], size: 1) }
    plant_results("1+", 4, size: 1)

    expect run_command(arrival("1+", 3, "32") + " --timeout 0s") == told_to_join(3)
    expect run_command(arrival("3+", 1, "32") + " --timeout 0s")
      == CommandResult { exit_code: 3, stdout: exclusion(1, 5) }
    expect run_command("status run").stdout.starts_with("round 5\n")
    leave("1+ 1- 2+", 5, "7")
    expect run_command(arrival("2-", 5, "3")).stdout == "kept 5\nmembers 1+ 1- 2+ 2-\nnext 6\n"
    expect read_file("state2-") == "6\n"
  })
}

test "a member whose round was cleared can tell that from other refusals, and join" with scenarios {
  with_machine(() => {
    plant_start(pairs: 2, quorum: 1, size: 1)
    for round in 1..=2 {
      plant_verdict(round, [1], size: 1, absences: "[]")
      plant_results("1+ 1-", round, size: 1)
    }

    expect run_command("clear run 1") == cleared([1])
    expect run_command(arrival("2-", 1, "8") + " --timeout 0s") == told_to_join(1)
    expect run_command(arrival("2-", 3, "8") + " --timeout 0s")
      == refused("this member was left behind, and has to join before round 3")
    expect run_command("join run 2- --out state --timeout 0s")
      == CommandResult { stdout: "excluded 2\nmembers 1+ 1-\nnext 3\n" }
    expect repeat_planted_init() == CommandResult {}

    // A draft doesn't show that anyone is still closing.
    plant_results("1+", 3, size: 1)
    write_file("run/rounds/3/draft-0123456789abcdef0123456789abcdef", "")
    expect run_command(arrival("1-", 3, "32") + " --timeout 0s")
      == CommandResult { stdout: "kept 3\nmembers 1+ 1-\nnext 4\n" }
  })
}

test "a pair is set aside, booked and called back, from results that were left by hand"
    with scenarios {
  with_machine(() => {
    init = "init run - --pairs 3 --quorum 2 --deadline 2s --aside-after 1"
    expect run_command(init, input: "280\n") == CommandResult {}
    plant_results("1+ 1- 2+ 2-", 1, size: 1)
    expect run_command(arrival("3+", 1, "8") + " --timeout 4s") == still_aside
    expect run_command("status run").stdout
      == "round 2\nquorum 2 of 3\nmissing 1+\nmissing 1-\nmissing 2+\nmissing 2-\nbooked 3+\naside 3-\n"
    book("3-")

    plant_results("1+ 1- 2+", 2, size: 1)
    expect run_command(arrival("2-", 2, "32") + " --timeout 0s")
      == CommandResult { stdout: "kept 2\nmembers 1+ 1- 2+ 2-\nnext 3\n" }
    expect run_command(arrival("3+", 1, "8") + " --timeout 0s")
      == CommandResult { exit_code: 3, stdout: exclusion(1, 3) }

    plant_results("1+ 1- 2+", 3, size: 1)
    expect run_command(arrival("2-", 3, "32") + " --timeout 0s") == CommandResult {
      exit_code: 4,
      stderr: "meet: round 3 is still open, and this member's result stays in it\n",
    }

    expect run_command("recall run 3") == CommandResult { stdout: "next 3\n" }
  })
}

test "a round that was left with one result and a stale turn is closed, cleared and joined"
    with scenarios {
  with_machine(() => {
    plant_start(pairs: 2, quorum: 1, size: 2, aside_after: 1, saved_size: 2)
    write_file("run/closed/notes", "hello\n")
    plant_results("1+", 1)
    expect run_command("arrive run 1+ 1 - --out state --timeout 0s", input: "1 2\n")
      == refused("this member has already left other numbers for round 1")
    arrive = "arrive run 1- 1 - --out state --timeout 0s"
    expect run_command(arrive, input: "1 nan\n") == refused("value 2 isn't a finite decimal number")

    // Somebody took a turn at closing in 2020.
    write_file("run/rounds/1/turn-0/1577836800000/notes", "hello\n")
    average = "0\n{planted_number}\n"
    expect run_command(arrive, input: "-{planted_number} {planted_number}\n")
      == CommandResult { stdout: "kept 1\nmembers 1+ 1-\nnext 2\n" }
    expect read_file("state") == average
    expect run_command("clear run 1") == CommandResult { ..cleared([1]), stderr: latest_notice(1) }
    expect run_command("show run 1") == CommandResult { stdout: "members 1+ 1-\n{average}" }

    remove_file("state")
    expect run_command("recall run 2") == CommandResult { stdout: "next 2\n" }
    expect run_command("join run 2- --out state --timeout 0s")
      == CommandResult { stdout: "excluded 1\nmembers 1+ 1-\nnext 2\n" }
    expect read_file("state") == average
  })
}
