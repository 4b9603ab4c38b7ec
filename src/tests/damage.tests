// Files that the program didn't leave that way.
import io
import server/scenarios {
  CommandResult, read_file, read_file_bytes, remove_file, run_command, start_command, wait,
  write_file,
}
import ../main { with_machine }
import ./support/answers { refused }
import ./support/barriers { init_run, with_barrier, with_closable_round }
import ./support/commands { arrival, close_by_clock_jump, close_with_waiters, expect_ends }
import ./support/files { files_in, numbers_from }
import ./support/planted { one_absence, plant_start, plant_verdict }
import ./support/weighted { expect_one_story, race, with_overdue_round }

test "a result that's misplaced or cut short is reported, and never averaged" with scenarios {
  with_overdue_round(() => {
    own = read_file_bytes("run/rounds/1/2+.result") else panic("it was left")
    other = read_file_bytes("run/rounds/1/1+.result") else panic("it was left")
    write_file("run/rounds/1/2+.result", each(other, copy own[..own.size - 8]))
    expect run_command("join run 1+ --out state") == refused(`"run/rounds/1/2+.result" is damaged`)

    remove_file("run/rounds/1/2+.result")
    expect_one_story(race(["2+", "1+"]))
  })
}

test "a verdict that's misplaced, cut short or not finite is reported, and never handed out"
    with scenarios {
  with_barrier(() => {
    for round in 1..=2 { close_with_waiters(round, after: 10m) }
    own = read_file_bytes("run/closed/2") else panic("it has closed")
    other = read_file_bytes("run/closed/1") else panic("it has closed")
    short = copy own[..own.size - 8]
    write_file("run/closed/2", each(other, short, concat([
      short,
      F64.infinity().bits().le_bytes(),
    ])))
    expect run_command("join run 3+ --out state") == refused(`"run/closed/2" is damaged`)
    expect read_file("state") is none
    expect run_command(arrival("3+", 3, "1 1") + " --timeout 0s").exit_code == 1
  })
}

test "a verdict with an absence that can't be true is reported" with scenarios {
  with_closable_round(() => {
    (missed, awaited) = each((Int.max_value(), 1), (2, 1), (1, 3))
    plant_verdict(1, [1, 2], size: 2, absences: one_absence(3, missed, awaited))
    expect run_command("join run 1+ --out state") == refused(`"run/closed/1" is damaged`)
  })
}

test "a restart that was copied from another member lets nobody in" with scenarios {
  with_barrier(() => {
    close_with_waiters(1, after: 10m, result: "1 1")
    expect run_command("join run 3+ --out state").exit_code == 0
    note = read_file_bytes("run/rounds/2/3+.restart") else panic("it was noted")
    write_file("run/rounds/2/3-.restart", note)
    expect run_command(arrival("3-", 2, "900 900"))
      == refused(`"run/rounds/2/3-.restart" is damaged`)
  })
}

const damaged_start = refused(`"run/start" is damaged`)

fn cut_start(size: Size) { io.open_to_write("run/start").resize(size) }

test "a starting state that's cut between two numbers isn't handed out" with scenarios {
  with_machine(() => {
    write_file("first", numbers_from(1, 10_000))
    expect run_command(init_run.replace("10m", "10s")) == CommandResult {}
    cut_start(4096)
    expect run_command("join run 1+ --out state") == damaged_start and read_file("state") is none
  })
}

test "an earlier version's start that has no number left isn't handed out" with scenarios {
  with_machine(() => {
    plant_start(pairs: 2, quorum: 1, size: 0)
    for name in ["closed", "rounds"] { write_file("run/{name}/notes", "hello\n") }
    expect run_command("join run 1+ --out state --timeout 0s") == damaged_start
  })
}

test "wherever a start is cut, every command stops and changes nothing" with scenarios {
  set_time_limit(120s)
  with_barrier(() => {
    round = each(1, 2)
    if round == 2 { close_by_clock_jump(1) }
    waiter = start_command(arrival("1+", round, "1 2"))
    wait(1s)
    cut_start(each(0..io.read("run/start").size))
    before = files_in("run")
    expect_ends([waiter], 1, "")
    expect waiter.stderr() == damaged_start.stderr

    commands = [
      "join run 1- --out state1-",
      arrival("1-", round, "1 2"),
      "recall run 1",
      "status run",
      "show run 1",
      "clear run 1",
    ]
    for command in commands { expect run_command(command) == damaged_start }
    for state in ["280 0.5", "280"] {
      expect run_command(init_run.replace("first", "-"), input: state).exit_code == 1
    }

    expect files_in("run") == before and read_file("state1-") is none
  })
}

test "status reports a start that has fewer numbers than it says" with scenarios {
  with_machine(() => {
    plant_start(pairs: 2, quorum: 1, size: 1, aside_after: 1, saved_size: 2)
    for name in ["closed", "rounds"] { write_file("run/{name}/notes", "hello\n") }
    expect run_command("status run") == damaged_start
  })
}
