// These tests run the real main on a simulated machine.
import server/scenarios {
  CommandResult, check_all_or_nothing, check_concurrent, read_file, run_command, write_file,
}

const init_run = "init run first --pairs 3 --quorum 2 --deadline 10m"

fn with_machine(scene: fn()) {
  scenarios.run(main, autostart: false, files: [("first", "280 0.5"), ("other", "1 2")], scene)
}

// Gives the scene a barrier in the folder `run`, for three pairs of which two are enough.
fn with_barrier(scene: fn()) {
  with_machine(() => {
    expect run_command(init_run) == CommandResult {}
    scene()
  })
}

fn refused(message: Str) -> CommandResult {
  CommandResult { exit_code: 1, stderr: "meet: {message}\n" }
}

test "a member starts round 1 from the starting state" with scenarios {
  with_barrier(() => {
    expect run_command("join run 2- --out state") == CommandResult { stdout: "next 1\n" }
    expect read_file("state") == "280\n0.5\n"
  })
}

test "join needs a barrier, one of its members and an output outside it" with scenarios {
  with_barrier(() => {
    expect run_command("join else 1+ --out state") == refused("there's no barrier in that folder")
    expect run_command("join run 4+ --out state") == refused("there's no pair 4: the last one is 3")
    expect run_command("join run 1+ --out run/start")
      == refused("--out can't be inside the barrier's folder")
    expect run_command("join run 1 --out state").exit_code == 2
  })
}

test "init can be repeated, but not with another plan or state" with scenarios {
  with_barrier(() => {
    expect run_command(init_run) == CommandResult {}
    changed = each(init_run.replace("first", "other"), init_run.replace("10m", "9m"))
    expect run_command(changed)
      == refused("that folder has a barrier with another plan or starting state")
  })
}

test "init refuses a bad plan, a bad state and a folder that's in use" with scenarios {
  with_machine(() => {
    expect run_command("init run first --pairs 2 --quorum 3 --deadline 1s").exit_code == 2
    expect run_command("init run first --pairs 2 --quorum 0 --deadline 1s").exit_code == 2
    from_input = init_run.replace("first", "-")
    expect run_command(from_input, input: " ") == refused("the starting state has no numbers")
    expect run_command(from_input, input: "1 nan")
      == refused("value 2 isn't a finite decimal number")
    write_file(each("run/notes", "run/closed/1"), "")
    expect run_command(init_run) == refused("a new barrier needs an empty folder")
  })
}

test "of two inits at once, one decides" with scenarios {
  with_machine(() => check_concurrent(init_run, init_run.replace("first", each("first", "other"))))
}

test "whatever fails, init makes a whole barrier or none" with scenarios {
  with_machine(() => check_all_or_nothing(init_run, reads: ["join run 1+ --out state"]))
}
