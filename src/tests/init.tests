// Creating a barrier, and the folders that `init` refuses.
import file_details
import io
import server/scenarios {
  CommandResult, check_all_or_nothing, check_concurrent, read_file_bytes, run_command, wait,
  write_file,
}
import ../main { with_machine }
import ./support/answers { refused }
import ./support/barriers { init_run, repeat_planted_init, with_aside_after, with_barrier }
import ./support/commands { are_waiting, close_by_clock_jump, expect_ends, start_waiters }
import ./support/files { files_in, names_below }
import ./support/freezing { freeze_at_each_step }
import ./support/planted { plant_start }

test "init can be repeated, but not with another plan or state" with scenarios {
  with_barrier(() => {
    expect run_command(init_run) == CommandResult {}
    changed = each(init_run.replace("first", "other"), init_run.replace("10m", "9m"))
    expect run_command(changed)
      == refused("that folder has a barrier with another plan or starting state")
  })
}

test "init refuses a bad plan, a bad state and a folder that's in use" with scenarios {
  with_machine(() => {
    expect run_command("init run first --pairs 2 --quorum 3 --deadline 1s").exit_code == 2
    expect run_command("init run first --pairs 2 --quorum 0 --deadline 1s").exit_code == 2
    from_input = init_run.replace("first", "-")
    expect run_command(from_input, input: " ") == refused("the starting state has no numbers")
    expect run_command(from_input, input: "1 nan")
      == refused("value 2 isn't a finite decimal number")
    write_file(each("run/notes", "run/closed/1"), "")
    expect run_command(init_run) == refused("a new barrier needs an empty folder")
  })
}

test "init leaves alone a folder that has someone else's start" with scenarios {
  with_barrier(() => {
    write_file("mine/start", "hello\n")
    expect run_command("init mine - --pairs 1 --quorum 1 --deadline 1s", input: "0\n")
      == refused(`"mine/start" is damaged`)
    expect io.list_names("mine") == ["start"]
    expect run_command("join run 1+ --out mine/closed --timeout 0s").exit_code == 0
  })
}

test "whatever a folder holds, an init that refuses it leaves it as it was" with scenarios {
  with_barrier(() => {
    start = read_file_bytes("run/start") else panic("it was created")
    io.make_folders("mine")
    match each("nothing", "text", "empty", "folder", "dead link", "another plan") {
      "text" => write_file("mine/start", "hello\n")
      "empty" => write_file("mine/start", "")
      "folder" => io.make_folders("mine/start")
      "dead link" => file_details.make_symlink("nowhere", "mine/start")
      "another plan" => write_file("mine/start", start)
      else => write_file("mine/notes", "")
    }

    if each<Text?>(none, "closed", "rounds", "closed/1", "rounds/1/clock") is some(name) {
      write_file("mine/{name}", "mine")
    }

    before = (names_below("mine"), files_in("mine"))
    ran = run_command("init mine first --pairs 1 --quorum 1 --deadline 1s")
    expect ran.exit_code == 1 and ran.stdout == ""
    expect (names_below("mine"), files_in("mine")) == before
  })
}

test "of two inits at once, one decides" with scenarios {
  with_machine(() => check_concurrent(init_run, init_run.replace("first", each("first", "other"))))
}

test "whatever fails, init makes a whole barrier or none" with scenarios {
  with_machine(() => check_all_or_nothing(init_run, reads: ["join run 1+ --out state"]))
}

test "--aside-after is a whole number from 1, and part of the plan" with scenarios {
  with_aside_after(2, () => {
    expect run_command("{init_run} --aside-after 2") == CommandResult {}
    expect run_command(init_run + each("", " --aside-after 3"))
      == refused("that folder has a barrier with another plan or starting state")
    for count in ["0", "-1", "1.5", "x"] {
      expect run_command("{init_run} --aside-after {count}").exit_code == 2
    }
  })
}

const half_removed =
  refused("that folder has only part of a barrier, so remove the whole folder to start a new run")

test "a new run can't begin on the start that an old waiter still holds" with scenarios {
  with_machine(() => {
    init = "init run first --pairs 2 --quorum 1 --deadline 3s"
    expect run_command(init) == CommandResult {}
    leftover = start_waiters("1+", 1, "999 999")
    wait(3.5s)
    for name in ["closed", "rounds"] { io.remove_tree("run/{name}") }
    expect run_command(init) == half_removed

    io.remove_tree("run")
    expect run_command(init) == CommandResult {}
    waiters = start_waiters("1+ 1-", 1)
    wait(3s - 1ms)
    expect are_waiting(waiters)
    expect_ends(leftover, 1, "")
    expect_ends(waiters, 0, "kept 1\nmembers 1+ 1-\nnext 2\n")
  })
}

test "a new run can't begin on a start that an earlier version left" with scenarios {
  with_machine(() => {
    plant_start(pairs: 2, quorum: 1, size: 1)
    expect repeat_planted_init() == half_removed and io.list_names("run") == ["start"]
  })
}

test "whichever folder a barrier has lost, any init refuses it and changes nothing" with scenarios {
  with_barrier(() => {
    if each(false, true) { close_by_clock_jump(1) }
    stand_in = each("nothing", "file", "dead link")
    for name in each("closed", "rounds", "closed rounds").words() {
      io.remove_tree("run/{name}")
      if stand_in == "file" { write_file("run/{name}", "") }
      if stand_in == "dead link" { file_details.make_symlink("nowhere", "run/{name}") }
    }

    before = (names_below("run"), files_in("run"))
    for init in [init_run, init_run.replace("first", "other"), init_run.replace("10m", "9m")] {
      expect run_command(init) == half_removed
    }

    expect (names_below("run"), files_in("run")) == before
  })
}

test "a repeated init doesn't make the folders again, at whatever step they go" with scenarios {
  with_barrier(() => {
    (_, seen) = freeze_at_each_step(
      init_run,
      80,
      _ => for name in ["closed", "rounds"] { io.remove_tree("run/{name}") },
    )

    if seen is not none { expect io.list_names("run") == ["start"] }
  })
}
