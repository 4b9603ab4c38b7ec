// Disks that lack hard links, fail or lose power.
import sim
import server/scenarios { CommandResult, power_loss, read_file, run_command }
import ../main { with_machine }
import ./support/barriers { init_run }
import ./support/commands { close_with_waiters }
import ./support/files { files_in, names_below }
import ./support/freezing { freeze_at_each_step, run_past_closer }
import ./support/weighted { expect_one_story, race, weighted_arrival, with_overdue_round }

fn use_disk(has_links: Bool, has_new_renames: Bool) {
  scenarios.main_host().edit_disk(disk => {
    disk.supports_links = has_links
    disk.supports_new_renames = has_new_renames
  })
}

fn needs_links(ran: CommandResult) -> Bool {
  ran.exit_code == 1 and ran.stdout == "" and ran.stderr.contains("a barrier needs hard links")
}

test "a disk with neither hard links nor a rename that won't replace is refused" with scenarios {
  with_overdue_round(() => {
    use_disk(false, false)
    before = files_in("run")
    expect needs_links(run_command(each(weighted_arrival("1+"), "join run 1+ --out state1+")))
    expect files_in("run") == before and read_file("state1+") is none

    expect needs_links(run_command(init_run.replace("run", "new")))
    expect files_in("new").is_empty()
  })
}

test "two closers tell one story on a disk with hard links, and are refused on any other"
    with scenarios {
  set_time_limit(120s)
  with_overdue_round(() => {
    (has_links, has_new_renames) = each((true, false), (false, false), (false, true))
    use_disk(has_links, has_new_renames)
    (held, other) = (weighted_arrival("1+"), weighted_arrival("3-"))
    (first, meanwhile) = freeze_at_each_step(held, 200, _ => run_past_closer(other))
    second = meanwhile else run_command("{other} --timeout 0s")
    if has_links {
      expect first.exit_code == 0 and second.exit_code is 0 | 3
      expect_one_story([("1+", first), ("3-", second)])
    } else {
      expect needs_links(first) and needs_links(second) and files_in("run/closed").is_empty()
    }
  })
}

test "a disk that has hard links but no such rename, like NFS, makes a barrier" with scenarios {
  with_machine(() => {
    use_disk(true, false)
    for _ in 0..2 { expect run_command(init_run) == CommandResult {} }
    for round in 1..=2 { close_with_waiters(round, after: 10m) }
    expect names_below("run").all(name => not name.contains("draft"))
  })
}

test "whatever fails, nobody was told a story that doesn't last" with scenarios {
  set_time_limit(120s)
  with_overdue_round(() => {
    runs = simulate(() => race(["1+", "3-"]))
    power_loss()
    retries = race(["3-", "1+", "3+"])
    expect retries.all(((_, ran)) => ran.exit_code is 0 | 3)
    expect_one_story(runs + retries)
  })
}

test "a verdict that anyone has seen outlasts a power cut, even if its closer never synced"
    with scenarios {
  with_overdue_round(() => {
    (_, seen) = freeze_at_each_step(weighted_arrival("1+"), 200, caller => {
      sim.kill(caller)
      run_command("show run 1")
    })

    power_loss()
    if seen is some(shown) and shown.exit_code == 0 { expect run_command("show run 1") == shown }
  })
}
