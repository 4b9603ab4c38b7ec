// What `clear` removes, prints and refuses, alone and beside other commands.
import file_details
import io
import sim
import server/scenarios {
  CommandResult, power_loss, read_file, read_file_bytes, remove_file, run_command, wait, write_file,
}
import ../main { with_machine }
import ./support/answers { cleared, exclusion, latest_notice, refused, removed, told_to_join }
import ./support/barriers { init_run, with_barrier }
import ./support/commands { arrival, close_by_clock_jump, close_with_waiters, leave }
import ./support/files { clear_out, files_in, names_below }
import ./support/freezing { freeze_at_each_step, run_past_closer }
import ./support/planted {
  one_absence, plant_bookings, plant_results, plant_start, plant_verdict, planted_number, record,
  verdict_header,
}
import ./support/weighted { weighted_arrival, with_overdue_round }

// Rounds 9 to 12 have closed without pair 2, which is aside, and round 13 has one result.
fn with_saved_rounds(scene: fn()) {
  with_machine(() => {
    plant_start(pairs: 2, quorum: 1, size: 1, aside_after: 1)
    plant_bookings("2+")
    for round in 9..=12 {
      plant_verdict(round, [1], size: 1, absences: one_absence(2, missed: round, awaited: 1))
      plant_results("1+ 1-", round, size: 1)
    }

    plant_results("1+", 13, size: 1)
    scene()
  })
}

const saved_status = "round 13\nquorum 1 of 2\narrived 1+\nmissing 1-\nbooked 2+\naside 2-\n"

// Expects `clear` to remove all that these rounds have, and to change nothing else on the machine.
fn expect_clears_only(last: Int, rounds: [Int]) {
  names = names_below(".").filter(name => not is_of_rounds(name, rounds))
  files = files_in(".").filter(((name, _)) => names.has(name))
  expect run_command("clear run {last}") == cleared(rounds)
  expect names_below(".") == names and files_in(".") == files
}

fn is_of_rounds(name: Str, rounds: [Int]) -> Bool {
  rounds.any(round => name == "run/closed/{round}" or "{name}/".starts_with("run/rounds/{round}/"))
}

test "clear removes the rounds up to one, and passes over what's gone" with scenarios {
  with_saved_rounds(() => {
    expect run_command("clear run 10") == cleared([9, 10])
    expect run_command("show run 10") == removed(10)
    expect run_command("clear run 10") == cleared([])
    expect run_command("clear run 13") == refused("round 13 hasn't closed")
    expect run_command("show run 11")
      == CommandResult { stdout: "members 1+ 1-\n{planted_number}\n" }

    plant_results("1+", 2, size: 1)
    expect run_command("clear run 11") == cleared([2, 11])
    expect run_command("status run") == CommandResult { stdout: saved_status }
    expect io.list_names("run/closed") == ["12"] and io.list_names("run/rounds") == ["12", "13"]
  })
}

test "clear finishes what was begun by hand" with scenarios {
  with_saved_rounds(() => {
    io.remove("run/closed/9")
    clear_out(10)
    io.remove_tree(each<Path>("run/rounds/11", "run/rounds"))
    expected = if io.exists("run/rounds") { cleared([9, 11]) } else { cleared([11]) }
    expect run_command("clear run 11") == expected
    expect io.list_names("run/closed") == ["12"] and not io.exists("run/rounds/9")
  })
}

test "clear keeps the latest verdict, and the run goes on from it" with scenarios {
  with_saved_rounds(() => {
    for is_repeat in [false, true] {
      rounds: List<Int> = if is_repeat { [] } else { [9, 10, 11, 12] }
      expect run_command("clear run 12")
        == CommandResult { ..cleared(rounds), stderr: latest_notice(12) }
      expect io.list_names("run/closed") == ["12"] and io.list_names("run/rounds") == ["13"]
    }

    expect run_command("status run").stdout == saved_status
    expect run_command("join run 1- --out state").stdout == "kept 12\nmembers 1+ 1-\nnext 13\n"
    expect run_command(arrival("1-", 13, "1")).stdout == "kept 13\nmembers 1+ 1-\nnext 14\n"
    expect run_command("clear run 12") == cleared([12])
  })
}

test "a clear that's refused removes nothing" with scenarios {
  with_saved_rounds(() => {
    for name in ["closed/1", "closed/2", "rounds/1/notes"] { write_file("mine/{name}", "hello\n") }
    expect run_command(init_run.replace("run", "new")) == CommandResult {}
    write_file("new/rounds/1/notes", "hello\n")
    if each(false, true) { io.remove("new/closed") }

    before = files_in(".")
    for folder in ["mine", "nowhere"] {
      expect run_command("clear {folder} 1") == refused("there's no barrier in that folder")
    }

    expect run_command("clear new 1") == refused("round 1 hasn't closed")
    for round in [13, Int.max_value()] {
      expect run_command("clear run {round}") == refused("round {round} hasn't closed")
    }

    for round in ["0", "-1", "1.5", "x", ""] {
      ran = run_command("clear run {round}".trim())
      expect ran.exit_code == 2 and ran.stdout == ""
    }

    expect files_in(".") == before
  })
}

test "clear removes a damaged verdict, but doesn't take one for the latest" with scenarios {
  with_saved_rounds(() => {
    for round in [10, 99] { write_file("run/closed/{round}", "hello\n") }
    before = files_in("run")
    expect run_command("clear run {each(10, 12, 13)}") == refused(`"run/closed/99" is damaged`)
    expect files_in("run") == before

    remove_file("run/closed/99")
    expect run_command("clear run 10") == cleared([9, 10])
  })
}

test "clear spares what a verdict with a damaged number can be made again from" with scenarios {
  with_barrier(() => {
    for round in 1..=3 { close_with_waiters(round, after: 10m, result: "1 1.5") }
    var verdict = read_file_bytes("run/closed/3") else panic("it has closed")
    verdict[verdict.size - 1] = 0x7f
    write_file("run/closed/3", verdict)
    expect run_command("clear run 3") == refused(`"run/closed/3" is damaged`)

    remove_file("run/closed/3")
    expect run_command("join run 1+ --out state").stdout.starts_with("kept 3\n")
    expect read_file("state") == "1\n1.5\n"
  })
}

test "clear refuses a latest verdict just when show calls it damaged" with scenarios {
  with_machine(() => {
    size = 8192 + 2
    plant_start(pairs: 2, quorum: 1, size: size)
    plant_verdict(1, [1], size)
    for round in 1..=2 { plant_results("1+", round) }

    // The damage is in the header, or at either end of a block of numbers.
    header = verdict_header(2, [1])
    start = header.size + 1
    var verdict = copy record(header, size).bytes
    at = each(List.filled_by(start, i => i) + [0, 8191, 8192, 8193].map(i => start + 8 * i))
    match each("cut", "flipped", "infinite", "not a number") {
      "cut" => verdict.truncate(at)
      "flipped" => verdict[at] ^= 1
      "infinite" => for i, byte in F64.infinity().bits().le_bytes() { verdict[at + i] = byte }
      else => for i in 0..8 { verdict[at + i] = 0xff }
    }

    write_file("run/closed/2", verdict)
    shown = run_command("show run 2")
    if shown.exit_code == 0 { return expect_clears_only(1, [1]) }
    damaged = refused(`"run/closed/2" is damaged`)
    expect shown.stderr == damaged.stderr
    before = files_in("run")
    for round in 1..=3 { expect run_command("clear run {round}") == damaged }
    expect files_in("run") == before
  })
}

test "a round's folder goes whole, and no link is followed" with scenarios {
  with_saved_rounds(() => {
    for name in ["rounds/9/plots/a/b", "rounds/9/.notes", "archive/8", "archive/7/a"] {
      write_file("run/{name}", "mine")
    }

    file_details.make_symlink("../13", "run/rounds/9/later")
    file_details.make_symlink("../../start", "run/rounds/9/start")
    file_details.make_symlink("../../..", "run/rounds/10/outside")
    file_details.make_symlink("../archive/8", "run/closed/8")
    file_details.make_symlink("../archive/7", "run/rounds/7")
    file_details.make_symlink("nowhere", "run/rounds/6")
    expect_clears_only(10, [6, 7, 8, 9, 10])
  })
}

test "clear leaves alone whatever isn't named as a round" with scenarios {
  with_saved_rounds(() => {
    for name in ["0", "-1", "07", "+8", "09", "9.bak", " 9", "draft-0", "notes"] {
      for folder in ["run", "run/closed", "run/rounds"] { write_file("{folder}/{name}", "mine") }
    }

    for name in ["9", "bookings/9", "rounds/11/draft-0"] { write_file("run/{name}", "mine") }
    expect_clears_only(10, [9, 10])
  })
}

test "clear stops at what the disk won't remove, names it, and can be run again" with scenarios {
  with_saved_rounds(() => {
    write_file("run/rounds/10/0/plots/a", "mine")
    name = each("run/rounds/10/1+.result", "run/rounds/10/0/plots/a", "run/closed/10")
    scenarios.main_host().edit_disk(disk => disk.denied = [name])
    ran = run_command("clear run 11")
    expect ran
      == CommandResult { ..refused(`"` + name + `": access is denied`), stdout: "cleared 9\n" }
    expect io.list_names("run/closed") == ["10", "11", "12"] and io.exists("run/rounds/11")

    scenarios.main_host().edit_disk(disk => disk.denied = [])
    expect run_command("clear run 11") == cleared([10, 11])
  })
}

test "clear doesn't go into a disk that's mounted in a round's folder" with scenarios {
  with_saved_rounds(() => {
    io.make_folders("run/rounds/9/disk")
    scenarios.main_host().edit_disk(disk => disk.mount("run/rounds/9/disk"))
    write_file("run/rounds/9/disk/notes", "mine")
    ran = run_command("clear run 9")
    expect ran.exit_code == 1 and ran.stdout == "" and ran.stderr.contains("run/rounds/9/disk")
    expect read_file("run/rounds/9/disk/notes") == "mine"
  })
}

// Rounds 1 to 3 have closed without pair 3.
fn with_three_rounds(scene: fn()) {
  with_barrier(() => {
    for round in 1..=3 { close_by_clock_jump(round) }
    scene()
  })
}

// Runs `meanwhile` at each step of a clear in turn, and returns how the clear ended.
fn clear_around(last: Int, meanwhile: concurrent fn()) -> CommandResult {
  freeze_at_each_step("clear run {last}", 200, _ => meanwhile()).0
}

test "a clear that's frozen at any step holds nobody up, and the oldest verdicts go first"
    with scenarios {
  set_time_limit(120s)
  with_three_rounds(() => {
    ran = clear_around(3, () => {
      expect io.list_names("run/closed").join(" ") is "1 2 3" | "2 3" | "3"
      expect run_command("join run 3+ --out state") == CommandResult { stdout: exclusion(3, 4) }
      close_by_clock_jump(4)
      expect run_command("show run 4").stdout == "members 1+ 1- 2+ 2-\n4\n0\n"
    })

    expect ran.exit_code == 0 and ran.stdout == cleared([1, 2, 3]).stdout
    expect ran.stderr == if io.exists("run/closed/3") { latest_notice(3) } else { "" }
    expect io.list_names("run/rounds").all(name => name == "4")
  })
}

test "clear isn't stopped by a slow member that's still writing in a round's folder"
    with scenarios {
  set_time_limit(120s)
  with_three_rounds(() => {
    ran = clear_around(2, () => {
      plant_results("3+", 1)
      io.make_folders("run/rounds/2/turn-1")
    })

    expect ran == cleared([1, 2]) and io.list_names("run/closed") == ["3"]
    expect not io.exists("run/rounds/1/1+.result") and not io.exists("run/rounds/2/1+.result")
  })
}

test "clear isn't stopped by another clear, even one that goes further" with scenarios {
  set_time_limit(120s)
  with_three_rounds(() => {
    is_made_again = each(false, true)
    ran = clear_around(2, () => {
      close_by_clock_jump(4)
      expect run_command("clear run 4").exit_code == 0
      if is_made_again { plant_results("3+", 1) }
    })

    expect ran == cleared([]) or ran == cleared([1]) or ran == cleared([1, 2])
    expect io.list_names("run/closed").size == 1
  })
}

test "whatever fails, clear spares the later rounds, and can be finished for good" with scenarios {
  set_time_limit(120s)
  with_three_rounds(() => {
    leave("1+", 4)
    io.sync_tree("run")  // Or the power cut could bring back the drafts of those rounds' members.
    names = names_below("run").filter(name => not is_of_rounds("run/{name}", [1, 2]))
    files = files_in("run").filter(((name, _)) => names.has(name))
    ran = simulate(() => run_command("clear run 2"))
    if ran.exit_code != 0 { expect run_command("clear run 2").exit_code == 0 }
    power_loss()
    expect files_in("run") == files
  })
}

test "a power cut can't take back a verdict that clear relied on" with scenarios {
  set_time_limit(120s)
  with_barrier(() => {
    close_by_clock_jump(1)
    leave("1+ 1- 2+ 2-", 2)
    wait(10m)
    _ = freeze_at_each_step("join run 1+ --out state", 200, caller => {
      sim.kill(caller)
      run_command("clear run 2")
    })

    power_loss()
    expect run_command("join run 1+ --out state --timeout 0s").stdout.starts_with("kept 2\n")
    expect read_file("state") == "2\n0\n"
  })
}

test "a closer that's frozen at any step can't bring back what clear removed" with scenarios {
  set_time_limit(120s)
  with_overdue_round(() => {
    command = weighted_arrival("3-")
    (slow, shown) = freeze_at_each_step(command, 240, _ => {
      expect run_past_closer(weighted_arrival("1+")).exit_code == 0
      first = run_command("show run 1").stdout
      expect run_command("clear run 1").stdout == "cleared 1\n"
      close_by_clock_jump(2)
      expect run_command("clear run 1") == cleared([1])
      first
    })

    (listed, average) = (shown else return).cut('\n')
    expect io.list_names("run/closed") == ["2"]
    if slow != told_to_join(1) {
      expect slow == CommandResult { stdout: "kept 1\n{listed}\nnext 2\n" }
      expect read_file("state3-") == average
    }
  })
}
