// Where `--out` may lead.
import file_details
import io
import system
import server/scenarios { read_file, remove_file, run_command, write_file }
import ./support/answers { refused }
import ./support/barriers { with_barrier }
import ./support/commands { close_with_waiters }
import ./support/files { files_in }

test "an output can't be a link to a verdict that's yet to come" with scenarios {
  with_barrier(() => {
    file_details.make_symlink("run/closed/1", "state")
    expect run_command("join run 1+ --out state")
      == refused("--out can't be inside the barrier's folder")
    expect run_command("show run 1") == refused("round 1 hasn't closed")
  })
}

test "an output is judged by where it leads, however it's named" with scenarios {
  with_barrier(() => {
    close_with_waiters(1, after: 10m, result: "1 1")
    io.make_folders("work")
    (target, is_inside) = each(
      ("run/start", true),
      ("run/closed/1", true),
      ("run/closed/2", true),
      ("run/rounds/1/3+.result", true),
      ("run/notes", true),
      ("other", false),
      ("run.state", false),
    )

    file_details.make_symlink(".", "here")
    file_details.make_symlink(system.any_path(target), "link")
    file_details.make_symlink("link", "chain")
    before = files_in("run")
    for out in [target, "work/../{target}", "here/{target}", "link", "chain", "here/chain"] {
      for command in ["join run 1+", "arrive run 1+ 1 result1+"] {
        ran = run_command("{command} --out {out}")
        expect files_in("run") == before
        if is_inside {
          expect ran == refused("--out can't be inside the barrier's folder")
        } else {
          expect ran.exit_code == 0 and read_file(target) == "1\n1\n"
          if target == "other" { write_file(target, "") } else { remove_file(target) }
        }
      }
    }
  })
}
