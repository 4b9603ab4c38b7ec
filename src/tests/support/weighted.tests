// A round whose average shows whose results are in it, for tests in which members race to close it.
import tasks
import server/scenarios { CommandResult, read_file, run_command, wait }
import ./barriers { with_barrier }
import ./commands { arrival }

// Each member has its own power of two, so that a sum says exactly whose numbers are in it. The
// factor makes every average a whole number.
pub const weights: Map<Text, Int> =
  Map.of_pairs([("1+", 12), ("1-", 24), ("2+", 48), ("2-", 96), ("3+", 192), ("3-", 384)])

pub fn weighted_arrival(name: Str) -> Text { arrival(name, 1, "{weights[name]} 1") }

// Brings round 1 to its deadline, with just 3- missing.
pub fn with_overdue_round(scene: fn()) {
  with_barrier(() => {
    for name in "1+ 1- 2+ 2- 3+".words() {
      expect run_command(weighted_arrival(name) + " --timeout 0s").exit_code == 4
    }

    wait(10m)
    scene()
  })
}

// Has these members arrive at the same time, and returns how it ended for each.
pub fn race(names: [Str]) -> List<(Str, CommandResult)> {
  commands = names.map(name => weighted_arrival(name))
  results = tasks.map(commands, command => run_command(command))
  List.filled_by(names.size, i => (names[i], results[i]))
}

// Checks round 1's verdict against the spec, and that these runs were told just that, if anything.
pub fn expect_one_story(runs: [(Str, CommandResult)]) {
  shown = run_command("show run 1")
  (listed, average) = shown.stdout.cut('\n')
  names = listed.words().list()[1..]
  expect listed is "members 1+ 1- 2+ 2-" | "members 1+ 1- 2+ 2- 3+ 3-"
  expect average == "{names.sum(name => weights[name]) / names.size}\n1\n"
  for (name, ran) in runs {
    is_kept = names.has(name)
    if ran.stdout != "" or ran.exit_code is 0 | 3 {
      expect ran.stdout == "{if is_kept { "kept" } else { "excluded" }} 1\n{listed}\nnext 2\n"
    }

    if ran.exit_code is 0 | 3 {
      expect (ran.exit_code == 0) == is_kept
      expect read_file("state{name}") == average
    }
  }
}
