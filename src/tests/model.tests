// Compares runs of many rounds with a plain model, which shares no code with the program.
import io
import random
import server/scenarios { power_loss, read_file, remove_file, run_command, wait, write_file }
import ./support/answers { Answer, removed }
import ./support/barriers { with_aside_after, with_barrier }
import ./support/weighted { weights }

// A plain model of `init_run`'s barrier, written from the rules, for members that don't wait.
data ClosedRound { names: List<Text>, average: Int }

type Model {
  closed: List<ClosedRound> = [],
  removed: Set<Int> = Set(),  // The rounds whose verdicts are gone.
  emptied: Set<Int> = Set(),  // The closed rounds whose folders are gone.
  arrived: Set<Text> = Set(),
  locked_out: Set<Text> = Set(),
  open_for: Duration = 0s,  // Since the open round's first result.
  aside_after: Int? = none,
  booked: Set<Text> = Set(),
  called_back: Set<Int> = Set(),  // To the open round.
}

// These differ for every member and round, so that a stale or a missing result would show.
fn model_number(name: Str, round: Int) -> Int { weights[name] * (64 + round) }

fn Model.open_round(self) -> Int { @closed.size + 1 }

fn pair_of(name: Str) -> Int { name[..1].to_int() else panic("the test names a member") }

fn Model.is_aside(self, pair: Int) -> Bool {
  count = @aside_after else return false
  @closed.size >= count
    and @closed.last_items(count).all(round => not round.names.has("{pair}+"))
    and not @called_back.has(pair)
}

fn Model.call_back(edit self, pair: Int) {
  if not @is_aside(pair) { return }
  @called_back.add(pair)
  @booked.retain(name => pair_of(name) != pair)
}

// Books a member that's aside, and returns whether it's then left waiting.
fn Model.stays_aside(edit self, name: Str) -> Bool {
  pair = pair_of(name)
  if not @is_aside(pair) { return false }
  @booked.add(name)
  if not @tries_to_close() and @open_for >= 10m { @call_back(pair) }
  @is_aside(pair)
}

fn Model.status_lines(self) -> List<Text> {
  weights.keys().map(name => {
    if @arrived.has(name) { return "arrived {name}" }
    if not @is_aside(pair_of(name)) { return "missing {name}" }
    if @booked.has(name) { "booked {name}" } else { "aside {name}" }
  })
}

fn Model.tries_to_close(edit self) -> Bool {
  var names = List<Text>()
  for pair in 1..=3 {
    if @arrived.has("{pair}+") and @arrived.has("{pair}-") { names.append(["{pair}+", "{pair}-"]) }
  }

  is_full = weights.keys().all(name => names.has(name) or @is_aside(pair_of(name)))
  if names.size < 4 or not (is_full or @open_for >= 10m) { return false }
  average = names.sum(name => model_number(name, @open_round())) / names.size
  @locked_out = Set.of(weights.keys().filter(name => not names.has(name)))
  @closed.push(ClosedRound { names, average })
  @arrived = Set()
  @open_for = 0s
  @called_back = Set()
  for pair in 1..=3 {
    if @booked.has("{pair}+") and @booked.has("{pair}-") { @call_back(pair) }
  }

  true
}

fn Model.report(edit self, name: Str, round: Int, can_write: Bool, if_excluded: Int) -> Answer {
  if not can_write { return Answer { exit_code: 1 } }
  if round == 0 {
    return Answer { exit_code: 0, stdout: "next 1\n", state: "280\n0.5\n" }
  }

  names = @closed[round - 1].names
  is_kept = names.has(name)
  next = if is_kept { round + 1 } else { @open_round() }
  if not is_kept { _ = @locked_out.swap_remove(name) }
  word = if is_kept { "kept" } else { "excluded" }
  Answer {
    exit_code: if is_kept { 0 } else { if_excluded },
    stdout: "{word} {round}\nmembers {names.join(" ")}\nnext {next}\n",
    state: "{@closed[next - 2].average}\n1\n",
  }
}

fn Model.arrive(edit self, name: Str, round: Int, can_write: Bool) -> Answer {
  if round > @open_round() { return Answer { exit_code: 1 } }
  if @removed.has(round) { return Answer { exit_code: 5 } }
  if round == @open_round() {
    if @locked_out.has(name) or @is_aside(pair_of(name)) { return Answer { exit_code: 1 } }
    @arrived.add(name)
    if not @tries_to_close() { return Answer { exit_code: 4 } }
  }

  if not @closed[round - 1].names.has(name) and @stays_aside(name) {
    return Answer { exit_code: 4 }
  }

  @report(name, round, can_write, 3)
}

fn Model.join(edit self, name: Str, can_write: Bool) -> Answer {
  if @arrived.has(name) and not @tries_to_close() { return Answer { exit_code: 4 } }
  if @stays_aside(name) { return Answer { exit_code: 4 } }
  @report(name, @closed.size, can_write, 0)
}

fn Model.clear(edit self, last: Int) -> Answer {
  if last > @closed.size { return Answer { exit_code: 1 } }
  var stdout = ""
  for round in 1..=last {
    has_old_verdict = round != @closed.size and not @removed.has(round)
    if has_old_verdict or not @emptied.has(round) { stdout.add("cleared {round}\n") }
    if has_old_verdict { @removed.add(round) }
    @emptied.add(round)
  }

  Answer { exit_code: 0, stdout }
}

fn answer_to(command: Str, can_write: Bool) -> Answer {
  if read_file("state") is not none { remove_file("state") }
  ran = run_command(
    "{command} --out {if can_write { "state" } else { "nodir/state" }} --timeout 0s"
  )
  Answer { exit_code: ran.exit_code, stdout: ran.stdout, state: read_file("state") }
}

test "round after round, the commands agree with a plain model" (seed: u64) with scenarios {
  set_time_limit(120s)
  with_barrier(() => {
    var model = Model {}, rng = random.new(seed)
    for _ in 0..110 { take_random_step(edit model, edit rng) }
  })
}

test "with pairs set aside, the commands agree with a plain model" (seed: u64) with scenarios {
  set_time_limit(120s)
  var rng = random.new(seed)
  count = 1 + rng.below(3)
  with_aside_after(count, () => {
    var model = Model { aside_after: count }, laggard = 3
    for _ in 0..70 {
      match rng.below(20) {
        0 => laggard = 1 + rng.below(3)
        1 => {
          pair = 1 + rng.below(3)
          model.call_back(pair)
          expect run_command("recall run {pair}").stdout == "next {model.open_round()}\n"
        }
        2..=4 => {
          // Random steps alone would seldom close a round without the same pair twice.
          for name in weights.keys().filter(name => pair_of(name) != laggard) {
            if model.locked_out.has(name) { expect_join(edit model, name, true) }
            round = model.open_round()
            expect_arrive(edit model, name, round, true)
          }

          wait(10m)
          if not model.arrived.is_empty() { model.open_for += 10m }
        }
        5..=8 => expect_join(edit model, "{laggard}{["+", "-"][rng.below(2)]}", true)
        else => take_random_step(edit model, edit rng)
      }

      expect run_command("status run").stdout.ends_with(model.status_lines().join("\n") + "\n")
    }
  })
}

fn expect_join(edit model: Model, name: Str, can_write: Bool) {
  expected = model.join(name, can_write)
  expect answer_to("join run {name}", can_write) == expected
}

fn expect_arrive(edit model: Model, name: Str, round: Int, can_write: Bool) {
  write_file("result", "{model_number(name, round)} 1")
  expected = model.arrive(name, round, can_write)
  expect answer_to("arrive run {name} {round} result", can_write) == expected
}

fn take_random_step(edit model: Model, edit rng: random.Rng) {
  name = weights.keys()[rng.below(6)]
  can_write = rng.below(4) > 0
  match rng.below(23) {
    0 => power_loss()
    1..=3 => {
      wait(4m)
      if not model.arrived.is_empty() { model.open_for += 4m }
    }
    4..=6 => expect_join(edit model, name, can_write)
    7..=8 => if model.closed.size > 1 {
      round = 1 + rng.below(model.closed.size - 1)
      model.removed.add(round)
      io.remove("run/closed/{round}")
      if rng.below(2) == 0 {
        model.emptied.add(round)
        io.remove_tree("run/rounds/{round}")
      }

      expect run_command("show run {round}") == removed(round)
    }
    9 => {
      last = 1 + rng.below(model.open_round())
      expected = model.clear(last)
      ran = run_command("clear run {last}")
      expect Answer { exit_code: ran.exit_code, stdout: ran.stdout } == expected
    }
    else => {
      round = if rng.below(4) > 0 {
        model.open_round()
      } else {
        1 + rng.below(model.open_round() + 1)
      }

      expect_arrive(edit model, name, round, can_write)
    }
  }
}
