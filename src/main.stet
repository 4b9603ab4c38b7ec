// The command line: reads the arguments and the numbers, and prints how things turned out.
import cli
import io
import ./barrier { Barrier, Plan, Round, Verdict }
import ./closing { Ensemble }
import ./meeting { Outcome }
import ./members { Member, Pair }
import ./numbers

const excluded_code: u8 = 3

// A repeating barrier in a folder, at which paired copies of a model average their numbers.
type Command =
  | init(folder: cli.File, state: cli.FileOrDash, Init)  // create a barrier, with a starting state
  | join(folder: cli.File, member: Member, Join)         // get the state to start or restart from
  // leave a round's numbers, and wait for its average
  | arrive(folder: cli.File, member: Member, round: Round, result: cli.FileOrDash, Arrive)

Command is cli.Cli

data Init {
  pairs: Pair,         // how many pairs of members there are
  quorum: Pair,        // how many complete pairs are enough after the deadline
  deadline: Duration,  // how long a round waits after its first result
} where quorum <= pairs, "--quorum is above --pairs", deadline >= 0s, "--deadline is negative"

data Join {
  out: cli.File,  // where to write the state
}

data Arrive {
  out: cli.File,  // where to write the state to go on from
}

type OutputInside {}

OutputInside is Shown {
  fn text(self) -> LogLine { "--out can't be inside the barrier's folder" }
}

fn read_numbers(file: Path?) -> List<u8> { numbers.parse(io.reader_or_stdin(file).read_all()) }

// Opens a barrier for a command that writes to `out`, which mustn't replace one of its records.
fn open_beside(folder: Path, out: Path) -> Barrier {
  opened = barrier.open(folder)
  if io.is_within(out, folder) { fail OutputInside {} }
  opened
}

fn init(folder: Path, state: Path?, options: Init) -> u8 {
  ensemble = Ensemble { pairs: options.pairs, quorum: options.quorum }
  barrier.create(folder, Plan { ensemble, deadline_ms: options.deadline }, read_numbers(state))
  0
}

fn member_line(verdict: Verdict) -> Text {
  "members " + members.of_pairs(verdict.pairs).map(member => member.text()).join(" ")
}

// The state comes first, so that it's there for whoever reads the report.
fn deliver(place: Barrier, member: Member, outcome: Outcome, out: Path) {
  place.export_state(outcome.next, out)
  if outcome.verdict is some(verdict) {
    Console.print("{if verdict.keeps(member) { "kept" } else { "excluded" }} {verdict.round}")
    Console.print(member_line(verdict))
  }

  Console.print("next {outcome.next}")
}

fn join(folder: Path, member: Member, out: Path) -> u8 {
  place = open_beside(folder, out)
  deliver(place, member, meeting.join(place, member), out)
  0
}

fn arrive(folder: Path, member: Member, round: Round, result: Path?, out: Path) -> u8 {
  place = open_beside(folder, out)
  outcome = meeting.arrive(place, member, round, read_numbers(result))
  deliver(place, member, outcome, out)
  if outcome.verdict is some(verdict) and verdict.keeps(member) { 0 } else { excluded_code }
}

fn run(command: Command) -> u8 {
  match command {
    :init(folder, state, options) => init(folder.path(), state.path(), options)
    :join(folder, member, options) => join(folder.path(), member, options.out.path())
    :arrive(folder, member, round, result, options) => {
      arrive(folder.path(), member, round, result.path(), options.out.path())
    }
  }
}

fn main() -> u8 {
  command = cli.read<Command>("meet") catch e { return cli.report(e) }
  run(command) catch e { io.report(1, "meet: {e}") }
}
