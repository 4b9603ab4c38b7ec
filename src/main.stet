// The command line: reads the arguments and the numbers, and prints how things turned out.
import cli
import io
import ./barrier { Barrier, Plan, Round, Verdict }
import ./closing { Ensemble }
import ./meeting
import ./members { Member, Pair }
import ./numbers

// A repeating barrier in a folder, at which paired copies of a model average their numbers.
type Command =
  | init(folder: cli.File, state: cli.FileOrDash, Init)  // create a barrier, with a starting state
  | join(folder: cli.File, member: Member, Join)         // get the state to start or restart from
  // leave a round's numbers, and wait for its average
  | arrive(folder: cli.File, member: Member, round: Round, result: cli.FileOrDash, Arrive)

Command is cli.Cli

data Init {
  pairs: Pair,         // how many pairs of members there are
  quorum: Pair,        // how many complete pairs are enough after the deadline
  deadline: Duration,  // how long a round waits after its first result
} where quorum <= pairs, "--quorum is above --pairs", deadline >= 0s, "--deadline is negative"

data Join {
  out: cli.File,  // where to write the state
}

data Arrive {
  out: cli.File,  // where to write the state to go on from
}

type OutputInside {}

OutputInside is Shown {
  fn text(self) -> LogLine { "--out can't be inside the barrier's folder" }
}

fn read_numbers(file: Path?) -> List<u8> { numbers.parse(io.reader_or_stdin(file).read_all()) }

// Opens a barrier for a command that writes to `out`, which mustn't replace one of its records.
fn open_beside(folder: Path, out: Path) -> Barrier {
  opened = barrier.open(folder)
  if io.is_within(out, folder) { fail OutputInside {} }
  opened
}

fn init(folder: Path, state: Path?, options: Init) -> u8 {
  ensemble = Ensemble { pairs: options.pairs, quorum: options.quorum }
  barrier.create(folder, Plan { ensemble, deadline_ms: options.deadline }, read_numbers(state))
  0
}

fn join(folder: Path, member: Member, out: Path) -> u8 {
  place = open_beside(folder, out)
  place.check_member(member)
  place.export_state(1, out)
  Console.print("next 1")
  0
}

fn member_line(verdict: Verdict) -> Text {
  "members " + members.of_pairs(verdict.pairs).map(member => member.text()).join(" ")
}

fn arrive(folder: Path, member: Member, round: Round, result: Path?, out: Path) -> u8 {
  place = open_beside(folder, out)
  verdict = meeting.arrive(place, member, round, read_numbers(result))
  if not verdict.pairs.has(member.pair) {
    Console.print("excluded {round}\n{member_line(verdict)}")
    return 3
  }

  place.export_state(round + 1, out)
  Console.print("kept {round}\n{member_line(verdict)}\nnext {round + 1}")
  0
}

fn run(command: Command) -> u8 {
  match command {
    :init(folder, state, options) => init(folder.path(), state.path(), options)
    :join(folder, member, options) => join(folder.path(), member, options.out.path())
    :arrive(folder, member, round, result, options) => {
      arrive(folder.path(), member, round, result.path(), options.out.path())
    }
  }
}

fn main() -> u8 {
  command = cli.read<Command>("meet") catch e { return cli.report(e) }
  run(command) catch e { io.report(1, "meet: {e}") }
}
