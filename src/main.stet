// The command line: reads the arguments and the numbers, and prints how things turned out.
import cli
import file_details
import io
import ./barrier { Barrier, Plan, Verdict, VerdictRemoved }
import ./clearing
import ./closer { Closer }
import ./meeting { Outcome }
import ./members { Member, Pair }
import ./numbers { Finite }
import ./quorum { Ensemble }
import ./records
import ./roll { Count, Roll }
import ./rounds { Round }
import ./waiting { Timeout }

// Apart from the state that it hands out, the only files that the program writes are new records,
// and the only ones that it removes are drafts and old rounds.
claim never uses files except [
  files.read,
  records.publish,
  Barrier.discard_drafts,
  clearing.clear,
  io.make_folders,
  io.Folder.open_to_edit,
  io.Folder.make_folders,
  io.sync,
  io.lock,
  io.Folder.lock,
  io.save_or_print,
]

// Each kind of record has one writer, which says what it saves and where.
claim never uses records.publish except [
  barrier.create,
  Barrier.leave,
  Barrier.note_restart,
  Barrier.note_recall,
  Barrier.book,
  Barrier.start_clock,
  Barrier.close,
]

claim never uses Barrier.discard_drafts except [Barrier.close]
claim never uses clearing.clear except [clear]

// Once a barrier is open, every record is checked to be going into that same barrier.
claim never uses records.publish except [barrier.create, Barrier.publish]

// A round closes only with the pairs that the rule chose, by the barrier's own quorum and from that
// round's own results.
claim before Barrier.close(place, round, pairs, _) {
  last Barrier.arrived(_, listed_round) returned arrived
    and listed_round == round
    and last quorum.decide(ensemble, given, _, _) returned some(chosen)
    and ensemble == place.plan.ensemble
    and given == arrived
    and chosen == pairs
}

// Before the deadline, nobody is left behind unless the closer found that pair aside.
claim before Barrier.close(place, round, pairs, _) {
  closer.is_past_deadline(place, round)
    or (last Barrier.with_recalls returned roll and roll.round == round and every pair: Pair {
      if pair <= place.plan.ensemble.pairs { pairs.has(pair) or roll.is_aside(pair) }
    })
}

// A verdict's absences follow from the closer's roll, the pairs that it keeps and the bookings.
claim before Barrier.close(place, _, pairs, absences) {
  last Barrier.with_recalls returned roll
    and last Barrier.booked(_, asked) returned booked
    and identical(asked, roll)
    and last Roll.absences_after(from, count, kept, given) returned worked_out
    and identical(from, roll)
    and count == place.plan.ensemble.pairs
    and kept == pairs
    and given == booked
    and identical(absences, worked_out)
}

// The results are listed after the time is read, so that nobody who was in time is missed.
claim before Barrier.close(_, _, _, _) {
  after closer.time_left returned _ { Barrier.arrived called }
}

// However soon it has to give up, nobody works out an average without a turn, if the disk has
// locks.
claim before Barrier.close(_, _, _, _) {
  (last io.Folder.lock(_, _, is_shared) returned _ and not is_shared)
    or io.Folder.lock failed io.Error { reason: :unsupported, .. }
}

// A round's deadline only starts once the round has a result.
claim before Barrier.start_clock(_, round) {
  Barrier.leave(round: round) returned _
    or any Barrier.arrived(_, listed) returned arrived { listed == round and arrived.size > 0 }
}

claim never uses Closer.begin except [meeting.wait_for_verdict, meeting.wait_as_booked]

// A member that the last round left behind can't leave a result until it has been restarted.
claim before Barrier.leave(_, round, member, _) {
  last Barrier.verdict_before(_, asked) returned previous
    and asked == round
    and if previous is some(verdict) and not verdict.pairs.has(member.pair) {
      Barrier.was_restarted(round: round, member: member) returned true
    }
}

// Nor can a member whose pair was found aside.
claim before Barrier.leave(_, round, member, _) {
  last Barrier.with_recalls returned roll and roll.round == round and not roll.is_aside(member.pair)
}

// A restart is only noted once that round's state has been written out.
claim before Barrier.note_restart(place, round, _) {
  last Barrier.export_state(from, exported, _) returned _
    and identical(from, place)
    and exported == round
}

const excluded_code: u8 = 3
const timeout_code: u8 = 4
const must_join_code: u8 = 5

// A repeating barrier in a folder, at which paired copies of a model average their numbers.
type Command =
  // create a barrier, with the state that round 1 starts from
  | init(folder: cli.File, state: cli.FileOrDash, Init)
  // get the state to start or restart from
  | join(folder: cli.File, member: Member, Attend)
  // leave a round's numbers, and wait for its average
  | arrive(folder: cli.File, member: Member, round: Round, result: cli.FileOrDash, Attend)
  // call a pair that's aside back to the open round
  | recall(folder: cli.File, pair: Pair)
  // say who the open round is waiting for
  | status(folder: cli.File)
  // print a closed round's members, and then its average
  | show(folder: cli.File, round: Round)
  // remove the results and verdicts up to a closed round, apart from the latest verdict
  | clear(folder: cli.File, round: Round)

Command is cli.Cli

fn Command.arrives_for(self, round: Round) -> Bool {
  self is :arrive(_, _, own_round, _, _) and own_round == round
}

data Init {
  pairs: Pair,          // how many pairs of members there are
  quorum: Pair,         // how many complete pairs are enough after the deadline
  deadline: Span,       // how long a round waits after its first result
  aside_after: Count?,  // stop waiting for a pair that this many rounds in a row have left out
} where quorum <= pairs, "--quorum is above --pairs"

data Attend {
  out: cli.File,   // where to write the state to go on from
  timeout: Span?,  // give up waiting after this long, and exit with 4
}

type Span = Duration where it >= 0s, "can't be negative"

type OutputInside {}

OutputInside is Shown {
  fn text(self) -> LogLine { "--out can't be inside the barrier's folder" }
}

fn read_numbers(file: Path?) -> List<Finite> { numbers.parse(io.reader_or_stdin(file).read_all()) }

// Opens a barrier for a command that writes to `out`, which mustn't replace or pass for a record.
fn open_beside(folder: Path, out: Path) -> Barrier {
  opened = barrier.open(folder)

  // A save follows even a link to a name that doesn't exist yet, and `is_within` doesn't.
  if io.is_within(file_details.resolve_link(out), folder) { fail OutputInside {} }
  opened
}

fn init(folder: Path, state: Path?, options: Init) -> u8 {
  ensemble = Ensemble { pairs: options.pairs, quorum: options.quorum }
  plan = Plan { ensemble, deadline_ms: options.deadline, aside_after: options.aside_after }
  barrier.create(folder, plan, read_numbers(state))
  0
}

fn member_line(verdict: Verdict) -> Text {
  "members " + members.of_pairs(verdict.pairs).map(member => member.text()).join(" ")
}

// The state comes first, so that it's there for whoever reads the report.
fn deliver(place: Barrier, member: Member, outcome: Outcome, out: Path) {
  claim before Console.print(_) {
    meeting.hand_out(member: member, outcome: outcome, out: out) returned _
  }

  claim if succeeds {
    lines = Console.print.calls.map(call => call.args.t)
    if outcome.verdict is some(told) {
      word = if told.pairs.has(member.pair) { "kept" } else { "excluded" }
      lines == ["{word} {told.round}", member_line(told), "next {outcome.next}"]
    } else {
      lines == ["next {outcome.next}"]
    }
  }

  meeting.hand_out(place, member, outcome, out)
  if outcome.verdict is some(verdict) {
    Console.print("{if verdict.keeps(member) { "kept" } else { "excluded" }} {verdict.round}")
    Console.print(member_line(verdict))
  }

  Console.print("next {outcome.next}")
}

fn join(folder: Path, member: Member, options: Attend) -> u8 {
  claim if succeeds {
    last meeting.join(_, who, _) returned outcome
      and who == member
      and deliver(member: member, outcome: outcome) returned _
  }

  out = options.out.path()
  place = open_beside(folder, out)
  var timeout = Timeout(options.timeout else forever)
  loop {
    // If a verdict is removed meanwhile, there's a later one to go on from.
    outcome = meeting.join(place, member, edit timeout) catch VerdictRemoved(_) { continue }

    deliver(place, member, outcome, out) catch VerdictRemoved(_) { continue }
    return 0
  }
}

fn arrive(folder: Path, member: Member, round: Round, input: Path?, options: Attend) -> u8 {
  claim before meeting.arrive(_, _, _, values, _) {
    last read_numbers(from) returned given and from == input and identical(values, given[..])
  }

  // The member is told the outcome of its own arrival, and its exit code says whether it counted.
  claim if succeeds {
    last meeting.arrive(_, who, asked, _, _) returned outcome
      and who == member
      and asked == round
      and deliver(member: member, outcome: outcome) returned _
      and outcome.verdict is some(told)
      and result == if told.pairs.has(member.pair) { 0 } else { 3 }
  }

  out = options.out.path()
  place = open_beside(folder, out)
  own_numbers = read_numbers(input)
  var timeout = Timeout(options.timeout else forever)
  loop {
    outcome = meeting.arrive(place, member, round, own_numbers, edit timeout)

    // The state's verdict may have just been removed. Asking again finds a later one for a
    // straggler, and fails if it's this round's own.
    deliver(place, member, outcome, out) catch VerdictRemoved(_) { continue }
    is_kept = outcome.verdict is some(verdict) and verdict.keeps(member)
    return if is_kept { 0 } else { excluded_code }
  }
}

fn recall(folder: Path, pair: Pair) -> u8 {
  Console.print("next {meeting.recall(barrier.open(folder), pair)}")
  0
}

fn status(folder: Path) -> u8 {
  place = barrier.open(folder)
  roll = place.with_recalls(place.latest_opening_roll())
  round = roll.round
  ensemble = place.plan.ensemble
  arrived = Set.of(place.arrived(round))
  booked = Set.of(place.booked(roll))
  clock = place.clock(round)
  place.check_start_unchanged()
  Console.print("round {round}")
  Console.print("quorum {ensemble.quorum} of {ensemble.pairs}")
  if clock is some(started) { Console.print("deadline {started + place.plan.deadline_ms}") }

  for pair in 1..=ensemble.pairs {
    for member in members.of_pairs([pair]) {
      word = if arrived.has(member) {
        "arrived"
      } else if booked.has(member) {
        "booked"
      } else if roll.is_aside(pair) {
        "aside"
      } else {
        "missing"
      }

      Console.print("{word} {member}")
    }
  }

  0
}

fn show(folder: Path, round: Round) -> u8 {
  place = barrier.open(folder)
  record = place.verdict_record_if_closed(round) else fail barrier.Refusal.not_closed(round)
  Console.print(member_line(record.header))
  barrier.export(record, none)
  0
}

fn clear(folder: Path, last: Round) -> u8 {
  place = barrier.open(folder)
  kept_verdict = clearing.clear(place, last, round => Console.print("cleared {round}"))
  if kept_verdict {
    Log.line("meet: round {last}'s verdict is kept until a later round has closed")
  }

  0
}

fn run(command: Command) -> u8 {
  // Rounds are only cleared out on request, and up to the one that was named.
  claim before clearing.clear(_, last, _) { command is :clear(_, named) and last == named }

  match command {
    :init(folder, state, options) => init(folder.path(), state.path(), options)
    :join(folder, member, options) => join(folder.path(), member, options)
    :arrive(folder, member, round, result, options) => {
      arrive(folder.path(), member, round, result.path(), options)
    }
    :recall(folder, pair) => recall(folder.path(), pair)
    :status(folder) => status(folder.path())
    :show(folder, round) => show(folder.path(), round)
    :clear(folder, round) => clear(folder.path(), round)
  }
}

fn main() -> u8 {
  // A member's loop can tell by the exit code alone that its round was cleared out.
  claim (result == 5) == any arrive(_, _, round, _, _) failed cause {
    cause is VerdictRemoved(removed) and removed.round == round
  }

  command = cli.read<Command>("meet") catch e { return cli.report(e) }
  run(command) catch e {
    code = match e {
      meeting.StillOpen(_) | meeting.StillAside(_) => timeout_code
      VerdictRemoved(removed) if command.arrives_for(removed.round) => must_join_code
      else => 1
    }

    io.report(code, "meet: {e}")
  }
}
