// A barrier's folder. These are its records (see records.stet):
//
//   start                 the plan, and the state that round 1 starts from
//   rounds/7/3+.result    a member's numbers for round 7
//   rounds/7/3+.restart   says that the member was given the state that round 7 starts from
//   rounds/7/3.recall     says that the pair, which was aside, is called back to round 7
//   rounds/7/clock        when the deadline began to run
//   closed/7              the pairs that round 7 closed with, their average, and who is absent
//   bookings/3+.after-5   says that the member is ready, and was last waited for in round 5
//
// It also has the drafts of records that are being written, and the folders rounds/7/turn-N, by
// which waiters take turns at closing (see turns.stet).
//
// A round is closed once it or any later round has a record in closed/, since the operator may
// remove all but the latest. Only one can ever be published for a round, and every member takes the
// outcome from that record and not from its own look at the results.
import io
import json { Json }
import time
import unix { FileControl }
import ./bell { Bell }
import ./members { Member, Pair }
import ./numbers { Finite }
import ./quorum { Ensemble }
import ./records { Location, Record }
import ./roll { Absence, Absences, Count, Roll }
import ./rounds { Round }

part barrier/creation
part barrier/results
part barrier/absences
part barrier/verdicts
part barrier/averaging
part barrier/states

pub data Plan {
  ensemble: Ensemble,
  deadline_ms: time.Milliseconds,
  aside_after: Count?,

  // `create` fills this in, only so that a `start` that's cut short can be told. Earlier versions
  // didn't, so everything else goes by `Barrier.size`.
  saved_size: Size? = none,
}

pub Plan is Json {
  is_saved = true
  saved_size as "size"
}

// Only the latest verdict is sure to stay, so each carries forward all that's known of absences.
pub data Verdict { round: Round, pairs: List<Pair>, absences: Absences = Map() }
pub Verdict is Json { is_saved = true }

pub fn Verdict.keeps(self, member: Member) -> Bool { @pairs.has(member.pair) }

// Says whose a record is, so that one that was moved or copied by hand isn't taken for another.
data Label { round: Round, member: Member }
Label is Json { is_saved = true }

data Recall { round: Round, pair: Pair }
Recall is Json { is_saved = true }

data RoundClock { started: Moment }
RoundClock is Json { is_saved = true }

// `start` is held open to tell this barrier from a later one in the same folder.
pub type Barrier { top: Path, start: Record<Plan>, pub readonly plan: Plan }

// How many numbers a state or a result has.
fn Barrier.size(self) -> Size { @start.count }

pub type Refusal =
  | no_barrier
  | folder_in_use
  | other_barrier
  | partly_removed
  | no_numbers
  | no_such_pair(Pair, pairs: Pair)
  | wrong_size(found: Size, expected: Size)
  | not_open(Round)
  | not_closed(Round)
  | not_restarted(Round)
  | aside(Round)
  | other_result(Round)

pub Refusal is Shown {
  fn text(self) -> LogLine {
    match self {
      :no_barrier => "there's no barrier in that folder"
      :folder_in_use => "a new barrier needs an empty folder"
      :other_barrier => "that folder has a barrier with another plan or starting state"
      :partly_removed =>
        "that folder has only part of a barrier, so remove the whole folder to start a new run"
      :no_numbers => "the starting state has no numbers"
      :no_such_pair(pair, pairs) => "there's no pair {pair}: the last one is {pairs}"
      :wrong_size(found, expected) => "expected {expected} numbers, but found {found}"
      :not_open(round) => "round {round} hasn't opened yet"
      :not_closed(round) => "round {round} hasn't closed"
      :not_restarted(round) => "this member was left behind, and has to join before round {round}"
      :aside(round) =>
        "this member was left behind and set aside, and has to join before round {round}"
      :other_result(round) => "this member has already left other numbers for round {round}"
    }
  }
}

// The folder no longer has the barrier that a command began with.
pub type Replaced {}

pub Replaced is Shown {
  fn text(self) -> LogLine { "the barrier has been removed or replaced" }
}

// A round has closed, and the operator has since cleared out its verdict.
pub data VerdictRemoved { round: Round }

pub VerdictRemoved is Shown {
  fn text(self) -> LogLine {
    "round {@round} has closed and its verdict has been removed, so a member has to join"
  }
}

fn start_file(top: Path) -> Location { Location { folder: top, name: "start" } }

fn open_start(top: Path) -> Record<Plan> {
  start = records.open<Plan>(start_file(top)) else fail Refusal.no_barrier
  if start.count == 0 { fail start.damaged() }
  if start.header.saved_size is some(size) and start.count != size { fail start.damaged() }
  start
}

pub fn open(top: Path) -> Barrier {
  claim if succeeds { result.size() > 0 }
  claim if succeeds and result.plan.saved_size is some(saved) { result.size() == saved }

  start = open_start(top)
  io.sync(top)  // Its creator may have been killed before it made the start durable.
  Barrier { top, plan: start.header, start }
}

// Fails unless the folder still has the very `start` that was opened, and all of it. A command can
// outlive its run, and the next run's files have the same names. So success vouches for all that
// was opened so far.
pub fn Barrier.check_start_unchanged(self) {
  match @start.condition_at(start_file(@top)) {
    :unchanged => {}
    :cut_short => fail @start.damaged()
    :gone => fail Replaced {}
  }
}

// Like `records.publish`, but never into a later barrier. The check comes once the folders are
// open, so that it vouches for them.
fn Barrier.publish<T: Json, E>(
  self,
  at: Location,
  drafts: Path,
  header: T,
  fill: fn(fn([Finite]) fails io.Error) fails E | io.Error,
) -> Bool {
  claim before FileControl.link_in(_, _, _, _) {
    after io.Folder.open_to_edit returned _ { Barrier.check_start_unchanged returned _ }
  }

  records.publish(at, drafts, header, add => {
    @check_start_unchanged()
    fill(add)
  })
}

pub fn Barrier.check_pair(self, pair: Pair) {
  if not @plan.ensemble.has(pair) { fail Refusal.no_such_pair(pair, @plan.ensemble.pairs) }
}

pub fn Barrier.check_size(self, result: [Finite]) {
  if result.size != @size() { fail Refusal.wrong_size(result.size, @size()) }
}

pub fn Barrier.closed_folder(self) -> Path { "{@top}/closed" }

pub fn Barrier.rounds_folder(self) -> Path { "{@top}/rounds" }

pub fn Barrier.round_folder(self, round: Round) -> Path { "{@top}/rounds/{round}" }

// Runs a listing. Most folders are only made once something goes in them, and may be cleared out at
// any time, so one that's missing has no names.
pub fn empty_if_missing(listing: fn() -> List<Text> fails io.Error) -> List<Text> {
  listing() catch io.Error { reason: :missing, .. } { [] }
}
