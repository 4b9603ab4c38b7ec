// A barrier's folder. These are its records (see records.stet):
//
//   start                 the plan, and the state that round 1 starts from
//   rounds/7/3+.result    a member's numbers for round 7
//   rounds/7/3+.restart   says that the member was given the state that round 7 starts from
//   rounds/7/3.recall     says that the pair, which was aside, is called back to round 7
//   rounds/7/clock        when the deadline began to run
//   closed/7              the pairs that round 7 closed with, their average, and who is absent
//   bookings/3+.after-5   says that the member is ready, and was last waited for in round 5
//
// It also has the drafts of records that are being written, and the folders rounds/7/turn-N, by
// which waiters take turns at closing (see turns.stet).
//
// A round is closed once it or any later round has a record in closed/, since the operator may
// remove all but the latest. Only one can ever be published for a round, and every member takes the
// outcome from that record and not from its own look at the results.
import io
import json { Json }
import time
import unix { FileControl }
import ./bell { Bell }
import ./members { Member, Pair }
import ./numbers { Finite }
import ./quorum { Ensemble }
import ./records { Location, Record }
import ./roll { Absence, Absences, Count, Roll }
import ./rounds { Round }

part barrier/creation, barrier/results, barrier/absences

pub data Plan {
  ensemble: Ensemble,
  deadline_ms: time.Milliseconds,
  aside_after: Count?,

  // `create` fills this in, only so that a `start` that's cut short can be told. Earlier versions
  // didn't, so everything else goes by `Barrier.size`.
  saved_size: Size? = none,
}

pub Plan is Json {
  is_saved = true
  saved_size as "size"
}

// Only the latest verdict is sure to stay, so each carries forward all that's known of absences.
pub data Verdict { round: Round, pairs: List<Pair>, absences: Absences = Map() }
pub Verdict is Json { is_saved = true }

pub fn Verdict.keeps(self, member: Member) -> Bool { @pairs.has(member.pair) }

fn Verdict.has_possible_absences(self) -> Bool {
  @absences.all((_, absence) => absence.missed <= @round and absence.awaited - 1 <= @round)
}

// Says whose a record is, so that one that was moved or copied by hand isn't taken for another.
data Label { round: Round, member: Member }
Label is Json { is_saved = true }

data Recall { round: Round, pair: Pair }
Recall is Json { is_saved = true }

data RoundClock { started: Moment }
RoundClock is Json { is_saved = true }

// `start` is held open to tell this barrier from a later one in the same folder.
pub type Barrier { top: Path, start: Record<Plan>, pub readonly plan: Plan }

// How many numbers a state or a result has.
fn Barrier.size(self) -> Size { @start.count }

pub type Refusal =
  | no_barrier
  | folder_in_use
  | other_barrier
  | partly_removed
  | no_numbers
  | no_such_pair(Pair, pairs: Pair)
  | wrong_size(found: Size, expected: Size)
  | not_open(Round)
  | not_closed(Round)
  | not_restarted(Round)
  | aside(Round)
  | other_result(Round)

pub Refusal is Shown {
  fn text(self) -> LogLine {
    match self {
      :no_barrier => "there's no barrier in that folder"
      :folder_in_use => "a new barrier needs an empty folder"
      :other_barrier => "that folder has a barrier with another plan or starting state"
      :partly_removed =>
        "that folder has only part of a barrier, so remove the whole folder to start a new run"
      :no_numbers => "the starting state has no numbers"
      :no_such_pair(pair, pairs) => "there's no pair {pair}: the last one is {pairs}"
      :wrong_size(found, expected) => "expected {expected} numbers, but found {found}"
      :not_open(round) => "round {round} hasn't opened yet"
      :not_closed(round) => "round {round} hasn't closed"
      :not_restarted(round) => "this member was left behind, and has to join before round {round}"
      :aside(round) =>
        "this member was left behind and set aside, and has to join before round {round}"
      :other_result(round) => "this member has already left other numbers for round {round}"
    }
  }
}

// The folder no longer has the barrier that a command began with.
pub type Replaced {}

pub Replaced is Shown {
  fn text(self) -> LogLine { "the barrier has been removed or replaced" }
}

// A round has closed, and the operator has since cleared out its verdict.
pub data VerdictRemoved { round: Round }

pub VerdictRemoved is Shown {
  fn text(self) -> LogLine {
    "round {@round} has closed and its verdict has been removed, so a member has to join"
  }
}

fn start_file(top: Path) -> Location { Location { folder: top, name: "start" } }

fn open_start(top: Path) -> Record<Plan> {
  start = records.open<Plan>(start_file(top)) else fail Refusal.no_barrier
  if start.count == 0 { fail start.damaged() }
  if start.header.saved_size is some(size) and start.count != size { fail start.damaged() }
  start
}

pub fn open(top: Path) -> Barrier {
  claim if succeeds { result.size() > 0 }
  claim if succeeds and result.plan.saved_size is some(saved) { result.size() == saved }

  start = open_start(top)
  io.sync(top)  // Its creator may have been killed before it made the start durable.
  Barrier { top, plan: start.header, start }
}

// Fails unless the folder still has the very `start` that was opened, and all of it. A command can
// outlive its run, and the next run's files have the same names. So success vouches for all that
// was opened so far.
pub fn Barrier.check_start_unchanged(self) {
  match @start.condition_at(start_file(@top)) {
    :unchanged => {}
    :cut_short => fail @start.damaged()
    :gone => fail Replaced {}
  }
}

// Like `records.publish`, but never into a later barrier. The check comes once the folders are
// open, so that it vouches for them.
fn Barrier.publish<T: Json, E>(
  self,
  at: Location,
  drafts: Path,
  header: T,
  fill: fn(fn([Finite]) fails io.Error) fails E | io.Error,
) -> Bool {
  claim before FileControl.link_in(_, _, _, _) {
    after io.Folder.open_to_edit returned _ { Barrier.check_start_unchanged returned _ }
  }

  records.publish(at, drafts, header, add => {
    @check_start_unchanged()
    fill(add)
  })
}

pub fn Barrier.check_pair(self, pair: Pair) {
  if not @plan.ensemble.has(pair) { fail Refusal.no_such_pair(pair, @plan.ensemble.pairs) }
}

pub fn Barrier.check_size(self, result: [Finite]) {
  if result.size != @size() { fail Refusal.wrong_size(result.size, @size()) }
}

pub fn Barrier.closed_folder(self) -> Path { "{@top}/closed" }

fn Barrier.verdict_file(self, round: Round) -> Location {
  Location { folder: @closed_folder(), name: "{round}" }
}

pub fn Barrier.rounds_folder(self) -> Path { "{@top}/rounds" }

pub fn Barrier.round_folder(self, round: Round) -> Path { "{@top}/rounds/{round}" }

// Runs a listing. Most folders are only made once something goes in them, and may be cleared out at
// any time, so one that's missing has no names.
pub fn empty_if_missing(listing: fn() -> List<Text> fails io.Error) -> List<Text> {
  listing() catch io.Error { reason: :missing, .. } { [] }
}

// Another waiter closed the round while this one was working out the average.
type Overtaken {}

// Publishes these pairs and their average as a round's verdict, unless it has closed already.
pub fn Barrier.close(self, round: Round, pairs: [Pair], absences: Absences) {
  // The verdict that's saved names this round, and just these pairs and absences.
  claim before records.publish<Verdict>(file, _, saved, _) {
    file == @verdict_file(round)
      and saved.round == round
      and saved.pairs == pairs
      and identical(saved.absences, absences)
  }

  // Its numbers are those pairs' average for this round: each block once, in order, and no others.
  claim before Barrier.average_block(from, averaged_round, averaged_pairs, index) {
    identical(from, self)
      and averaged_round == round
      and averaged_pairs == pairs
      and index == Barrier.average_block.calls.size
  }

  claim before records.write_numbers(values, _) {
    Barrier.average_block.calls.size == records.write_numbers.calls.size + 1
      and last Barrier.average_block returned average
      and identical(values, average[..])
  }

  claim before FileControl.link_in(_, _, _, _) {
    records.write_numbers.calls.size == records.block_count(@size())
  }

  // A free name isn't enough: the round has to be found open, once the average is worked out.
  claim before FileControl.link_in(_, _, _, _) {
    last Barrier.latest_closed returned latest and latest < round
  }

  claim before Barrier.latest_closed(_) {
    records.write_numbers.calls.size == records.block_count(@size())
  }

  // This verdict lets the one before it be removed, so nobody may still be about to publish that.
  claim before FileControl.link_in(_, _, _, _) {
    round == 1 or Barrier.discard_drafts(round: round - 1) returned _
  }

  if round > 1 { @discard_drafts(round - 1) }
  verdict = Verdict { round, pairs: copy pairs, absences }
  _ = @publish(@verdict_file(round), @round_folder(round), verdict, add => {
    for index in 0..records.block_count(@size()) {
      if io.exists(@verdict_file(round).path()) { fail Overtaken {} }
      add(@average_block(round, pairs, index))
    }

    if @latest_closed() >= round { fail Overtaken {} }
  }) catch Overtaken(_) {
    false
  }
}

// Stops whoever is still saving a record in a closed round. A closer can freeze just after it found
// the round open, and wake when the verdict's name is free again. But its draft existed before the
// round closed, so this finds it, and the closer has nothing left to publish.
pub fn Barrier.discard_drafts(self, round: Round) {
  claim never uses files except [files.read, io.Folder.open_to_edit, io.Folder.remove]
  claim before io.Folder.open_to_edit(path) { path == @round_folder(round) }
  claim before io.Folder.remove(_, name, _) {
    records.is_draft(name)
      and after io.Folder.open_to_edit returned _ { Barrier.check_start_unchanged returned _ }
  }

  {
    folder = io.Folder.open_to_edit(@round_folder(round))
    @check_start_unchanged()
    for name in folder.list_names() {
      if records.is_draft(name) { folder.remove(name, durable: false) }
    }
  } catch io.Error { reason: :missing, .. } {}
}

fn Barrier.average_block(self, round: Round, pairs: [Pair], index: Size) -> List<Finite> {
  // There's a row for each member of these pairs, which is that member's result for this round.
  claim before numbers.mean_of_rows(rows) {
    listed = members.of_pairs(pairs)
    rows.size == listed.size and every i, member in listed {
      any Barrier.result_block(from, r, m, at) returned row {
        identical(from, self)
          and r == round
          and m == member
          and at == index
          and identical(row, rows[i])
      }
    }
  }

  claim if succeeds {
    last numbers.mean_of_rows returned average and identical(result, average)
  }

  numbers.mean_of_rows(members.of_pairs(pairs).map(member => @result_block(round, member, index)))
}

// A result is opened for each block, as there may be more members than file descriptors.
fn Barrier.result_block(self, round: Round, member: Member, index: Size) -> List<Finite> {
  // The numbers come from the member's own file, which has to say that it's theirs, for this round.
  claim before records.open<Label>(file) { file == @result_file(round, member) }
  claim if succeeds {
    any Record<Label>.block(record, at) returned values {
      record.header == Label { round, member }
        and record.count == @size()
        and at == index
        and identical(result, values)
    }
  }

  record =
    @open_result(round, member) else fail io.error(@result_file(round, member).path(), :missing)
  record.block(index)
}

// Returns none if there's no such file, whether the round is open or its verdict has been removed.
fn Barrier.verdict_record_if_there(self, round: Round) -> Record<Verdict>? {
  claim before records.open<Verdict>(file) { file == @verdict_file(round) }

  // Nobody acts on a verdict that a power cut could take back.
  claim if succeeds and result is not none { io.sync(@closed_folder()) returned _ }
  claim before io.sync(_) { records.open<Verdict> returned some(_) }

  found = records.open<Verdict>(@verdict_file(round))
  @check_start_unchanged()
  record = try take found
  if record.header.round != round or record.count != @size() { fail record.damaged() }
  if not record.header.has_possible_absences() { fail record.damaged() }

  // A verdict can be seen just before it's durable. If anyone acted on it then, a power cut could
  // let the round close a second time, with other members.
  io.sync(@closed_folder())
  record
}

// Returns none if the round hadn't closed when this began, and fails if its verdict has been
// removed.
pub fn Barrier.verdict_record_if_closed(self, round: Round) -> Record<Verdict>? {
  // A round never passes for open when a later one was found closed.
  claim if succeeds and result is none {
    (last Barrier.latest_closed returned latest and latest <= round)
      or Barrier.latest_closed failed io.Error { reason: :missing, .. }
  }

  if @verdict_record_if_there(round) is some(record) { return record }
  latest = @latest_closed() catch io.Error { reason: :missing, .. } { 0 }
  if latest <= round { return none }

  // Both rounds may have closed since the first look.
  @verdict_record_if_there(round) else fail VerdictRemoved { round }
}

// Like `verdict_record_if_closed`, without the average.
pub fn Barrier.verdict_if_closed(self, round: Round) -> Verdict? {
  // It's whatever the round's one record says.
  claim if succeeds {
    any records.open<Verdict>(file) returned found {
      file == @verdict_file(round)
        and if found is some(record) { result == record.header } else { result is none }
    }
  }

  claim if succeeds and result is some(verdict) {
    verdict.round == round and io.sync(@closed_folder()) returned _
  }

  (try @verdict_record_if_closed(round)).header
}

// What can be seen of a round's verdict without listing all of them. It changes when the round
// closes, unless its verdict comes and goes within one tick of the disk's clock.
pub data Glance { has_verdict: Bool, folder: io.Stat? }

pub fn Barrier.glance(self, round: Round) -> Glance {
  folder = io.stat(@closed_folder())
  has_verdict = io.exists(@verdict_file(round).path())
  @check_start_unchanged()
  Glance { has_verdict, folder }
}

// Returns a bell that rings when a round closes.
pub fn Barrier.bell(self) -> Bell { Bell.on(@closed_folder()) }

// Returns the last round that has closed, or 0 if none has.
fn Barrier.latest_closed(self) -> Int {
  // It's the highest round in a listing of the folder.
  claim before io.list_names(folder) { folder == @closed_folder() }
  claim if succeeds {
    last io.list_names returned names and every name in names {
      if name.to_int() is some(round) { round <= result }
    }
  }

  claim if succeeds and result != 0 {
    last io.list_names returned names and names.any(name => name.to_int() == result)
  }

  rounds.named_in(io.list_names(@closed_folder())).max() else 0
}

pub fn Barrier.open_round(self) -> Round { @latest_closed() + 1 }

// Whether a round has closed, whether or not it still has its verdict.
pub fn Barrier.has_closed(self, round: Round) -> Bool {
  claim if succeeds {
    last Barrier.latest_closed returned latest and result == (round <= latest)
  }

  latest = @latest_closed()
  @check_start_unchanged()
  round <= latest
}

// Returns the verdict that opened a round, or none for round 1.
pub fn Barrier.verdict_before(self, round: Round) -> Verdict? {
  claim if succeeds { (result is none) == (round == 1) }
  claim if succeeds and result is some(previous) { previous.round == round - 1 }

  if round == 1 { return none }
  @verdict_if_closed(round - 1) else fail Refusal.not_open(round)
}

// Writes the state that a round starts from, as text. That's the average of the round before it.
pub fn Barrier.export_state(self, round: Round, out: Path) {
  claim before export<Plan>(_, _) { round == 1 }
  claim before export<Verdict>(record, _) { record.header.round == round - 1 }
  claim before records.open<Verdict>(file) { round > 1 and file == @verdict_file(round - 1) }
  claim if succeeds { io.save_or_print(out: out) returned _ }

  @check_start_unchanged()
  if round == 1 { return export(@start, out) }
  export(@verdict_record_if_closed(round - 1) else fail Refusal.not_open(round), out)
}

// Writes a record's numbers as text. With no `out`, they go to standard output.
pub fn export<T>(record: Record<T>, out: Path?) {
  io.save_or_print(
    out,
    add => for index in 0..records.block_count(record.count) {
      add(numbers.format(record.block(index)))
    },
  )
}
