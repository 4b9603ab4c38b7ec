// Reads the verdicts, and so says which rounds have closed. Anyone may remove an old one meanwhile.
part of barrier

fn Barrier.verdict_file(self, round: Round) -> Location {
  Location { folder: @closed_folder(), name: "{round}" }
}

// Returns none if there's no such file, whether the round is open or its verdict has been removed.
fn Barrier.verdict_record_if_there(self, round: Round) -> Record<Verdict>? {
  claim before records.open<Verdict>(file) { file == @verdict_file(round) }

  // Nobody acts on a verdict that a power cut could take back.
  claim if succeeds and result is not none { io.sync(@closed_folder()) returned _ }
  claim before io.sync(_) { records.open<Verdict> returned some(_) }

  found = records.open<Verdict>(@verdict_file(round))
  @check_start_unchanged()
  record = try take found
  if record.header.round != round or record.count != @size() { fail record.damaged() }
  if not record.header.has_possible_absences() { fail record.damaged() }

  // A verdict can be seen just before it's durable. If anyone acted on it then, a power cut could
  // let the round close a second time, with other members.
  io.sync(@closed_folder())
  record
}

fn Verdict.has_possible_absences(self) -> Bool {
  @absences.all((_, absence) => absence.missed <= @round and absence.awaited - 1 <= @round)
}

// Returns none if the round hadn't closed when this began, and fails if its verdict has been
// removed.
pub fn Barrier.verdict_record_if_closed(self, round: Round) -> Record<Verdict>? {
  // A round never passes for open when a later one was found closed.
  claim if succeeds and result is none {
    (last Barrier.latest_closed returned latest and latest <= round)
      or Barrier.latest_closed failed io.Error { reason: :missing, .. }
  }

  if @verdict_record_if_there(round) is some(record) { return record }
  latest = @latest_closed() catch io.Error { reason: :missing, .. } { 0 }
  if latest <= round { return none }

  // Both rounds may have closed since the first look.
  @verdict_record_if_there(round) else fail VerdictRemoved { round }
}

// Like `verdict_record_if_closed`, without the average.
pub fn Barrier.verdict_if_closed(self, round: Round) -> Verdict? {
  // It's whatever the round's one record says.
  claim if succeeds {
    any records.open<Verdict>(file) returned found {
      file == @verdict_file(round)
        and if found is some(record) { result == record.header } else { result is none }
    }
  }

  claim if succeeds and result is some(verdict) {
    verdict.round == round and io.sync(@closed_folder()) returned _
  }

  (try @verdict_record_if_closed(round)).header
}

// Fails if a closed round's verdict has been removed or its header damaged, which only opening it
// can tell. It's for a command that read the verdict before a long wait, and has yet to report it.
pub fn Barrier.check_verdict_remains(self, round: Round) { _ = @verdict_record_if_closed(round) }

// Returns the verdict that opened a round, or none for round 1.
pub fn Barrier.verdict_before(self, round: Round) -> Verdict? {
  claim if succeeds { (result is none) == (round == 1) }
  claim if succeeds and result is some(previous) { previous.round == round - 1 }

  if round == 1 { return none }
  @verdict_if_closed(round - 1) else fail Refusal.not_open(round)
}

// Returns the last round that has closed, or 0 if none has.
fn Barrier.latest_closed(self) -> Int {
  // It's the highest round in a listing of the folder.
  claim before io.list_names(folder) { folder == @closed_folder() }
  claim if succeeds {
    last io.list_names returned names and every name in names {
      if name.to_int() is some(round) { round <= result }
    }
  }

  claim if succeeds and result != 0 {
    last io.list_names returned names and names.any(name => name.to_int() == result)
  }

  rounds.named_in(io.list_names(@closed_folder())).max() else 0
}

pub fn Barrier.open_round(self) -> Round { @latest_closed() + 1 }

// Whether a round has closed, whether or not it still has its verdict.
pub fn Barrier.has_closed(self, round: Round) -> Bool {
  claim if succeeds {
    last Barrier.latest_closed returned latest and result == (round <= latest)
  }

  latest = @latest_closed()
  @check_start_unchanged()
  round <= latest
}

// What can be seen of a round's verdict without listing all of them. It changes when the round
// closes, unless its verdict comes and goes within one tick of the disk's clock.
pub data Glance { has_verdict: Bool, folder: io.Stat? }

pub fn Barrier.glance(self, round: Round) -> Glance {
  folder = io.stat(@closed_folder())
  has_verdict = io.exists(@verdict_file(round).path())
  @check_start_unchanged()
  Glance { has_verdict, folder }
}

// Returns a bell that rings when a round closes.
pub fn Barrier.bell(self) -> Bell { Bell.on(@closed_folder()) }
