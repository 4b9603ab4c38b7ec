// What members leave in a round's folder: their results, the notes of their restarts and its clock.
part of barrier

fn Barrier.result_file(self, round: Round, member: Member) -> Location {
  Location { folder: @round_folder(round), name: "{member}.result" }
}

fn Barrier.open_result(self, round: Round, member: Member) -> Record<Label>? {
  record = try records.open<Label>(@result_file(round, member))
  if record.header != Label { round, member } or record.count != @size() { fail record.damaged() }
  record
}

// Leaves a member's numbers for a round. The first ones stand, and may be left again.
pub fn Barrier.leave(self, round: Round, member: Member, values: [Finite]) {
  // Just these numbers are saved, under this member's name and in this round.
  claim before records.publish<Label>(file, _, saved, _) {
    file == @result_file(round, member) and saved == Label { round, member }
  }

  claim before records.write_numbers(written, _) {
    identical(written, values) and not records.write_numbers called
  }

  claim before FileControl.link_in(_, _, _, _) { records.write_numbers returned _ }

  io.make_folders(@round_folder(round))
  label = Label { round, member }
  if not @publish(@result_file(round, member), @round_folder(round), label, add => add(values)) {
    @check_same_result(round, member, values)
  }
}

// Fails if the folder has other numbers from this member for this round.
pub fn Barrier.check_same_result(self, round: Round, member: Member, result: [Finite]) {
  if @open_result(round, member) is some(left) and not left.holds(result) {
    fail Refusal.other_result(round)
  }
}

// Lists the members that have left a result for a round.
pub fn Barrier.arrived(self, round: Round) -> List<Member> {
  // They're just the members whose result is in a listing of that round's folder.
  claim before io.list_names(folder) { folder == @round_folder(round) }
  claim if succeeds {
    (result.is_empty() and io.list_names failed io.Error { reason: :missing, .. })
      or (last io.list_names returned names
        and every member: Member { result.has(member) == names.has("{member}.result") })
  }

  names = empty_if_missing(() => io.list_names(@round_folder(round)))
  names.filter_map(name => Member.read(try name.strip_suffix(".result")))
}

fn Barrier.restart_file(self, round: Round, member: Member) -> Location {
  Location { folder: @round_folder(round), name: "{member}.restart" }
}

// Notes that a member has been given the state that this round starts from.
pub fn Barrier.note_restart(self, round: Round, member: Member) {
  claim before records.publish<Label>(file, _, saved, _) {
    file == @restart_file(round, member) and saved == Label { round, member }
  }

  io.make_folders(@round_folder(round))
  _ = @publish(@restart_file(round, member), @round_folder(round), Label { round, member }, _ => {})
}

pub fn Barrier.was_restarted(self, round: Round, member: Member) -> Bool {
  // It's true just if the note for this member and this round was found.
  claim if succeeds {
    any records.open<Label>(file) returned found {
      file == @restart_file(round, member)
        and if found is some(note) {
          result and note.header == Label { round, member }
        } else {
          not result
        }
    }
  }

  record = records.open<Label>(@restart_file(round, member)) else return false
  if record.header != Label { round, member } { fail record.damaged() }
  true
}

fn Barrier.clock_file(self, round: Round) -> Location {
  Location { folder: @round_folder(round), name: "clock" }
}

// Returns when a round's deadline began to run, or none if it hasn't.
pub fn Barrier.clock(self, round: Round) -> Moment? {
  claim if succeeds {
    any records.open<RoundClock>(file) returned found {
      file == @clock_file(round)
        and if found is some(saved) { result == saved.header.started } else { result is none }
    }
  }

  record = try records.open<RoundClock>(@clock_file(round))
  record.header.started
}

// Starts a round's deadline, unless it's running already.
pub fn Barrier.start_clock(self, round: Round) {
  claim before records.publish<RoundClock>(file, _, header, _) {
    file == @clock_file(round) and last Clock.now returned now and header.started == now
  }

  if @clock(round) is not none { return }
  _ = @publish(
    @clock_file(round),
    @round_folder(round),
    RoundClock { started: Clock.now() },
    _ => {},
  )
}
