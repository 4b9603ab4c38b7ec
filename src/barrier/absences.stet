// What the folder says of pairs that are aside: their counts, recalls and bookings. The rules for
// them are in roll.stet.
part of barrier

// Returns where the pairs stood when a round opened.
pub fn Barrier.opening_roll(self, round: Round) -> Roll {
  // It comes from the plan and the verdict before that round, and from nothing that's older.
  claim if succeeds {
    result.round == round and result.aside_after == @plan.aside_after
  }

  claim if succeeds {
    if @plan.aside_after is none or round == 1 {
      result.absences.is_empty()
    } else {
      last Barrier.verdict_before returned some(verdict)
        and verdict.round == round - 1
        and identical(result.absences, verdict.absences)
    }
  }

  previous = if @plan.aside_after is none { none } else { @verdict_before(round) }
  Roll { round, aside_after: @plan.aside_after, absences: previous?.absences else Map() }
}

// Returns where the pairs stood when the open round opened.
pub fn Barrier.latest_opening_roll(self) -> Roll {
  loop {
    // If a verdict is removed meanwhile, there's a later one to go on from.
    roll = @opening_roll(@open_round()) catch VerdictRemoved(_) { continue }
    return roll
  }
}

// Calls a pair back to a round. That means nothing once the round has closed, as its verdict says
// whether the closer saw it.
pub fn Barrier.note_recall(self, round: Round, pair: Pair) {
  io.make_folders(@round_folder(round))
  file = Location { folder: @round_folder(round), name: "{pair}.recall" }
  _ = @publish(file, file.folder, Recall { round, pair }, _ => {})
}

// Brings a round's opening roll up to date with the pairs that have been called back since.
pub fn Barrier.with_recalls(self, opening: Roll) -> Roll {
  claim if succeeds {
    result.round == opening.round and every pair: Pair {
      result.missed(pair) == opening.missed(pair)
        and if result.is_aside(pair) { opening.is_aside(pair) }
    }
  }

  var roll = copy opening
  if roll.aside().is_empty() { return roll }
  names = empty_if_missing(() => io.list_names(@round_folder(roll.round)))
  for pair in names.filter_map(name => Pair.of(try (try name.strip_suffix(".recall")).to_int())) {
    roll.recall(pair)
  }

  roll
}

// Bookings outlast rounds, so they and their drafts are kept apart from all that's cleared out.
fn Barrier.booking_file(self, member: Member, absence: Absence) -> Location {
  Location { folder: "{@top}/bookings", name: "{member}.after-{absence.awaited}" }
}

// Notes that a member whose pair is aside is ready to be called back.
pub fn Barrier.book(self, member: Member, absence: Absence) {
  file = @booking_file(member, absence)
  {
    io.make_folders(file.folder)
    _ = @publish(file, file.folder, Label { round: absence.awaited, member }, _ => {})
  } catch io.Error(cause) {
    @check_start_unchanged()  // The folder may have gone with the barrier.
    fail cause
  }
}

// Lists the members that are aside and booked.
pub fn Barrier.booked(self, roll: Roll) -> List<Member> {
  members.of_pairs(roll.aside()).filter(member => {
    roll.if_aside(member.pair) is some(absence) and io.exists(@booking_file(member, absence).path())
  })
}
