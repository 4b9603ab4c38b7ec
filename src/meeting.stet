// What a member does at the barrier: leave its numbers, wait, and close the round if it may.
import ./barrier { Barrier, Refusal, Verdict }
import ./closer { Closer }
import ./members { Member, Pair }
import ./numbers { Finite }
import ./race
import ./roll { Roll }
import ./rounds { Round }
import ./waiting { Timeout }

// What a member is told: a verdict, unless no round has closed yet, and which round to work on.
pub data Outcome { verdict: Verdict?, next: Round }

// The member gave up waiting. Its result stays in the round, and may still count.
pub data StillOpen { round: Round }

pub StillOpen is Shown {
  fn text(self) -> LogLine {
    "round {@round} is still open, and this member's result stays in it"
  }
}

// The member gave up waiting to be called back.
pub data StillAside { pair: Pair }

pub StillAside is Shown {
  fn text(self) -> LogLine { "pair {@pair} is still aside, and this member stays booked" }
}

// Leaves a member's result, unless the round has closed, and waits for the round's verdict. If
// that leaves the member out and its pair is aside, it then waits to be called back.
pub fn arrive(
  place: Barrier,
  member: Member,
  round: Round,
  values: [Finite],
  edit timeout: Timeout,
) -> Outcome {
  // Whether or not it counted, the member hears of its own round, and is sent on to a later one.
  claim if succeeds {
    result.verdict is some(told) and told.round == round and result.next > round
  }

  // What it hears is the round's saved verdict, and not its own idea of who arrived.
  claim if succeeds {
    any Barrier.verdict_if_closed(_, asked) returned saved {
      asked == round and result.verdict == saved
    }
  }

  // A survivor goes on from that round's average.
  claim if succeeds and result.verdict is some(told) and told.pairs.has(member.pair) {
    result.next == round + 1
  }

  // Its numbers are only ever left in the round that they're for, and not once that was seen to be
  // closed.
  claim before Barrier.leave(_, left_in, left_by, left) {
    left_in == round
      and left_by == member
      and identical(left, values)
      and Barrier.verdict_if_closed(round: round) returned none
  }

  // The only members that are turned away for want of a restart are those who were left behind.
  claim if fails Refusal.not_restarted(_) {
    last Barrier.verdict_before returned some(previous)
      and not previous.pairs.has(member.pair)
      and Barrier.was_restarted(round: round, member: member) returned false
  }

  place.check_pair(member.pair)
  place.check_size(values)
  verdict = if place.verdict_if_closed(round) is some(earlier) {
    place.check_same_result(round, member, values)
    earlier
  } else {
    race.verdict_of(place, round, () => {
      enter(place, member, round, values)
      wait_for_verdict(place, round, edit timeout)
    })
  }

  if verdict.keeps(member) { return Outcome { verdict, next: round + 1 } }

  // The others may be several rounds ahead by now.
  Outcome { verdict, next: max(wait_while_aside(place, member, round, edit timeout), round + 1) }
}

// The round may close at any moment during this. Its verdict then says whether the result counted.
fn enter(place: Barrier, member: Member, round: Round, values: [Finite]) {
  claim if fails Refusal.not_restarted(_) {
    last Barrier.verdict_before returned some(previous)
      and not previous.pairs.has(member.pair)
      and Barrier.was_restarted(round: round, member: member) returned false
  }

  roll = place.with_recalls(place.opening_roll(round))
  if roll.is_aside(member.pair) { fail Refusal.aside(round) }

  // A member that was left behind can only have stale numbers until it has been restarted.
  if place.verdict_before(round) is some(previous) and not previous.keeps(member) {
    if not place.was_restarted(round, member) { fail Refusal.not_restarted(round) }
  }

  place.leave(round, member, values)
}

// Finds the round that a member should work on, when it starts or has lost its place. If the open
// round has its result already, that means waiting for the round to close. If its pair is aside,
// it means waiting to be called back.
pub fn join(place: Barrier, member: Member, edit timeout: Timeout) -> Outcome {
  // It hears the saved verdict of the round before the one that it's sent to.
  claim if succeeds {
    if result.verdict is some(told) {
      told.round == result.next - 1
        and last Barrier.verdict_if_closed returned saved
        and saved == told
    } else {
      result.next == 1
    }
  }

  place.check_pair(member.pair)
  round = place.open_round()
  if place.arrived(round).has(member) {
    _ = race.verdict_of(place, round, () => wait_for_verdict(place, round, edit timeout))
  }

  // Even if no result was found, that may be because the round closed and its folder was removed.
  next = wait_while_aside(place, member, none, edit timeout)
  Outcome { verdict: place.verdict_before(next), next }
}

// Calls a pair back to the open round, if it's aside, and returns that round.
pub fn recall(place: Barrier, pair: Pair) -> Round {
  place.check_pair(pair)
  loop {
    // A recall that's there already is noted again, since its writer may have died before it
    // synced.
    opening = place.latest_opening_roll()
    if opening.is_aside(pair) {
      race.unless_closed(place, opening.round, () => place.note_recall(opening.round, pair))
    }

    if not place.has_closed(opening.round) { return opening.round }
  }
}

// Gives a member the state to go on from. If it was left behind, that lets it in again.
pub fn hand_out(place: Barrier, member: Member, outcome: Outcome, out: Path) {
  claim if succeeds {
    Barrier.export_state(round: outcome.next, out: out) returned _
  }

  // Only this member is let in, and if it was left behind, it always is, unless it's too late.
  claim before Barrier.note_restart(_, round, noted) { round == outcome.next and noted == member }
  claim if succeeds and outcome.verdict is some(told) and not told.pairs.has(member.pair) {
    Barrier.note_restart returned _ or Barrier.has_closed(round: outcome.next) returned true
  }

  place.export_state(outcome.next, out)

  // This has to come last, or a member whose state was never written could pass off stale numbers.
  if outcome.verdict is some(verdict) and not verdict.keeps(member) {
    race.unless_closed(place, outcome.next, () => place.note_restart(outcome.next, member))
  }
}

// Waits in a round that has a result, so its deadline is running.
fn wait_for_verdict(place: Barrier, round: Round, edit timeout: Timeout) -> Verdict {
  claim before Closer.begin(_, begun) { Barrier.start_clock(round: begun) returned _ }
  claim if succeeds {
    result.round == round
      and any Barrier.verdict_if_closed(_, asked) returned saved {
        asked == round and saved == result
      }
  }

  claim never fails Refusal.not_restarted(_)

  place.start_clock(round)
  var verdict: Verdict? = none, has_warned = false
  waiting.wait_in(place, round, Closer.begin(place, round), edit timeout, event => {
    match event {
      :verdicts_changed => verdict = place.verdict_if_closed(round)
      :stalled => if not has_warned and place.verdict_if_closed(round) is none {
        Log.line("meet: round {round} is past its deadline, with too few complete pairs")
        has_warned = true
      }
      :polled | :closed => {}
    }

    verdict is not none
  })

  verdict else fail StillOpen { round }
}

// Returns the open round, once the member's pair isn't aside. Until then it keeps the member
// booked. `own_round` is the one that an `arrive` has to report on, so it fails if that verdict is
// removed.
fn wait_while_aside(
  place: Barrier,
  member: Member,
  own_round: Round?,
  edit timeout: Timeout,
) -> Round {
  // Nobody is sent to a round in which its pair was found aside, and nobody else is booked.
  claim if succeeds {
    last Barrier.with_recalls returned roll
      and roll.round == result
      and not roll.is_aside(member.pair)
  }

  claim before Barrier.book(_, booked, absence) {
    booked == member
      and last Barrier.with_recalls returned roll
      and roll.if_aside(member.pair) == absence
  }

  claim never fails Refusal.not_restarted(_)

  var booked_after: Round? = none
  var roll = keep_booked(place, member, own_round, edit booked_after)
  while roll.is_aside(member.pair) {
    invariant last Barrier.with_recalls returned latest and identical(roll, latest)

    race.unless_closed(
      place,
      roll.round,
      () => wait_as_booked(place, member.pair, roll, own_round, edit timeout),
    )

    // Even a wait that used up the time may have called the pair back, by closing the round or by
    // finding it stalled. So the member looks once more before it gives up.
    is_out_of_time = timeout.left() <= 0s
    roll = keep_booked(place, member, own_round, edit booked_after)
    if is_out_of_time and roll.is_aside(member.pair) { fail StillAside { pair: member.pair } }
  }

  roll.round
}

// Returns the open round's roll, with the member booked if its pair is aside there. `booked_after`
// is the round that this command's last booking was filed under.
fn keep_booked(
  place: Barrier,
  member: Member,
  own_round: Round?,
  edit booked_after: Round?,
) -> Roll {
  claim if succeeds {
    last Barrier.with_recalls returned roll and identical(result, roll)
  }

  loop {
    roll = place.with_recalls(place.latest_opening_roll())
    if booked_after is not none and own_round is some(round) { place.check_verdict_remains(round) }
    absence = roll.if_aside(member.pair) else return roll
    if booked_after == absence.awaited { return roll }

    // A booking is used up even if the member slept through the round that it was called back to.
    place.book(member, absence)
    Log.line("meet: pair {member.pair} is aside, so this member is booked to be called back")
    booked_after = absence.awaited
  }
}

// Waits until a round closes, the pair is called back to it or the time is up. Once the round's
// deadline is running, the member closes it like any other waiter.
fn wait_as_booked(
  place: Barrier,
  pair: Pair,
  roll: Roll,
  own_round: Round?,
  edit timeout: Timeout,
) {
  // Booking starts no deadline, not even for the member's own wait.
  claim Barrier.start_clock never called
  claim before Closer.begin(_, begun) {
    (last Barrier.arrived(_, listed) returned arrived and listed == begun and arrived.size > 0)
      or (last Barrier.clock(_, asked) returned some(_) and asked == begun)
  }

  // A member only calls back its own pair, and only to a round that it has just found stalled.
  claim before Barrier.note_recall(_, called_to, called) {
    called == pair and called_to == roll.round and last Closer.attempt returned :stalled
  }

  waiting.wait_in(place, roll.round, none, edit timeout, event => match event {
    :verdicts_changed => {
      if own_round is some(round) { place.check_verdict_remains(round) }
      place.has_closed(roll.round)
    }
    :polled => not place.with_recalls(roll).is_aside(pair)
    :closed => true
    :stalled => {
      place.note_recall(roll.round, pair)
      true
    }
  })
}
