// A waiter's part in closing a round: it times the deadline, and closes the round when it may.
import ./barrier { Barrier }
import ./members { Pair }
import ./quorum
import ./roll { Roll }
import ./rounds { Round }
import ./turns

// `began` is when this waiter knew the round's deadline to be running.
pub type Closer { pub readonly opening: Roll, began: MonotonicTime }

pub type Attempt =
  | closed
  | stalled  // The round is past its deadline, with too few complete pairs.
  | retry(longest_pause: Duration)

pub fn Closer.begin(place: Barrier, round: Round) -> Closer {
  claim if succeeds {
    last Barrier.opening_roll(_, asked) returned opening
      and asked == round
      and identical(result.opening, opening)
  }

  claim if succeeds { last Clock.monotonic returned now and result.began == now }

  Closer { opening: place.opening_roll(round), began: Clock.monotonic() }
}

// Whether a round's deadline had passed when this member last looked at the time, either by the
// round's clock or by the member's own wait.
pub spec fn is_past_deadline(place: Barrier, round: Round) -> Bool {
  deadline = place.plan.deadline_ms
  (last Barrier.clock(_, asked) returned some(started)
      and asked == round
      and last time_left(_, _, now, _) returned _
      and now - started >= deadline)
    or (last time_left(_, _, _, waited) returned _ and waited >= deadline)
}

// Closes the round if that's due, unless another waiter is doing so.
pub fn Closer.attempt(self, place: Barrier) -> Attempt {
  // The closing rule is told that time is up just when it is, no sooner and no later.
  claim before quorum.decide(_, _, _, is_overdue) {
    is_overdue == is_past_deadline(place, @opening.round)
  }

  // It's told of just the pairs that are aside, once this round's recalls have been looked for.
  claim before quorum.decide(_, _, aside, _) {
    last Barrier.with_recalls(_, opening) returned roll
      and identical(opening, @opening)
      and every pair: Pair { aside.has(pair) == roll.is_aside(pair) }
  }

  claim if succeeds and result is :stalled {
    last quorum.decide(_, _, _, is_overdue) returned none and is_overdue
  }

  // A member's own wait is time that has really gone by since it began.
  claim before time_left(_, _, _, waited) {
    last Clock.monotonic returned now and waited == now - @began
  }

  claim before time_left(_, _, given, _) { last Clock.now returned now and given == now }

  // The time is read before the results are listed, so that all who were in time are seen.
  round = @opening.round
  left = time_left(place, round, Clock.now(), Clock.monotonic() - @began)
  is_overdue = left <= 0s
  arrived = place.arrived(round)
  roll = place.with_recalls(@opening)
  if quorum.decide(place.plan.ensemble, arrived, roll.aside(), is_overdue) is some(pairs) {
    if turns.with_turn(place, round, () => close(place, roll, pairs)) { return :closed }
  } else if is_overdue {
    return :stalled
  }

  :retry(if is_overdue { forever } else { left })
}

fn close(place: Barrier, roll: Roll, pairs: [Pair]) {
  absences = roll.absences_after(place.plan.ensemble.pairs, pairs, place.booked(roll))
  place.close(roll.round, pairs, absences)
}

// The wall clock can be set back, but a member that has itself waited out the deadline knows that
// it has passed.
fn time_left(place: Barrier, round: Round, now: Moment, waited: Duration) -> Duration {
  elapsed = if place.clock(round) is some(started) { max(now - started, waited) } else { waited }

  place.plan.deadline_ms - elapsed
}
