// What a member does at the barrier: leave its numbers, wait, and close the round if it may.
import tasks
import ./barrier { Barrier, Refusal, Round, Verdict }
import ./closing
import ./members { Member }

const poll_interval = 500ms

// Leaves a member's result, unless the round has closed, and returns the round's verdict.
pub fn arrive(place: Barrier, member: Member, round: Round, result: [u8]) -> Verdict {
  place.check_member(member)
  place.check_size(result)
  if place.verdict(round) is some(verdict) {
    place.check_same_result(round, member, result)
    return verdict
  }

  if round > 1 and place.verdict(round - 1) is none { fail Refusal.not_open(round) }

  // The round may close at any moment from here on. Its verdict then says whether this counted.
  place.leave(round, member, result)
  wait_for_verdict(place, round)
}

// Waits in a round that has a result.
fn wait_for_verdict(place: Barrier, round: Round) -> Verdict {
  place.start_clock(round)
  began = Clock.monotonic()
  var has_warned = false
  loop {
    if place.verdict(round) is some(verdict) { return verdict }

    // The time is read before the results are listed, so that all who were in time are seen.
    left = time_left(place, round, Clock.monotonic() - began)
    is_overdue = left <= 0s
    if closing.decide(place.plan.ensemble, place.arrived(round), is_overdue) is some(pairs) {
      place.close(round, pairs)
      continue
    }

    if is_overdue and not has_warned {
      Log.line("meet: round {round} is past its deadline, with too few complete pairs")
      has_warned = true
    }

    _ = tasks.sleep(if is_overdue { poll_interval } else { min(left, poll_interval) })
  }
}

// The wall clock can be set back, but a member that has itself waited out the deadline knows that
// it has passed.
fn time_left(place: Barrier, round: Round, waited: Duration) -> Duration {
  elapsed = if place.clock(round) is some(started) {
    max(Clock.now() - started, waited)
  } else {
    waited
  }

  place.plan.deadline_ms - elapsed
}
