// The race between a member's work in a round and that round's closing. The round can close at any
// moment, and the operator may then remove its folder and the verdict before it. So work that fails
// for want of those hasn't really failed, if the round turns out to have closed.
import io
import ./barrier { Barrier, Refusal, Verdict, VerdictRemoved }
import ./rounds { Round }

// Runs work that ends in a round's verdict. If the work loses the race, the verdict is there to
// read.
pub fn verdict_of<E>(
  place: Barrier,
  round: Round,
  work: fn() -> Verdict fails E | io.Error | Refusal | VerdictRemoved,
) -> Verdict {
  run(work, () => place.verdict_if_closed(round))
}

// Runs work that's of no use once the round has closed, so it doesn't need the verdict.
pub fn unless_closed<E>(
  place: Barrier,
  round: Round,
  work: fn() fails E | io.Error | Refusal | VerdictRemoved,
) {
  run(work, () => if place.has_closed(round) { some(()) } else { none })
}

// If the closing could explain why `work` failed, returns what `if_closed` finds. That's none while
// the round is open, and then the failure stands.
fn run<T, E>(
  work: fn() -> T fails E | io.Error | Refusal | VerdictRemoved,
  if_closed: fn() -> T? fails E | io.Error | VerdictRemoved,
) -> T {
  work() catch cause {
    may_have_lost = match cause {
      io.Error(error) => error.reason is :missing
      VerdictRemoved(_) => true
      // The note of the member's restart or its recall goes with the round's folder.
      Refusal(refusal) => refusal is :not_restarted(_) | :aside(_)
      else => false
    }

    if not may_have_lost { fail cause }
    if_closed() else fail cause
  }
}
