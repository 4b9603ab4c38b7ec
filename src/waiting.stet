// How a member waits in a round: it looks, tries to close the round, and pauses until its timeout.
import ./barrier { Barrier, Glance }
import ./bell { Bell }
import ./closer { Closer }
import ./rounds { Round }

const poll_interval = 500ms

// A long run has many verdicts, so a waiter that sees no change only lists them this often.
const listing_interval = 30s

// How long a command may wait in all, counted from when it first begins to.
pub type Timeout { limit: Duration, began: MonotonicTime? }

pub fn Timeout.new(limit: Duration) -> Timeout { Timeout { limit, began: none } }

pub fn Timeout.left(edit self) -> Duration {
  now = Clock.monotonic()
  began = @began else now
  @began = began
  @limit - (now - began)
}

// What may end a wait.
pub type Event =
  | verdicts_changed  // They're worth reading again. That's also so as the wait begins.
  | polled            // This comes on every pass, for what no bell rings for.
  | closed            // This waiter has just closed the round, or been overtaken as it did.
  | stalled           // The round is past its deadline, with too few complete pairs.

// Waits until `ends_wait` returns true, or the time is up. Even with no time left it makes one
// whole pass, so that it closes a round that's due. If it isn't given a closer, it begins one once
// the round's deadline is running.
//
// Arrivals don't wake the waiters, since whoever completes the round comes here and closes it. The
// regular look is for when that member dies first.
pub fn wait_in<E>(
  place: Barrier,
  round: Round,
  take closer: Closer?,
  edit timeout: Timeout,
  ends_wait: fn(Event) -> Bool fails E,
) {
  var lookout = Lookout.on(place, round)
  loop {
    if lookout.sees_change(place) and ends_wait(:verdicts_changed) { return }
    if ends_wait(:polled) { return }
    if closer is none and (place.arrived(round).size > 0 or place.clock(round) is not none) {
      closer = Closer.begin(place, round)
    }

    left = timeout.left()
    var pause = left
    if closer is some(begun) {
      match begun.attempt(place) {
        :closed => if ends_wait(:closed) { return } else { continue }
        :stalled => if ends_wait(:stalled) { return }
        :retry(longest_pause) => pause = min(pause, longest_pause)
      }
    }

    if left <= 0s { return }
    lookout.wait(pause)
  }
}

// Tells a round's waiter when the verdicts are worth reading again.
type Lookout { round: Round, bell: Bell, began: MonotonicTime, last_look: (Glance, Int)? }

fn Lookout.on(place: Barrier, round: Round) -> Lookout {
  Lookout { round, bell: place.bell(), began: Clock.monotonic(), last_look: none }
}

fn Lookout.sees_change(edit self, place: Barrier) -> Bool {
  look = (place.glance(@round), (Clock.monotonic() - @began).ms() / listing_interval.ms())
  replace(edit @last_look, look) != look
}

fn Lookout.wait(edit self, limit: Duration) { @bell.wait(min(poll_interval, limit)) }
