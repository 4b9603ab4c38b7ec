// The rules for which pairs are aside. They use no ports.
import ./barrier { Round }
import ./members { Member, Pair, minus, plus }

pub type Count = Int where it >= 1

// A pair that the last `missed` rounds have all left out. `awaited` is the latest round that wasn't
// to close at once without it. Bookings are filed under that round, so calling the pair back uses
// them up.
pub data Absence { missed: Count, awaited: Round }

pub type Absences = Map<Pair, Absence>

// Where the pairs stand in one round.
pub data Roll { round: Round, aside_after: Count?, absences: Absences }

// Returns a pair's absence if that has set it aside.
pub fn Roll.if_aside(self, pair: Pair) -> Absence? {
  absence = try @absences.get(pair)
  if absence.missed >= (try @aside_after) and absence.awaited < @round { absence } else { none }
}

pub fn Roll.is_aside(self, pair: Pair) -> Bool { @if_aside(pair) is not none }

pub fn Roll.aside(self) -> List<Pair> {
  claim every pair: Pair { result.has(pair) == @is_aside(pair) }

  @absences.keys().filter(pair => @is_aside(pair))
}

// Calls a pair back to this round, if it's aside.
pub fn Roll.recall(edit self, pair: Pair) {
  if @if_aside(pair) is some(absence) { @absences[pair] = Absence { ..absence, awaited: @round } }
}

// Returns what the next round has to know, if this one keeps just these of the `pairs` pairs.
// A pair that's aside is called back to that round if both of its members are `booked`.
pub fn Roll.absences_after(self, pairs: Pair, kept: [Pair], booked: [Member]) -> Absences {
  var absences = Absences()
  if @aside_after is none { return absences }
  (kept_pairs, bookings) = (Set.of(kept), Set.of(booked))
  for pair in 1..=pairs {
    is_ready = bookings.has(plus(pair)) and bookings.has(minus(pair))
    if not kept_pairs.has(pair) { absences[pair] = @absence_after(pair, is_ready) }
  }

  absences
}

fn Roll.absence_after(self, pair: Pair, is_ready: Bool) -> Absence {
  missed = (@absences.get(pair)?.missed else 0) + 1
  absence = @if_aside(pair) else return Absence { missed, awaited: @round }
  Absence { missed, awaited: if is_ready { @round + 1 } else { absence.awaited } }
}
