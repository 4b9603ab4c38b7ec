// The rules for which pairs are aside. They use no ports.
import ./members { Member, Pair, minus, plus }
import ./rounds { Round }

pub type Count = Int where it >= 1

// A pair that the last `missed` rounds have all left out. `awaited` is the latest round that wasn't
// to close at once without it. Bookings are filed under that round, so calling the pair back uses
// them up.
pub data Absence { missed: Count, awaited: Round }

pub type Absences = Map<Pair, Absence>

// Where the pairs stand in one round.
pub data Roll { round: Round, aside_after: Count?, absences: Absences }

// Returns a pair's absence if that has set it aside.
pub fn Roll.if_aside(self, pair: Pair) -> Absence? {
  absence = try @absences.get(pair)
  if absence.missed >= (try @aside_after) and absence.awaited < @round { absence } else { none }
}

pub fn Roll.is_aside(self, pair: Pair) -> Bool { @if_aside(pair) is not none }

// How many rounds in a row have left a pair out.
pub fn Roll.missed(self, pair: Pair) -> Int { @absences.get(pair)?.missed else 0 }

pub fn Roll.aside(self) -> List<Pair> {
  claim every pair: Pair { result.has(pair) == @is_aside(pair) }

  @absences.keys().filter(pair => @is_aside(pair))
}

// Calls a pair back to this round, if it's aside.
pub fn Roll.recall(edit self, pair: Pair) {
  claim @round == old @round and @aside_after == old @aside_after
  claim every other: Pair {
    @is_aside(other) == (other != pair and (old self).is_aside(other))
      and @missed(other) == (old self).missed(other)
  }

  if @if_aside(pair) is some(absence) { @absences[pair] = Absence { ..absence, awaited: @round } }
}

// Returns what the next round has to know, if this one keeps just these of the `pairs` pairs.
// A pair that's aside is called back to that round if both of its members are `booked`.
pub fn Roll.absences_after(self, pairs: Pair, kept: [Pair], booked: [Member]) -> Absences {
  // With a count, the absent pairs are just those that are left out, and each has missed one more.
  claim every pair: Pair {
    result.has(pair) == (@aside_after is not none and pair <= pairs and not kept.has(pair))
  }

  claim every pair, absence in result { absence.missed == @missed(pair) + 1 }

  // Such a pair is aside in the next round just if it has missed enough, unless it was aside and
  // both are booked.
  claim every pair, absence in result {
    (absence.awaited <= @round)
      == not (@is_aside(pair) and booked.has(plus(pair)) and booked.has(minus(pair)))
  }

  // The harms: a booking that's lost though its pair wasn't called back, and one that's used twice.
  claim every pair, absence in result {
    if @if_aside(pair) is some(before) and absence.awaited <= @round {
      absence.awaited == before.awaited
    } else {
      absence.awaited >= @round
    }
  }

  var absences = Absences()
  if @aside_after is none { return absences }
  (kept_pairs, bookings) = (Set.of(kept), Set.of(booked))
  for pair in 1..=pairs {
    is_ready = bookings.has(plus(pair)) and bookings.has(minus(pair))
    if not kept_pairs.has(pair) { absences[pair] = @absence_after(pair, is_ready) }
  }

  absences
}

fn Roll.absence_after(self, pair: Pair, is_ready: Bool) -> Absence {
  missed = @missed(pair) + 1
  absence = @if_aside(pair) else return Absence { missed, awaited: @round }
  Absence { missed, awaited: if is_ready { @round + 1 } else { absence.awaited } }
}
