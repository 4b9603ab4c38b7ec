// The closing rule, which says when a round may close, and with whom. It uses no ports.
import ./members { Member, Pair, minus, plus }

// How many pairs there are, and how many of them are enough to close a round.
pub data Ensemble { pairs: Pair, quorum: Pair } where quorum <= pairs

pub fn Ensemble.has(self, pair: Pair) -> Bool { pair <= @pairs }

// Whether both members of one of the ensemble's pairs have left a result.
pub spec fn is_complete(ensemble: Ensemble, arrived: [Member], pair: Pair) -> Bool {
  pair <= ensemble.pairs
    and arrived.has(Member { pair, nudge: :plus })
    and arrived.has(Member { pair, nudge: :minus })
}

// Returns the complete pairs in rising order. `arrived` may be in any order, and have repeats.
pub fn complete_pairs(ensemble: Ensemble, arrived: [Member]) -> List<Pair> {
  claim every pair: Pair { result.has(pair) == is_complete(ensemble, arrived, pair) }
  claim every i in 1..result.size { result[i - 1] < result[i] }

  present = Set.of(arrived)
  var pairs = arrived
    .map(member => member.pair)
    .filter(pair => pair <= ensemble.pairs and present.has(plus(pair)) and present.has(minus(pair)))
  pairs.sort()
  pairs.dedup()
  pairs
}

// Returns the pairs that the round may close with now, or none if it has to stay open. It doesn't
// wait for the pairs that are `aside`.
pub fn decide(
  ensemble: Ensemble,
  arrived: [Member],
  aside: [Pair],
  is_overdue: Bool,
) -> List<Pair>? {
  claim (result is not none)
    == (complete_pairs(ensemble, arrived).size >= ensemble.quorum
      and (is_overdue or every pair: Pair {
        if pair <= ensemble.pairs { is_complete(ensemble, arrived, pair) or aside.has(pair) }
      }))

  claim if result is some(kept) {
    every pair: Pair { kept.has(pair) == is_complete(ensemble, arrived, pair) }
  }

  // The harms: a thin average, a pair that counts twice, and a member that's dropped while it
  // still has time.
  claim if result is some(kept) { kept.size >= ensemble.quorum }
  claim if result is some(kept) {
    every i in 1..kept.size { kept[i - 1] < kept[i] }
  }

  claim if result is some(kept) and not is_overdue {
    every pair: Pair {
      if pair <= ensemble.pairs { kept.has(pair) or aside.has(pair) }
    }
  }

  complete = complete_pairs(ensemble, arrived)
  if complete.size < ensemble.quorum { return none }
  if is_overdue { return complete }
  settled = Set.of(complete + aside)
  for pair in 1..=ensemble.pairs {
    if not settled.has(pair) { return none }
  }

  complete
}
