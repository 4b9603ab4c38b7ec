// The cycles of a run, which are numbered from 1. This module uses no ports.

pub type Round = Int where it >= 1

// Returns the rounds that the names in a listing stand for, and passes over any other name.
pub fn named_in(names: [Text]) -> List<Round> {
  names.filter_map(name => Round.of(try name.to_int()))
}

expect named_in(["12", "notes", "0", "7.bak", "3"]) == [12, 3]
