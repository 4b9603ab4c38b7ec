fn first_roll(aside_after: Count?) -> Roll { Roll { round: 1, aside_after, absences: Map() } }

// Closes a round of three pairs, and returns the next one's roll.
fn Roll.close(self, kept: [Pair], booked: [Member] = []) -> Roll {
  Roll { ..self, round: @round + 1, absences: @absences_after(3, kept, booked) }
}

test "a pair is aside once enough rounds in a row have left it out" {
  expect first_roll(1).aside() == []
  expect first_roll(1).close([2]).aside() == [1, 3]
  expect first_roll(2).close([1]).aside() == []
  expect first_roll(2).close([1]).close([1, 2]).aside() == [3]
  expect first_roll(2).close([1]).close([1, 3]).close([1]).aside() == [2]
}

test "without a count, nobody is aside and nothing is kept about it" {
  expect first_roll(none).close([1]).close([1]).absences.is_empty()
}

test "a recall lasts for one round, and a pair that's kept starts afresh" {
  var roll = first_roll(2).close([1]).close([1])
  for pair in [1, 3, 4] { roll.recall(pair) }
  expect roll.aside() == [2]
  expect roll.close([1]).aside() == [2, 3]
  expect roll.close([1, 3]).close([1]).aside() == [2]
}

test "a pair that's aside is called back by two bookings, for one round" {
  roll = first_roll(1).close([1])
  expect roll.close([1], [plus(2), plus(2), minus(3)]).aside() == [2, 3]
  expect roll.close([1], [minus(3), plus(2), plus(3)]).aside() == [2]
  expect roll.close([1], [minus(3), plus(3)]).close([1]).aside() == [2, 3]
}
