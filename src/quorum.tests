const two_of_three = Ensemble { pairs: 3, quorum: 2 }

fn named(names: Str) -> List<Member> {
  names.words().map(name => Member.read(name) else panic("the test names a member"))
}

test "a full round closes without waiting for the deadline" {
  expect decide(two_of_three, named("3- 1+ 2- 2+ 1- 3+"), [], each(false, true)) == [1, 2, 3]
}

test "a member whose opposite is missing is left behind, but only after the deadline" {
  arrived = named("3+ 3- 2+ 1- 1+")
  expect decide(two_of_three, arrived, [], false) is none
  expect decide(two_of_three, arrived, [], true) == [1, 3]
}

test "halves, repeats and strangers don't make a quorum" {
  arrived = named(each("", "1+ 1- 2+ 3-", "1+ 1- 1+ 1-", "1+ 1- 4+ 4-"))
  expect decide(two_of_three, arrived, [], true) is none
}

test "a round waits for every pair but those that are aside" {
  expect decide(two_of_three, named("1+ 1- 3+ 3-"), [2], false) == [1, 3]
  expect decide(two_of_three, named("1+ 1- 2+ 3+ 3-"), [2], false) == [1, 3]
  expect decide(Ensemble { pairs: 3, quorum: 1 }, named("1+ 1- 3+"), [2], false) is none
}

test "pairs that are aside don't make a quorum, and aren't dropped if they're complete" {
  expect decide(two_of_three, named("1+ 1-"), [2, 3], each(false, true)) is none
  expect decide(two_of_three, named("1+ 1- 2+ 2- 3+ 3-"), [3], false) == [1, 2, 3]
}
