// The copies of the model. They come in pairs, and are named 1+, 1-, 2+, 2- and so on.

pub type Pair = Int where it >= 1
pub type Nudge = plus | minus
pub data Member { pair: Pair, nudge: Nudge }

pub Member is Shown {
  fn text(self) -> Text {
    match @nudge {
      :plus => "{@pair}+"
      :minus => "{@pair}-"
    }
  }
}

pub Member is FromText {
  misfit = "must be a pair's number and a sign, such as 3+ or 3-"

  // Each member has just one spelling, so that no two files can stand for the same one.
  fn read(text: Str) -> Member? {
    claim every member: Member { (result == member) == (text == member.text()) }

    nudge: Nudge = if text.ends_with("+") { :plus } else { :minus }
    digits = try (text.strip_suffix("+") else text.strip_suffix("-"))
    member = Member { pair: try Pair.of(try digits.to_int()), nudge }
    if member.text() == text { member } else { none }
  }
}

pub fn plus(pair: Pair) -> Member { Member { pair, nudge: :plus } }
pub fn minus(pair: Pair) -> Member { Member { pair, nudge: :minus } }

// Lists both members of each pair.
pub fn of_pairs(pairs: [Pair]) -> List<Member> {
  claim every member: Member { result.has(member) == pairs.has(member.pair) }
  claim result.size == 2 * pairs.size
  claim every member: Member { result.count_of(member) == pairs.count_of(member.pair) }

  var listed = List<Member>()
  for pair in pairs {
    listed.push(plus(pair))
    listed.push(minus(pair))
  }

  listed
}

test "a name reads back" (member: Member) { expect Member.read("{member}") == member }

test "no other spelling is a member" {
  expect Member.read(each("", "+", "3", "0+", "03+", "+3+", "-3-", "3+-", " 3+", "x-")) is none
}

expect of_pairs([1, 12]).map(member => member.text()).join(" ") == "1+ 1- 12+ 12-"
