type Finite = F64 where it.is_finite()
type Values = List<Finite> where it.size > 0

expect decode(parse(" 1\t-2.5e3\r\n+.5\n")) == [1.0, -2500.0, 0.5]
expect decode([1, 2, 3]) is none
expect decode(encode([1.0, F64.nan()])) is none

test "a blown-up model's output is refused" {
  word = each("nan", "inf", "-Infinity", "1e999", "1,5", "****")
  expect parse("1 {word} 3") fails NotANumber { position: 2 }
}

test "printing loses no bit" (values: List<Finite>) {
  expect parse(format(values)) == encode(values)
}

expect format([-0.0, 0.0, 0.1, 1e300]) == "-0\n0\n0.1\n1e+300\n"
expect mean_of_rows([[1.0, 10.0], [2.0, 20.0], [6.0, -60.0]]) == [3.0, -10.0]

test "opposite nudges cancel exactly" (nudge: Finite) {
  expect mean([nudge, 3.0, 5.0, -nudge]) == 2.0
}

test "a value that all agree on doesn't drift" (value: Finite) {
  expect mean(List.filled(each(2, 6, 50), value)) == value
}

test "nor does one at the ends of the range" {
  value = each(0.1, F64.max_value(), -F64.max_value(), F64.from_bits(1))
  expect mean(List.filled(each(1..=60), value)) == value
}

test "a mean is among its values, in whatever order they come" (values: Values) {
  average = mean(values)
  expect values.any(value => value <= average) and values.any(value => value >= average)
  expect mean(values.reversed()) == average
}

test "a mean of whole numbers is their sum over their count" (first: i32, rest: List<i32>) {
  whole = [first] + rest
  expect mean(whole.map(n => F64(n))) == F64(whole.sum(n => Int(n))) / F64(whole.size)
}
