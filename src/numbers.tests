import big
import random

type Values = List<Finite> where it.size > 0

expect decode(encode(parse(" 1\t-2.5e3\r\n+.5\n"))) == [1.0, -2500.0, 0.5]
expect decode([1, 2, 3]) is none

test "stored bytes that aren't a finite number are refused" {
  bad = each(F64.nan(), F64.infinity(), -F64.infinity())
  expect decode(concat([encode([1.0]), bad.bits().le_bytes()])) is none
}

test "a blown-up model's output is refused" {
  word = each("nan", "inf", "-Infinity", "1e999", "1,5", "****")
  expect parse("1 {word} 3") fails NotANumber { position: 2 }
}

test "printing loses no bit" (values: List<Finite>) {
  expect encode(parse(format(values))) == encode(values)
}

expect format([-0.0, 0.0, 0.1, 1e300]) == "-0\n0\n0.1\n1e+300\n"
expect mean_of_rows([[1.0, 10.0], [2.0, 20.0], [6.0, -60.0]]) == [3.0, -10.0]

test "opposite nudges cancel exactly" (nudge: Finite) {
  expect mean([nudge, 3.0, 5.0, -nudge]) == 2.0
}

test "a value that all agree on doesn't drift" (value: Finite) {
  expect mean(List.filled(each(2, 6, 50), value)) == value
}

test "nor does one at the ends of the range" {
  value = each(0.1, F64.max_value(), -F64.max_value(), F64.from_bits(1))
  expect mean(List.filled(each(1..=60), value)) == value
}

test "a mean is among its values, in whatever order they come" (values: Values) {
  average = mean(values)
  expect values.any(value => value <= average) and values.any(value => value >= average)
  expect mean(values.reversed()) == average
}

test "a mean of whole numbers is their sum over their count" (first: i32, rest: List<i32>) {
  whole = [first] + rest
  expect mean(whole.map(n => F64(n))) == F64(whole.sum(n => Int(n))) / F64(whole.size)
}

// Every finite double is a whole number of the smallest one, 2^-1074.
fn in_smallest_steps(value: F64) -> big.Integer {
  exponent = Int((value.bits() >> 52) & 0x7ff)
  fraction = Int(value.bits() & ((1 << 52) - 1))
  size = if exponent == 0 {
    big.Integer.from_int(fraction)
  } else {
    big.Integer.from_int(fraction + (1 << 52)).shl(exponent - 1)
  }

  if value < 0.0 { size.neg() } else { size }
}

// The exact mean lies strictly between the average's two neighbors. So the average is exact if a
// double can be, and is otherwise one of the two on either side.
fn expect_within_a_step(values: [Finite]) {
  average = mean(values)
  expect average.is_finite()

  var sum = big.Integer.from_int(0)
  for value in values { sum = sum.add(in_smallest_steps(value)) }
  below = average.nextafter(-F64.infinity())
  above = average.nextafter(F64.infinity())
  expect in_smallest_steps(below).mul_int(values.size).compare(sum) < 0
  expect in_smallest_steps(above).mul_int(values.size).compare(sum) > 0
}

test "an average is within a step of the exact mean" (values: Values) {
  expect_within_a_step(values)
}

test "so is one that's all but halfway between two doubles" {
  expect_within_a_step([1e-38, 1e-38, 0.7706142073828836, 0.07023492372196055])
}

test "so is one whose sum only just fits in a double" {
  largest = each(F64.max_value(), -F64.max_value())
  expect_within_a_step([largest] + List.filled(each(1..=60), 280.0))
}

test "so is that of any four values from the ends of the range" {
  sizes = [
    0.0,
    F64.from_bits(1),
    F64.smallest_normal(),
    280.0,
    1e292,
    2.0.powi(1023),
    F64.max_value(),
  ]
  ends = sizes.flat_map(size => [size, -size])
  for i, a in ends {
    for j, b in ends[i..] {
      for k, c in ends[i + j..] {
        for d in ends[i + j + k..] {
          expect_within_a_step([a, b, c, d])
          expect_within_a_step([a, b, c, d, 0.0, 0.0])
        }
      }
    }
  }
}

// Values of a like size round and cancel in ways that unrelated ones don't.
test "so is that of like values, at every size that a double can have" {
  var rng = random.new(each(1..=3))
  for top in 0..=2046 {
    spread = 1 << rng.below(7)
    values: List<Finite> = List.filled_by(2 + 2 * rng.below(8), _ => {
      exponent = max(top - rng.below(spread), 0)
      size = F64.from_bits((u64(exponent) << 52) | u64(rng.below(1 << 52)))
      if rng.below(3) == 0 { -size } else { size }
    })

    expect_within_a_step(values)
  }
}
