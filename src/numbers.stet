// A model's numbers: as the text that it reads and writes, as the bytes that the folder keeps, and
// their average. This module uses no ports.
import math

// The only kind of number that can be written to the folder, or read from it.
pub type Finite = F64 where it.is_finite()

// In the folder, each number is a little-endian IEEE double.
pub const stored_size = 8

// `position` counts from 1.
pub data NotANumber { position: Int }

pub NotANumber is Shown {
  fn text(self) -> LogLine { "value {@position} isn't a finite decimal number" }
}

// Reads finite decimal numbers that are separated by white space.
pub fn parse(text: [u8]) -> List<Finite> {
  var values = List<Finite>()
  for word in text.words() {
    values.push(word.to_float() else fail NotANumber { position: values.size + 1 })
  }

  values
}

// Whether these bytes are just these numbers, bit for bit.
pub spec fn stores(stored: [u8], values: [Finite]) -> Bool {
  stored.size == values.size * stored_size
    and every i, value in values { stored.le64(i * stored_size) == value.bits() }
}

pub fn encode(values: [Finite]) -> List<u8> {
  claim stores(result, values)

  var stored = List<u8>()
  for value in values { stored.put_le64(value.bits()) }

  stored
}

// Returns none unless these bytes are whole, finite numbers.
pub fn decode(stored: [u8]) -> List<Finite>? {
  claim if result is some(values) { stores(stored, values) }
  claim every values: List<Finite> {
    if stores(stored, values) { result is not none }
  }

  if stored.size % stored_size != 0 { return none }
  var values = List<Finite>()
  for i in 0..stored.size / stored_size {
    values.push(try Finite.of(F64.from_bits(try stored.le64(i * stored_size))))
  }

  values
}

// Whatever numbers are written can be read back, and are the same.
pub proof fn reads_back(values: [Finite]) {
  claim decode(encode(values)) is some(again)
    and again.size == values.size
    and every i, value in values { again[i].bits() == value.bits() }
}

// Writes a number on each line, with just enough digits to read back exactly.
pub fn format(values: [Finite]) -> Text {
  var text = ""
  for value in values {
    // Interpolation would drop the sign of a negative zero.
    text.add(if value.bits() == (-0.0).bits() { "-0\n" } else { "{value}\n" })
  }

  text
}

// Averages finite values. The sum is exact, so opposite nudges cancel however large they are, and
// the order of the values doesn't matter. That the result is finite isn't proved, but its type
// checks that on every call, before a round can close with it.
fn mean(values: [Finite]) -> Finite {
  require not values.is_empty()

  count = F64(values.size)
  var sum = math.ExactSum.new()
  sum.add_all(values)
  total = sum.value()

  // A mean always fits in an F64, but the sum may not, or the product below, which can be a little
  // larger. Scaling by a power of two only loses bits that are far too small to show in such a
  // mean.
  if total.abs() > F64.max_value() / 2.0 {
    return mean(values.map(value => value.ldexp(-64))).ldexp(64)
  }

  // The estimate was rounded twice. Without this correction, a value that every member agrees on
  // could drift from round to round.
  estimate = total / count
  sum.add_product(estimate, -count)
  estimate + sum.value() / count
}

// Averages the rows, position by position.
pub fn mean_of_rows(rows: [List<Finite>]) -> List<Finite> {
  require not rows.is_empty()
  require every row in rows { row.size == rows[0].size }

  // Each average is the mean of one number from each row, the one at its own position.
  claim result.size == rows[0].size
  claim every position, average in result {
    identical(average, mean(rows.map(row => row[position])))
  }

  List.filled_by(rows[0].size, position => mean(rows.map(row => row[position])))
}
