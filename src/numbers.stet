// A model's numbers: as the text that it reads and writes, as the bytes that the folder keeps, and
// their average. This module uses no ports.
import math

// In the folder, each number is a little-endian IEEE double.
pub const stored_size = 8

// `position` counts from 1.
pub data NotANumber { position: Int }

pub NotANumber is Shown {
  fn text(self) -> LogLine { "value {@position} isn't a finite decimal number" }
}

// Reads finite decimal numbers that are separated by white space, and returns them as stored.
pub fn parse(text: [u8]) -> List<u8> {
  var stored = List<u8>()
  for word in text.words() {
    number = word.to_float() else fail NotANumber { position: stored.size / stored_size + 1 }
    stored.put_le64(number.bits())
  }

  stored
}

pub fn encode(values: [F64]) -> List<u8> {
  var stored = List<u8>()
  for value in values { stored.put_le64(value.bits()) }
  stored
}

// Returns none unless these bytes are whole, finite numbers.
pub fn decode(stored: [u8]) -> List<F64>? {
  var values = List<F64>()
  for chunk in stored.chunks(stored_size) {
    value = F64.from_bits(try chunk.le64(0))
    if not value.is_finite() { return none }
    values.push(value)
  }

  values
}

// Writes a number on each line, with just enough digits to read back exactly.
pub fn format(values: [F64]) -> Text {
  var text = ""
  for value in values {
    // Interpolation would drop the sign of a negative zero.
    text.add(if value.bits() == (-0.0).bits() { "-0\n" } else { "{value}\n" })
  }

  text
}

// Averages finite values. The sum is exact, so opposite nudges cancel however large they are, and
// the order of the values doesn't matter.
fn mean(values: [F64]) -> F64 {
  require not values.is_empty()

  count = F64(values.size)
  var sum = math.ExactSum.new()
  sum.add_all(values)
  total = sum.value()

  // A mean always fits in an F64, but the sum may not, or the product below, which can be a little
  // larger. Scaling by a power of two only loses bits that are far too small to show in such a
  // mean.
  if total.abs() > F64.max_value() / 2.0 {
    return mean(values.map(value => value.ldexp(-64))).ldexp(64)
  }

  // The estimate was rounded twice. Without this correction, a value that every member agrees on
  // could drift from round to round.
  estimate = total / count
  sum.add_product(estimate, -count)
  estimate + sum.value() / count
}

// Averages the rows, position by position.
pub fn mean_of_rows(rows: [List<F64>]) -> List<F64> {
  require not rows.is_empty()
  require every row in rows { row.size == rows[0].size }

  List.filled_by(rows[0].size, position => mean(rows.map(row => row[position])))
}
