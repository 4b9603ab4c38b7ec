// Writes a barrier's records by hand, as a killed command or an earlier version would have left
// them. They're spelled out here, and not by the program's own code, so that a change of format
// shows.
import json
import server/scenarios { write_file }

// Every planted number is this one, since its eight stored bytes are all 0x40, which reads as `@`.
pub const planted_number = "32.501960784313724"
const stored_number = "@@@@@@@@"

// A record is a line of JSON, followed by `size` stored numbers.
pub fn record(header: Str, size: Size) -> Text { "{header}\n{stored_number.repeat(size)}" }

// Plants a start with a deadline of 0s. Earlier versions wrote no `saved_size`.
pub fn plant_start(
  pairs: Int,
  quorum: Int,
  size: Size,
  aside_after: Int? = none,
  saved_size: Size? = none,
) {
  var fields = `"ensemble":` + json.object().put("pairs", pairs).put("quorum", quorum).finish()
  fields.add(`,"deadline_ms":0`)
  if aside_after is some(count) { fields.add(",\"aside_after\":{count}") }
  if saved_size is some(saved) { fields.add(",\"size\":{saved}") }
  write_file("run/start", record("\{{fields}}", size))
}

// Earlier versions wrote no `absences`. Otherwise they're "[]", or come from `one_absence`.
pub fn verdict_header(round: Int, pairs: [Int], absences: Str? = none) -> Text {
  var fields = "\"round\":{round},\"pairs\":[{pairs.map(pair => "{pair}").join(",")}]"
  if absences is some(listed) { fields.add(",\"absences\":{listed}") }
  "\{{fields}}"
}

pub fn one_absence(pair: Int, missed: Int, awaited: Int) -> Text {
  "[[{pair},{json.object().put("missed", missed).put("awaited", awaited).finish()}]]"
}

pub fn plant_verdict(round: Int, pairs: [Int], size: Size, absences: Str? = none) {
  write_file("run/closed/{round}", record(verdict_header(round, pairs, absences), size))
}

fn label(name: Str, round: Int) -> Text {
  json.object().put("round", round).text("member", name).finish()
}

// Leaves results as members do that are killed before they start the round's clock. The usual
// barrier's state has two numbers.
pub fn plant_results(names: Str, round: Int, size: Size = 2) {
  for name in names.words() {
    write_file("run/rounds/{round}/{name}.result", record(label(name, round), size))
  }
}

pub fn plant_restart(name: Str, round: Int) {
  write_file("run/rounds/{round}/{name}.restart", record(label(name, round), 0))
}

// Books members that were last waited for in round 1.
pub fn plant_bookings(names: Str) {
  for name in names.words() {
    write_file("run/bookings/{name}.after-1", record(label(name, 1), 0))
  }
}
