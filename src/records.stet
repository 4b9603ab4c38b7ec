// The files in a barrier's folder. Each is a line of JSON, followed by any stored numbers. A record
// appears whole or not at all, and never changes, so nobody needs a lock to read or write one.
import codec
import io
import json { Json }
import unix { FileControl }
import ./numbers { Finite, stored_size }

// Numbers are read and written this many at a time, so that memory doesn't grow with the model's
// size.
const block_size = 8192

// A file that this program didn't leave that way.
pub data Damaged { name: Text }

pub Damaged is Shown {
  fn text(self) -> LogLine { "{@name} is damaged" }
}

// A finished record couldn't be given its name.
pub data NotLinked { cause: io.Error }

pub NotLinked is Shown {
  fn text(self) -> LogLine {
    "a barrier needs hard links, and one couldn't be made: {@cause}"
  }
}

// Where a record is, or is to go.
pub data Location { folder: Path, name: Text }

pub fn Location.path(self) -> Path { "{@folder}/{@name}" }

// An open record, whose `count` numbers begin at the byte `start`.
pub type Record<T> { pub readonly header: T, pub readonly count: Size, file: io.File, start: Size }

// Returns none if there's no such file.
pub fn open<T: Json + Owned>(at: Location) -> Record<T>? {
  file = io.open(at.path()) catch io.Error { reason: :missing, .. } { return none }
  line = file.reader().read_until('\n') else fail Damaged { name: file.name }
  header = json.decode_saved<T>(line) catch _ { fail Damaged { name: file.name } }
  start = line.size + 1
  size = file.size()
  if size < start or (size - start) % stored_size != 0 { fail Damaged { name: file.name } }
  Record { header, count: (size - start) / stored_size, file, start }
}

pub fn Record.damaged(self) -> Damaged { Damaged { name: @file.name } }

// What has become of a record since it was opened. One that was replaced is `gone` too.
pub type Condition = unchanged | cut_short | gone

// No other file can pass for one that's open. The contents aren't read again.
pub fn Record.condition_at(self, at: Location) -> Condition {
  there = io.stat(at.path()) else return :gone
  if not there.is_same_file(@file.stat()) { return :gone }
  if there.size < @start + @count * stored_size { :cut_short } else { :unchanged }
}

pub fn block_count(count: Size) -> Size { count.ceil_div(block_size) }

pub fn Record.block(self, index: Size) -> List<Finite> {
  require index < block_count(@count)

  first = index * block_size
  size = min(block_size, @count - first) * stored_size
  stored = @file.read_exact(@start + first * stored_size, size) else fail @damaged()
  numbers.decode(stored) else fail @damaged()
}

// Whether the record has exactly these numbers.
pub fn Record.holds(self, values: [Finite]) -> Bool {
  if values.size != @count { return false }
  var at = @start
  for block in values.chunks(block_size) {
    stored = numbers.encode(block)
    if @file.read_exact(at, stored.size) != stored { return false }
    at += stored.size
  }

  true
}

// A draft is a record that's being written, or whose writer was killed.
pub fn is_draft(name: Str) -> Bool { name.starts_with("draft-") }

// Creates a record with the numbers that `fill` adds, unless the name is taken, and returns whether
// it did. Of any number of callers just one succeeds, and its record is durable when any returns.
//
// The kernel settles the race, by a hard link, which never replaces a file. `io.rename_new` can
// replace one on a disk that has no links. `io.save_new` would make the callers take turns, and
// then a frozen one would hold up the rest.
//
// Both folders are opened before `fill` runs, so the record can't land in one that's put in their
// place later.
pub fn publish<T: Json, E>(
  at: Location,
  drafts: Path,
  header: T,
  fill: fn(fn([Finite]) fails io.Error) fails E | io.Error,
) -> Bool {
  // It can't replace a file, and it removes nothing but its own draft.
  claim never uses files except [
    io.Folder.open_to_edit,
    io.Folder.stage_with,
    FileControl.link_in,
    io.Folder.remove,
    io.Folder.sync,
    fill,
  ]
  claim before io.Folder.remove(_, removed, _) { io.Folder.stage_with(at: removed) returned _ }

  target = io.Folder.open_to_edit(at.folder)
  source = io.Folder.open_to_edit(drafts)
  draft = "draft-{codec.hex(Random.bytes(16))}"
  target.stage_with(at.name, draft, drafts: source, fill: add => {
    add("{json.encode(header)}\n")
    fill(values => write_numbers(values, add))
  })

  linked = FileControl.link_in(source.handle, draft, target.handle, at.name)
  source.remove(draft, durable: false)
  is_first = match linked {
    :done => true
    :failed(:exists) => false
    :failed(:missing) => fail target.error(at.name, :missing)
    :failed(reason) => fail NotLinked { cause: target.error(at.name, reason) }
  }

  target.sync()  // Even a loser does, as the winner may not have got that far.
  is_first
}

fn write_numbers(values: [Finite], add: fn([u8]) fails io.Error) {
  for block in values.chunks(block_size) { add(numbers.encode(block)) }
}
