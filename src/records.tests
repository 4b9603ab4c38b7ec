import system { FakeDisk }

data Label is Json { name: Text }

with Fs, Disk, FileInfo, FileControl = FakeDisk.new()

const location = Location { folder: ".", name: "record" }

fn publish_values(name: Str, values: [Finite]) -> Bool {
  publish(location, ".", Label { name }, add => add(values))
}

fn opened() -> Record<Label> { open<Label>(location) else panic("it was published") }

test "the first record stands, and the loser leaves nothing behind" {
  expect open<Label>(location) is none
  expect publish_values("first", [1.0, 2.0])
  expect not publish_values("second", [3.0])
  expect opened().header.name == "first" and opened().block(0) == [1.0, 2.0]
  expect io.list_names(".") == ["record"]
}

test "a record holds just its own numbers" {
  expect publish_values("a", [1.0, 2.0])
  expect opened().holds([1.0, 2.0])
  expect not opened().holds([1.0])
  expect not opened().holds([1.0, 3.0])
}

test "the blocks make up the whole" {
  values: List<Finite> = List.filled_by(block_size + each(-1, 0, 1), i => F64(i))
  expect publish_values("long", values)
  var joined = List<Finite>()
  for index in 0..block_count(opened().count) { joined.append(opened().block(index)) }
  expect joined == values
  expect opened().holds(values)
  expect not opened().holds(values[..values.size - 1] + [0.5])
}

test "an open record can tell that it was cut short or replaced" {
  expect publish_values("a", [1.0, 2.0])
  record = opened()
  expect record.condition_at(location) == :unchanged
  io.open_to_write("record").resize(record.start + stored_size)
  expect record.condition_at(location) == :cut_short
  io.remove("record")
  expect record.condition_at(location) == :gone
  expect publish_values("a", [1.0, 2.0])
  expect record.condition_at(location) == :gone
}

test "a file of another shape is damaged" {
  io.save("record", each("", "1 2\n", `{"name":"a"}`, `{"name":"a"}` + "\nabc"))
  expect open<Label>(location) fails Damaged { name: "./record" }
}
