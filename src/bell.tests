import system { Disks, FakeDisk }
import unix { FakeWatch }

fn disk_with_folder() -> FakeDisk {
  var disk = FakeDisk.new()
  disk.files["closed/1"] = []
  disk
}

with Fs, Disk, Disks, FileInfo, FileControl = disk_with_folder(), Watch = FakeWatch.new()

fn time_of_wait(edit bell: Bell) -> Int {
  before = Clock.monotonic()
  bell.wait(3s)
  (Clock.monotonic() - before).seconds()
}

test "a quiet folder is waited on for the whole limit" {
  var bell = Bell.on("closed")
  expect bell.watch is not none
  expect time_of_wait(edit bell) == 3 and time_of_wait(edit bell) == 3
}

test "with no inotify instance left, a bell sleeps" {
  Watch.open.answer_next(:failed(:too_many))
  var bell = Bell.on("closed")
  expect bell.watch is none
  expect time_of_wait(edit bell) == 3
}

test "a watch that breaks doesn't make a waiter spin" {
  var bell = Bell.on("closed")
  Watch.read.answer_next(:failed(:other))
  expect time_of_wait(edit bell) == 0
  expect bell.watch is none
  expect time_of_wait(edit bell) == 3
}
