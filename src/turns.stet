// Turns at closing a round. At the deadline every waiter could close it, and each would read every
// result, so they leave that to the one who has the turn. Turns only save work: any number of
// waiters can safely close a round at once.
//
//   rounds/7/turn-0/      a folder, locked by the waiter that has the turn. They're numbered from 0
//   rounds/7/turn-0/MS/   an empty folder, named for the millisecond at which that turn began
//
// The kernel frees the lock of a waiter that dies, but not of one that's frozen. So there's a new
// turn once the last one's lock is free, or `patience` has run out. The time is kept in the folder,
// since with short timeouts no one command may wait that long.
import io
import ./barrier { Barrier, empty_if_missing }
import ./rounds { Round }

// How long a waiter leaves the closing to another, before it supposes that one to be frozen.
const patience = 5s

data Turn { number: Int, began: Moment }

// Calls `work` and returns true, unless it's another waiter's turn.
pub fn with_turn<E>(place: Barrier, round: Round, work: fn() fails E) -> Bool {
  number = next_number(place, round) else return false
  path = turn_folder(place, round, number)
  io.make_folders(path, durable: false)
  folder = io.Folder.open_to_edit(path)
  place.check_start_unchanged()
  _lock = folder.lock(0s) catch e {
    if e.reason is :busy {
      note_time(folder)  // Whoever has the turn may have frozen before it could.
      return false
    }

    if e.reason is not :unsupported { fail e }
    work()  // This disk has no locks.
    return true
  }

  note_time(folder)
  work()
  true
}

// Returns the number of the turn to try for, or none while the last one lasts. A clock that's set
// back far ends it too.
fn next_number(place: Barrier, round: Round) -> Int? {
  turn = latest(place, round) else return 0
  is_recent = (Clock.now() - turn.began).abs() < patience
  if is_recent and is_held(turn_folder(place, round, turn.number)) { none } else { turn.number + 1 }
}

// Returns the last turn that anyone has taken, whether or not they still have it.
fn latest(place: Barrier, round: Round) -> Turn? {
  var found: Turn? = none, number = 0
  loop {
    names = empty_if_missing(() => io.list_names(turn_folder(place, round, number)))
    times = names.filter_map(name => Moment.checked_from_ms(try name.to_int()))
    found = Turn { number, began: times.min() else return found }
    number += 1
  }
}

fn is_held(turn: Path) -> Bool {
  _lock = io.lock(turn, 0s, shared: true) catch e {
    if e.reason is not :busy | :unsupported { fail e }
    return e.reason is :busy
  }

  false
}

// Notes that a turn has been taken by now. The time is just a name, since that appears whole, and
// needn't outlast a power cut.
fn note_time(turn: io.Folder) { turn.make_folders("{Clock.now().ms()}", durable: false) }

fn turn_folder(place: Barrier, round: Round, number: Int) -> Path {
  "{place.round_folder(round)}/turn-{number}/"
}
