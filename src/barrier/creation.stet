// Makes a new barrier, or finds that the folder has the same one already.
part of barrier

// Creates a barrier. It's safe to repeat with the same arguments, even at the same time.
pub fn create(top: Path, plan: Plan, state: [Finite]) {
  claim before records.publish<Plan>(_, _, saved, _) { saved.saved_size == state.size }

  // Commands know their run by its start, so new rounds only begin in a folder that had none.
  claim before io.make_folders(folder, _) {
    folder == top
      or any io.list_names(listed) returned names { listed == top and not names.has("start") }
  }

  if state.is_empty() { fail Refusal.no_numbers }
  io.make_folders(top)

  // Rounds that are left from another run would pass for this one's. The start is looked for last,
  // since a barrier that was created meanwhile may have rounds already.
  if is_unused(top) {
    io.make_folders("{top}/closed")
    io.make_folders("{top}/rounds")
  } else {
    if not io.exists(start_file(top).path()) { fail Refusal.folder_in_use }
    check_same_barrier(top, plan, state)
  }

  header = Plan { ..plan, saved_size: state.size }
  if not records.publish(start_file(top), "{top}/rounds", header, add => add(state)) {
    check_same_barrier(top, plan, state)
  }
}

fn check_same_barrier(top: Path, plan: Plan, state: [Finite]) {
  start = open_start(top)
  if not (is_folder("{top}/closed") and is_folder("{top}/rounds")) { fail Refusal.partly_removed }
  expected = Plan { ..plan, saved_size: start.header.saved_size }  // `holds` compares the sizes.
  if json.encode(start.header) != json.encode(expected) or not start.holds(state) {
    fail Refusal.other_barrier
  }
}

// Whether the folder has nothing but what an unfinished `create` leaves.
fn is_unused(top: Path) -> Bool {
  io.list_names(top).all(name => {
    name is "closed" | "rounds"
      and is_folder("{top}/{name}")
      and io.list_names("{top}/{name}").all(records.is_draft)
  })
}

fn is_folder(path: Path) -> Bool { io.stat(path)?.kind == :folder }
