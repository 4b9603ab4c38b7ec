// A barrier's folder, whose files are all records:
//
//   start                 the plan, and the state that round 1 starts from
import io
import json { Json }
import time
import ./closing { Ensemble }
import ./members { Member, Pair }
import ./numbers
import ./records { Record }

pub type Deadline = time.Milliseconds

pub data Plan { ensemble: Ensemble, deadline_ms: Deadline }
pub Plan is Json { is_saved = true }

// `size` is how many numbers a state or a result has.
pub type Barrier { top: Path, pub readonly plan: Plan, pub readonly size: Size }

pub type Refusal =
  | no_barrier
  | folder_in_use
  | other_barrier
  | no_numbers
  | no_such_member(Member, pairs: Pair)

pub Refusal is Shown {
  fn text(self) -> LogLine {
    match self {
      :no_barrier => "there's no barrier in that folder"
      :folder_in_use => "a new barrier needs an empty folder"
      :other_barrier => "that folder has a barrier with another plan or starting state"
      :no_numbers => "the starting state has no numbers"
      :no_such_member(member, pairs) => "there's no pair {member.pair}: the last one is {pairs}"
    }
  }
}

// Creates a barrier. It's safe to repeat with the same arguments, even at the same time.
pub fn create(top: Path, plan: Plan, state: [u8]) {
  if state.is_empty() { fail Refusal.no_numbers }
  io.make_folders(top)

  // Rounds that are left from another run would pass for this one's. The start is looked for last,
  // since a barrier that was created meanwhile may have rounds already.
  if not is_unused(top) and not io.exists("{top}/start") { fail Refusal.folder_in_use }

  io.make_folders("{top}/closed")
  io.make_folders("{top}/rounds")
  if records.publish("{top}/start", "{top}/rounds", plan, add => add(state)) { return }

  start = open_start(top)
  if json.encode(start.header) != json.encode(plan) or not start.holds(state) {
    fail Refusal.other_barrier
  }
}

// Whether the folder has nothing but what an unfinished `create` leaves.
fn is_unused(top: Path) -> Bool {
  io.list_names(top).all(name => {
    name is "closed" | "rounds" and io.list_names("{top}/{name}").all(records.is_draft)
  })
}

fn open_start(top: Path) -> Record<Plan> {
  records.open<Plan>("{top}/start") else fail Refusal.no_barrier
}

pub fn open(top: Path) -> Barrier {
  start = open_start(top)
  io.sync(top)  // Its creator may have been killed before it made the start durable.
  Barrier { top, plan: start.header, size: start.count }
}

pub fn Barrier.check_member(self, member: Member) {
  if not @plan.ensemble.has(member) { fail Refusal.no_such_member(member, @plan.ensemble.pairs) }
}

// Writes the state that round 1 starts from, as text.
pub fn Barrier.export_state(self, out: Path) { export(open_start(@top), out) }

fn export<T>(record: Record<T>, out: Path) {
  io.save_or_print(
    out,
    add => for index in 0..records.block_count(record.count) {
      add(numbers.format(record.block(index)))
    },
  )
}
