// The barriers that tests begin with.
import server/scenarios { CommandResult, run_command }
import ../../main { with_machine }
import ./commands { close_by_clock_jump }
import ./planted { plant_results, planted_number }

pub const init_run = "init run first --pairs 3 --quorum 2 --deadline 10m"

// Gives the scene a barrier in the folder `run`, for three pairs of which two are enough.
pub fn with_barrier(scene: fn()) {
  with_machine(() => {
    expect run_command(init_run) == CommandResult {}
    scene()
  })
}

// Like `with_barrier`, but a pair is aside once this many rounds in a row have left it out.
pub fn with_aside_after(count: Int, scene: fn()) {
  with_machine(() => {
    expect run_command("{init_run} --aside-after {count}") == CommandResult {}
    scene()
  })
}

// Round 2 is open, and pair 3 is aside.
pub fn with_pair_aside(scene: fn()) {
  with_aside_after(1, () => {
    close_by_clock_jump(1)
    scene()
  })
}

// Round 2 has all of its results, and nobody is waiting in it.
pub fn with_closable_round(scene: fn()) {
  with_pair_aside(() => {
    plant_results("1+ 1- 2+ 2-", 2)
    scene()
  })
}

// Repeats the `init` that made a planted start, of two pairs and one number.
pub fn repeat_planted_init() -> CommandResult {
  run_command("init run - --pairs 2 --quorum 1 --deadline 0s", input: "{planted_number}\n")
}
