// Freezes a command, so that a test can act in the middle of it.
import sim
import server/scenarios { CommandResult, run_command, wait }

// Runs the test once for each of a command's file operations, with the command frozen just before
// that one while `meanwhile` runs. `meanwhile` is given the command's process, for `sim.kill`.
// Returns how the command ended and what `meanwhile` returned, which is none in the runs where the
// command had no step left to freeze at. It has to take fewer than `step_limit` steps.
pub fn freeze_at_each_step<T>(
  command: Str,
  step_limit: Int,
  meanwhile: concurrent fn(Int) -> T,
) -> (CommandResult, T?) {
  step = each(1..=step_limit)
  (ran, seen) = sim.pause_at_file_operation(step, 1h, () => run_command(command), meanwhile)
  if step == step_limit { expect seen is none }  // So no step was left out.
  (ran, seen)
}

// Runs a command that doesn't wait. If it gives up, it's repeated once a frozen closer's turn is
// over.
pub fn run_past_closer(command: Str) -> CommandResult {
  ran = run_command("{command} --timeout 0s")
  if ran.exit_code != 4 { return ran }
  wait(5s)
  run_command("{command} --timeout 0s")
}
