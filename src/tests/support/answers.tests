// What the commands answer.
import server/scenarios { CommandResult }

// An exit code, what's printed and the state that's handed out.
pub data Answer { exit_code: Int, stdout: Text = "", state: Text? = none }

pub fn refused(message: Str) -> CommandResult {
  CommandResult { exit_code: 1, stderr: "meet: {message}\n" }
}

// The report to a member of pair 3, on a round that kept pairs 1 and 2.
pub fn exclusion(round: Int, next: Int) -> Text {
  "excluded {round}\nmembers 1+ 1- 2+ 2-\nnext {next}\n"
}

// How `show` is refused when its verdict has been removed.
pub fn removed(round: Int) -> CommandResult {
  refused("round {round} has closed and its verdict has been removed, so a member has to join")
}

// How `arrive` is refused when its verdict has been removed.
pub fn told_to_join(round: Int) -> CommandResult {
  CommandResult { ..removed(round), exit_code: 5 }
}

pub const booking_notice = "meet: pair 3 is aside, so this member is booked to be called back\n"

pub const still_aside = CommandResult {
  exit_code: 4,
  stderr: booking_notice + "meet: pair 3 is still aside, and this member stays booked\n",
}

pub fn cleared(rounds: [Int]) -> CommandResult {
  CommandResult { stdout: rounds.map(round => "cleared {round}\n").join("") }
}

// What `clear` says when it has to keep the verdict of the round that it was given.
pub fn latest_notice(round: Int) -> Text {
  "meet: round {round}'s verdict is kept until a later round has closed\n"
}
