# Notes

## Open questions
None.

## Rules that must always hold
1. Everyone who is told of a round is told the same member list and the same average, whoever closed
   it and whatever crashed, even after old verdicts have been cleared out. So a disk on which a
   round could close twice is refused.
2. A member counts only if its opposite counts too, and no pair that the closer found complete is
   left out.
3. A round never closes with too few pairs, whoever is aside. Before its deadline, it leaves out
   only pairs that its closer found aside.
4. A result that arrives after closing never enters that round or the next, even if that round's
   verdict is gone.
5. The average is that of the listed members' numbers, each counted once, and of nothing else. It's
   always finite. It's the exact mean if that's a double, and otherwise one of the two doubles on
   either side of it, so at most one step from the nearest.
6. A straggler is told that it was excluded, and gets a shared state for a later round. If its pair
   is aside, that waits until the pair is called back, and meanwhile it can't leave a result. In
   demo/copy.sh's loop it gets that state whenever old rounds are cleared.
7. A copy that dies or freezes, at any point, can't keep the others from closing the round.
8. A command keeps to the barrier that it opened. It never changes a later one in the same folder,
   or answers from it. So `init` never makes `closed` or `rounds` again beside an old `start`.
9. A pair whose members are both booked is called back within two closings, however fast the others
   are and whoever crashes.
10. Clearing out old results and verdicts changes nothing about who is aside, booked or called back.
11. `clear` touches nothing but the folders and verdicts of the rounds up to ROUND. It never removes
    the latest verdict, and removes nothing at all while that one is damaged.

## Other rules that a user would notice

**Results**
- A result has as many numbers as the starting state. NaN, infinities and numbers too large for a
  double are refused, so a model that blew up is left behind like any other that's missing.
- A member's first result for a round stands. Other numbers for that round are refused, for as long
  as the folder keeps the first ones.
- A result that lands after the deadline counts if the closer sees it. One that lands while the
  average is being worked out may not.
- A sound result mustn't be swapped by hand. If that happens as the round closes, the average can
  have some numbers from each version.

**Deadlines and closing**
- If too few pairs are complete at the deadline, the round stays open, and closes as soon as there
  are enough.
- The deadline goes by the wall clock, so one that jumps forward, or a machine whose clock is ahead,
  ends it early. If the clock is set back, a member still closes once it has itself waited that
  long.
- `--timeout` ends a wait even while another command is closing the round, but the one that's
  closing finishes. So `--timeout 0s` closes a due round that nobody else is closing. Members that
  only keep repeating a short timeout still take over from a frozen closer after about 5 seconds.
- A closer that dies delays the others by up to half a second. If a closing takes over 5 seconds,
  one more member joins in every 5 seconds, and that one finishes even if its timeout runs out.
- Those 5 seconds go by the wall clock. If that's set back by under 10 seconds, they last that much
  longer, and any larger jump ends them.
- On a disk without locks, nobody can tell that another member is closing, so every waiter does.
- Closing a round removes the files named `draft-…` in the folder of the round before. A closer that
  can't do so stops with the name, and the round stays open.

**Stragglers**
- A member that was in time, but whose opposite wasn't, is excluded and restarted like a straggler.
- A member that a round left behind is refused in the next one until `arrive` or `join` has given it
  that round's state. One that fails to write `--out`, or is killed first, doesn't count.
- `join` reports on the latest closed round, and exits with 0 even if that one excluded the member.
  That holds too if it was waiting in a round whose verdict is then removed.

**Pairs that are aside**
- A member is booked where `arrive` or `join` would have told it `excluded`, and says so on standard
  error. That starts no deadline, but the member closes rounds that are due, like any waiter.
- `--timeout` covers a booked member's whole wait, and ends it with nothing printed and `--out`
  untouched. The booking stands until the pair is called back, which uses up both of its bookings.
- Two bookings call a pair back to the next round. `recall`, or one of the pair's booked waiters in
  an overdue round with too few pairs, calls it back to the open one. That round waits for the pair,
  and if it leaves the pair out, the pair is aside again at once.
- `recall` of a pair that isn't aside only prints.
- An `arrive` for the open round by a member that's aside exits with 1, and doesn't book it. One
  that repeats a round which kept the member is told `kept`.
- A booked waiter notices a recall within half a second. If it sleeps through the whole round that
  it was called back to, it books again.
- A booked `arrive` is refused as soon as its own verdict is removed, and its booking stands.
- A booking that's too late for a closing still stands, but a recall lapses with that round. If
  `recall` sees that the round has closed and the pair is aside, it calls the pair back to the new
  one.
- A recall that lapses doesn't use up the pair's bookings. So a member that was answered in that
  moment still shows as booked, and its pair can be called back before it's ready.
- If a round has a result but no saved deadline, because that member was killed, a booked waiter
  times the deadline by its own wait, from when it saw the result.

**Clearing**
- `clear` prints each round from which it removed anything, oldest first, and passes over what's
  gone. It refuses a round that hasn't closed. If ROUND is the latest, it says on standard error
  that the verdict is kept, and exits with 0.
- A round's folder goes whole, and a link in it is removed and not followed.
- `clear` goes by the names that the program gives, so `rounds/07` and `closed/7.bak` stay. If
  `rounds/7` is itself a link or a file, just that is removed.
- `clear` removes a damaged verdict like any other, unless it's the latest.
- If the disk won't remove something, `clear` stops with exit code 1 and its name. It has printed
  the rounds that it finished, and not that one. Two that run at once may both print a round.
- A slow member can make a cleared round's folder again. That counts for nothing, and the next
  `clear` removes it.
- `rounds/N` may be removed by hand once round N has closed, and `closed/N` once a later round has a
  verdict. Leave `bookings` alone.
- A round is closed if it or any later round has a verdict. If its own is gone, `show` exits with 1
  and `arrive` with 5, even if it was already waiting. Both print nothing, and `--out` is left
  alone.
- Remove verdicts oldest first, and don't move `rounds/N` elsewhere until round N+1 has closed.
  Otherwise a frozen closer could still save a second verdict for round N once `closed/N` is gone.
- With 100,000 verdicts kept, an `arrive` spends about 0.1 seconds listing them.

**The folder**
- `init` needs an empty or missing folder, and can be repeated with the same plan and state. It
  leaves any other folder as it was.
- If `closed` and `rounds` are only emptied, `init` can't tell. Commands from the old run then take
  the new one for their own, and an old `clear` can wipe it.
- Without hard links, `init` and any command that would save something exit with 1, and the others
  still work. That `init` may leave the empty folders `closed` and `rounds`, and can be run again.
- A barrier that an older version made still works, but a cut between two numbers of its `start`
  can't be told, unless none is left. An older version calls a newer one's `start` and verdicts
  damaged.
- `--out` can't lead into the barrier's folder, even through a link. It can be a named pipe, but not
  a shell's `>(command)`.
- If a barrier's folder is removed, moved or replaced, the commands that were using it stop with
  exit code 1. A waiter notices within half a second.
- A damaged file stops each command that needs it, with its name. For a result, remove the file, and
  its member can leave it again. A `start` that's cut short also stops the members that are waiting.
- Files follow the umask, so members that run as different users need one that lets them share.
