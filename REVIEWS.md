# Reviews

Still open: bugs 2, 5 and 6 of the first review, and bugs 3, 5 and 6 of the second. The second's bug 4
is now a limit in README.md, and the other bugs have been mended.

## 2027-01-09, at ea49250

Tried on the built program:
- `clear` with odd ROUNDs, links, names that aren't UTF-8, a tree 3,000 deep and files that can't be
  removed; `show` to a full disk; odd `--out`s, deadlines and number text; signals; files cut short.
- 100,000 averages against exact fractions, from subnormals to the largest double. All kept rule 5.
- 130 million numbers, 200,000 pairs and 100,000 rounds.
- 926 rounds of ten members that were frozen and killed at random, beside two `clear`s and `recall`.
  Every member list, average and state agreed.

### Bugs, worst first

**1. A new run that's started as README.md says isn't told from the old one, and can be wiped.**
At this commit, Limits says "To start a new run in the same place, remove the folders `closed` and
`rounds`". Below, *restart* is `rm -r run/closed run/rounds` and then the same `init` again, which
exits with 0. (With another state, `init` refuses, so that recipe can't start such a run at all.)

- Close 5 rounds. Start `clear run 4`, and freeze it just after it has read the latest verdict:
  `strace -e trace=fsync -e inject=fsync:delay_exit=3s:when=2 meet clear run 4`. Meanwhile restart,
  close 2 rounds and leave a result for round 3.
  - Right: the old `clear` stops with exit code 1 and removes nothing (rule 8), as it does if all of
    `run` was removed. This is the very harm that the recipe says it prevents.
  - Seen: `cleared 1`, `cleared 2`, `cleared 3` and exit code 0. The new run lost every verdict, the
    latest included, and the open round's result. `join` then said `next 1`.
- With `--pairs 2 --quorum 1 --deadline 3s`, leave `echo 999 | meet arrive run 1+ 1 - --out old`
  waiting for 3.5 s, and restart. Then `1+` and `1-` arrive with 282, and `2+` 1.2 s later. Nothing has
  to be frozen.
  - Right: the old waiter exits with 1 (rule 8), and the new round stays open for 3 s (rule 3).
  - Seen: the new round closed after 0.5 s, and `2+` was `excluded`. The old waiter was told `kept 1`,
    with exit code 0 and the new run's 282, though its 999 never counted.
- With `--aside-after 1`, let round 1 leave out pair 2, book both members, and restart. Let the new
  round 1 leave out pair 2.
  - Right: `status` says `aside 2+` and `aside 2-`, as nobody has booked in this run.
  - Seen: both are `booked`, and the pair is called back to round 3.

**2. `clear` takes minutes, and all the processors, when members are waiting.** Make a barrier of 25
pairs with N closed rounds of one number each (a script wrote the verdicts, and empty rounds' folders).
Leave 48 members waiting in the open round, and run `clear run N`.

| N | With nobody waiting | With 48 waiting |
|-|-|-|
| 3,000 | 0.1 s | 16 s |
| 20,000 | 0.8 s | stopped after 400 s, at round 16,785 |
| 100,000 | 27 s | stopped after 330 s, at round 9,793 |

- Right: seconds. The ticket says that it "can be run while members are at work, and doesn't wait for
  them", and README.md gives 13 seconds for 100,000 rounds.
- Seen: the times above. All four cores were about 95% busy, though `clear` itself used 6 s of the 400.

**3. A `start` that's cut short is handed out as the starting state.** Run
`seq 10000 | meet init run - --pairs 2 --quorum 1 --deadline 10s`, `truncate -s 4096 run/start` and
`meet join run 1+ --out s`. Any cut between two numbers does the same.
- Right: exit code 1, saying that `run/start` is damaged, as for a result or a verdict. NOTES.md says
  "A damaged file stops each command that needs it, with its name."
- Seen: `next 1`, exit code 0, no warning, and 505 numbers in `s`. With a state of 4 numbers cut to 2,
  a whole result was refused ("expected 2 numbers, but found 4"), and the round closed on short ones.

**4. The loop in demo/copy.sh loses a straggler for good once `clear` is used.** With
`--pairs 3 --quorum 2 --deadline 200ms`, run `copy.sh run MEMBER 12` for five members, and
`copy.sh run 3- 12 2`. After 1 s, run `clear run 2`.
- Right: `3-` gets a restart state and goes on (SPEC.md, rule 6). README.md calls this script "the loop
  to put around a real model", and says to clear while members are at work.
- Seen: `arrive` said that the member has to join, and the script ended with exit code 1. Pair 3 never
  came back. That refusal has the same exit code as any failure.

**5. A link in place of the last round's folder keeps the next round from closing.** Close round 1, run
`mv run/rounds/1 arch; ln -s ../../arch run/rounds/1`, and have everyone arrive for round 2.
- Right: round 2 closes, as it does with no `rounds/1` at all. README.md speaks of moving that folder,
  and NOTES.md of its being a link.
- Seen: the closer exits with 1, with `"run/rounds/1": access is denied` and advice to edit
  package.stet. The round stayed open until `clear run 1` had removed the link.

**6. `status` can name a long-closed round as the open one, even if verdicts go oldest first.** With
1,201 rounds closed, freeze `status` in its listing of `closed/`:
`strace -e trace=getdents64 -e inject=getdents64:delay_exit=2s:when=3 meet status run`. Meanwhile close
round 1202, and run `clear run 1201`.
- Right: `round 1202` or `round 1203`. README.md gives clearing oldest first as the cure for this.
- Seen: `round 1199`. Two of six such tries gave an old round, as it depends on the listing's order.

### Known gaps, for the owner to decide
README.md or NOTES.md names each of these. Each was tried, and could hurt a user.
- **`clear` keeps the latest verdict,** against the ticket's words. That looks right: with that verdict
  then removed by hand, a run at round 4 silently went back to round 1 and its starting state.
- **One damaged result ends every waiter** with exit code 1, even when the sound pairs make a quorum.
  Should its pair be left behind instead?
- **Nothing has a checksum.** One changed byte turned a verdict's 1 into 65536, which `show` printed
  with exit code 0. Input that's cut off inside its last number counts too.
- **Closing a round removes anyone's `draft-…` file** from the folder of the round before, such as
  `draft-notes.txt`. A folder `draft-paper` with something in it keeps the round from closing.
- **A straggler's old numbers count in the next round** if it sends them again after being excluded.
- **If the active members all die between rounds, a pair that's fully booked waits on,** though it
  would make a quorum. It takes a `recall`.
- **Clearing can refuse a member that was kept, or is booked,** if its verdict goes before it has had
  its answer. It has to `join`, which bug 4's loop doesn't do.

## 2027-01-09, a second look, at 2a6ad9e

The code is the same as above, so those bugs and gaps stand. This review looked elsewhere:
- `--timeout` while a large round closes, and barriers shared with two older versions of the program.
- `init`, `join`, `arrive`, `recall` and `clear`, paused before each call that opens, lists, links,
  removes or syncs. Meanwhile rounds closed or were cleared, or the barrier was removed or replaced.
- Pipes for the result and `--out`, pauses of 130 s, odd folder names, links that lead `--out` into the
  barrier, closed standard streams, low `ulimit`s, and a system without locks, inotify or `openat2`.
  None gave a wrong answer.
- 800 real members, 30 `init`s at once, 200,000 pairs that are aside, and 50 members beside 100,000
  verdicts. All were right, and took seconds.

### Bugs, worst first

**1. `clear` goes ahead though the latest verdict is damaged, and removes all that could mend the run.**
With `--pairs 2 --quorum 1 --deadline 0s` and a state of one number, close three rounds, the last with
an average of 1.5. Flip one bit, so that the last byte of `run/closed/3` is 0x7f. `show run 3` and `join`
now say that it's damaged. Run `clear run 3`.
- Right: exit code 1, the file's name, and nothing removed. NOTES.md says that `clear` "removes nothing
  if the latest is damaged".
- Seen: `cleared 1`, `cleared 2`, `cleared 3` and exit code 0. Only `start` and the damaged verdict were
  left, so no member could get a state. Before `clear`, removing that verdict let round 3 close again
  from its results.

**2. `--timeout` can make a large round take 20 times as long to close, and is then overrun by as much.**
Leave every member's result but one pair's. Have each of those members wait for the deadline with
`meet join run MEMBER --out /dev/null --timeout TIME`, repeated while that exits with 4. On four cores:

| Members, and numbers each | TIME | Closing, with no timeout | With it | Longest single command |
|-|-|-|-|-|
| 50, 2 million | 1s | 0.5 s | 5 s | 7 s |
| 52, 4 million | 1s | 0.9 s | 13 s | 15 s |
| 100, 10 million | 2s | 3.6 s | 81 s | 88 s |

- Right: the round closes about as fast as with no timeout, since nobody is frozen, and a command gives
  up at about its TIME. README.md says that "they give up waiting".
- Seen: the times above, with a draft of the verdict from every member at once. It happens when the
  timeouts run out during the closing. It needs no loop: 50 `arrive`s with 2 million numbers, and 10s for
  both `--deadline` and `--timeout`, took 3 to 4 s to close, against 0.4 s.

**3. A command from a removed barrier makes its folder again, and then the new run's `init` is refused.**
Close round 1 without pair 2. Run `mkfifo p; meet join run 2+ --out p &`, and a second later
`rm -r run; cat p`. Then `init` again. With 10 million numbers, a plain file for `--out` and `mv run old`
during the `join` did the same.
- Right: `join` exits with 1 and changes nothing, and `init` succeeds. This is how Limits says to start a
  new run.
- Seen: `join` exited with 1, but left `run/rounds/2`. `init` exited with 1: "a new barrier needs an empty
  folder". A paused `arrive`, `recall` or booking does it too. If `init` comes first, the empty folders
  appear in the new barrier, against rule 8, though I saw no harm from that.

**4. One upgraded member ends the older ones, even without `--aside-after`.** Build c024b64, from just
before that option. With it, make a barrier and leave `1+` waiting. Have today's `1-` close the round.
- Right: `1+` is told `kept`. Limits only asks for the newer version on a barrier with `--aside-after`.
- Seen: `1+` exited with 1, saying that the verdict "is damaged". It's sound, and it's the latest, which
  an operator must never remove. With the option, the older version calls `start` damaged, so it doesn't
  "wait for every pair" as Limits says.

**5. A member can be told that a closed round is still open.** With `--pairs 2 --quorum 1 --deadline 0s`,
pause `arrive run 1+ 1 in --out s --timeout 0s` by
`strace -e trace=getdents64 -e inject=getdents64:delay_exit=2s:when=10`. Meanwhile `1-` closes the round.
- Right: `kept 1`, as the round closed a second before the answer.
- Seen: "round 1 is still open" and exit code 4. Repeating the command gives `kept 1`, so it does little harm.

**6. demo/copy.sh refuses a folder that ends in a slash,** as a shell completes it. Run `copy.sh run/ 1+ 1`.
- Right: the same as for `run`.
- Seen: exit code 1, "--out can't be inside the barrier's folder".

### More known gaps, for the owner to decide
Each was tried, and could hurt a user.
- **Moving `rounds/N` away can give a round two averages,** as README.md warns. I froze a closer just
  before it saved, closed round 1 with an average of 5, moved `rounds/1`, closed round 2 and ran
  `clear run 1`. The closer then saved a second verdict, and was told `kept 1` with an average of 2.
- **A copy from the old run counts in the new one,** if it was computing while the whole folder was
  replaced. A copy.sh that began from 1000 arrived in a new run that began from 280. Both members were
  told `kept`, with an average of 552. Limits could say to stop every copy first.
- **README.md's line for archiving isn't safe to repeat,** though `clear` is. Once the verdict has gone,
  `meet show run 1 > archive/1 && meet clear run 1` empties `archive/1`, which was the only copy.
- **Anything in `closed/` that's named by a number passes for a verdict.** After `mkdir run/closed/2026`
  in round 2, `status` said `round 2027`, and `arrive` said that round 2 had closed.
