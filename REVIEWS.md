# Reviews

## 2027-01-09, at ea49250

Tried on the built program:
- `clear` with odd ROUNDs, links, names that aren't UTF-8, a tree 3,000 deep and files that can't be
  removed; `show` to a full disk; odd `--out`s, deadlines and number text; signals; files cut short.
- 100,000 averages against exact fractions, from subnormals to the largest double. All kept rule 5.
- 130 million numbers, 200,000 pairs and 100,000 rounds.
- 926 rounds of ten members that were frozen and killed at random, beside two `clear`s and `recall`.
  Every member list, average and state agreed.

### Bugs, worst first

**1. A new run that's started as README.md says isn't told from the old one, and can be wiped.**
At this commit, Limits says "To start a new run in the same place, remove the folders `closed` and
`rounds`". Below, *restart* is `rm -r run/closed run/rounds` and then the same `init` again, which
exits with 0. (With another state, `init` refuses, so that recipe can't start such a run at all.)

- Close 5 rounds. Start `clear run 4`, and freeze it just after it has read the latest verdict:
  `strace -e trace=fsync -e inject=fsync:delay_exit=3s:when=2 meet clear run 4`. Meanwhile restart,
  close 2 rounds and leave a result for round 3.
  - Right: the old `clear` stops with exit code 1 and removes nothing (rule 8), as it does if all of
    `run` was removed. This is the very harm that the recipe says it prevents.
  - Seen: `cleared 1`, `cleared 2`, `cleared 3` and exit code 0. The new run lost every verdict, the
    latest included, and the open round's result. `join` then said `next 1`.
- With `--pairs 2 --quorum 1 --deadline 3s`, leave `echo 999 | meet arrive run 1+ 1 - --out old`
  waiting for 3.5 s, and restart. Then `1+` and `1-` arrive with 282, and `2+` 1.2 s later. Nothing has
  to be frozen.
  - Right: the old waiter exits with 1 (rule 8), and the new round stays open for 3 s (rule 3).
  - Seen: the new round closed after 0.5 s, and `2+` was `excluded`. The old waiter was told `kept 1`,
    with exit code 0 and the new run's 282, though its 999 never counted.
- With `--aside-after 1`, let round 1 leave out pair 2, book both members, and restart. Let the new
  round 1 leave out pair 2.
  - Right: `status` says `aside 2+` and `aside 2-`, as nobody has booked in this run.
  - Seen: both are `booked`, and the pair is called back to round 3.

**2. `clear` takes minutes, and all the processors, when members are waiting.** Make a barrier of 25
pairs with N closed rounds of one number each (a script wrote the verdicts, and empty rounds' folders).
Leave 48 members waiting in the open round, and run `clear run N`.

| N | With nobody waiting | With 48 waiting |
|-|-|-|
| 3,000 | 0.1 s | 16 s |
| 20,000 | 0.8 s | stopped after 400 s, at round 16,785 |
| 100,000 | 27 s | stopped after 330 s, at round 9,793 |

- Right: seconds. The ticket says that it "can be run while members are at work, and doesn't wait for
  them", and README.md gives 13 seconds for 100,000 rounds.
- Seen: the times above. All four cores were about 95% busy, though `clear` itself used 6 s of the 400.

**3. A `start` that's cut short is handed out as the starting state.** Run
`seq 10000 | meet init run - --pairs 2 --quorum 1 --deadline 10s`, `truncate -s 4096 run/start` and
`meet join run 1+ --out s`. Any cut between two numbers does the same.
- Right: exit code 1, saying that `run/start` is damaged, as for a result or a verdict. NOTES.md says
  "A damaged file stops each command that needs it, with its name."
- Seen: `next 1`, exit code 0, no warning, and 505 numbers in `s`. With a state of 4 numbers cut to 2,
  a whole result was refused ("expected 2 numbers, but found 4"), and the round closed on short ones.

**4. The loop in demo/copy.sh loses a straggler for good once `clear` is used.** With
`--pairs 3 --quorum 2 --deadline 200ms`, run `copy.sh run MEMBER 12` for five members, and
`copy.sh run 3- 12 2`. After 1 s, run `clear run 2`.
- Right: `3-` gets a restart state and goes on (SPEC.md, rule 6). README.md calls this script "the loop
  to put around a real model", and says to clear while members are at work.
- Seen: `arrive` said that the member has to join, and the script ended with exit code 1. Pair 3 never
  came back. That refusal has the same exit code as any failure.

**5. A link in place of the last round's folder keeps the next round from closing.** Close round 1, run
`mv run/rounds/1 arch; ln -s ../../arch run/rounds/1`, and have everyone arrive for round 2.
- Right: round 2 closes, as it does with no `rounds/1` at all. README.md speaks of moving that folder,
  and NOTES.md of its being a link.
- Seen: the closer exits with 1, with `"run/rounds/1": access is denied` and advice to edit
  package.stet. The round stayed open until `clear run 1` had removed the link.

**6. `status` can name a long-closed round as the open one, even if verdicts go oldest first.** With
1,201 rounds closed, freeze `status` in its listing of `closed/`:
`strace -e trace=getdents64 -e inject=getdents64:delay_exit=2s:when=3 meet status run`. Meanwhile close
round 1202, and run `clear run 1201`.
- Right: `round 1202` or `round 1203`. README.md gives clearing oldest first as the cure for this.
- Seen: `round 1199`. Two of six such tries gave an old round, as it depends on the listing's order.

### Known gaps, for the owner to decide
README.md or NOTES.md names each of these. Each was tried, and could hurt a user.
- **`clear` keeps the latest verdict,** against the ticket's words. That looks right: with that verdict
  then removed by hand, a run at round 4 silently went back to round 1 and its starting state.
- **One damaged result ends every waiter** with exit code 1, even when the sound pairs make a quorum.
  Should its pair be left behind instead?
- **Nothing has a checksum.** One changed byte turned a verdict's 1 into 65536, which `show` printed
  with exit code 0. Input that's cut off inside its last number counts too.
- **Closing a round removes anyone's `draft-…` file** from the folder of the round before, such as
  `draft-notes.txt`. A folder `draft-paper` with something in it keeps the round from closing.
- **A straggler's old numbers count in the next round** if it sends them again after being excluded.
- **If the active members all die between rounds, a pair that's fully booked waits on,** though it
  would make a quorum. It takes a `recall`.
- **Clearing can refuse a member that was kept, or is booked,** if its verdict goes before it has had
  its answer. It has to `join`, which bug 4's loop doesn't do.
