// When a round that lacks some members closes.
import server/scenarios { move_clock, read_file, wait }
import ./support/barriers { with_barrier }
import ./support/commands { are_waiting, expect_ends, start_waiters }

test "the deadline runs from the first result, and half a pair doesn't count" with scenarios {
  with_barrier(() => {
    wait(24h)
    lonely = start_waiters("2+", 1, "1000 1000")
    wait(5m)
    survivors = start_waiters("1+ 1- 3+ 3-", 1)
    wait(5m - 1ms)
    expect are_waiting(lonely + survivors)
    expect_ends(survivors, 0, "kept 1\nmembers 1+ 1- 3+ 3-\nnext 2\n")
    expect_ends(lonely, 3, "excluded 1\nmembers 1+ 1- 3+ 3-\nnext 2\n")
    expect read_file("state2+") == "1\n2\n"
    expect read_file("state1+") == "1\n2\n"
  })
}

test "with too few pairs, a round stays open until there are enough" with scenarios {
  with_barrier(() => {
    waiters = start_waiters("1+ 1- 2+", 1)
    wait(12m)
    expect are_waiting(waiters)
    expect waiters[0].stderr()
      == "meet: round 1 is past its deadline, with too few complete pairs\n"
    expect_ends(waiters + start_waiters("2-", 1), 0, "kept 1\nmembers 1+ 1- 2+ 2-\nnext 2\n")
  })
}

test "a clock that's set back doesn't hold the round open" with scenarios {
  with_barrier(() => {
    waiters = start_waiters("1+ 1- 2+ 2-", 1)
    wait(1m)
    move_clock(0s - 24h)
    wait(9m)
    expect_ends(waiters, 0, "kept 1\nmembers 1+ 1- 2+ 2-\nnext 2\n")
  })
}

test "a clock that jumps forward ends the deadline early, but not the need for a quorum"
    with scenarios {
  with_barrier(() => {
    waiters = start_waiters("1+ 1- 2+", 1)
    wait(1m)
    move_clock(24h * 365 * 100)
    wait(1s)
    expect are_waiting(waiters)
    expect_ends(waiters + start_waiters("2-", 1), 0, "kept 1\nmembers 1+ 1- 2+ 2-\nnext 2\n")
  })
}
