#!/usr/bin/env python3
"""Runs real members, some of them slow, while two operators clear out each round as it closes."""
import os
import random
import threading
import time
from concurrent.futures import ThreadPoolExecutor

from support import live, meet, names_of

PAIRS, ROUNDS = 6, 100
NAMES = names_of(range(1, PAIRS + 1))

finished = threading.Event()  # Set once the last round has closed.
member_lists = {}  # What was first reported of each round.
cleared = set()


def run_briefly(arguments, text=""):
    """A member loses its place if it gives up waiting, or if the round that it arrives for is cleared."""
    ran = meet(f"{arguments} --timeout 1s", text)
    is_removed = arguments.startswith("arrive") and ran.returncode == 5 and "verdict has been removed" in ran.stderr
    return None if ran.returncode == 4 or is_removed else ran


def check(report):
    if report.round is not None:
        assert member_lists.setdefault(report.round, report.members) == report.members, report
    assert report.state == [report.next - 1], report


def run_member(name):
    """Its number is the round's, nudged by its sign."""
    rng = random.Random(name)

    def result_for(round):
        time.sleep(rng.uniform(0, 0.05) if rng.random() < 0.3 else 0)
        return str(round + int(name[-1] + "1"))

    live(name, ROUNDS, finished, run_briefly, result_for, check)


def operate(_):
    while not finished.is_set():
        if latest := max(map(int, os.listdir("run/closed")), default=0):
            clear(latest)


def clear(last):
    ran = meet(f"clear run {last}")
    assert ran.returncode == 0, ran
    rounds = [int(line.removeprefix("cleared ")) for line in ran.stdout.splitlines()]
    assert rounds == sorted(set(rounds)) and all(round <= last for round in rounds), ran
    cleared.update(rounds)


assert meet(f"init run - --pairs {PAIRS} --quorum 2 --deadline 20ms", "0").returncode == 0
with ThreadPoolExecutor(len(NAMES) + 2) as pool:
    jobs = [pool.submit(run_member, name) for name in NAMES] + [pool.submit(operate, i) for i in range(2)]
    for job in jobs:
        job.add_done_callback(lambda _: finished.set())
for job in jobs:
    job.result()

latest = max(map(int, os.listdir("run/closed")))
clear(latest)
assert latest >= ROUNDS and cleared == set(range(1, latest + 1))
assert os.listdir("run/closed") == [str(latest)]
assert set(os.listdir("run/rounds")) <= {str(latest + 1)}
