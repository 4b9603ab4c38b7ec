#!/usr/bin/env python3
"""Runs real members, some of them slow, while two operators clear out each round as it closes."""
import os
import random
import subprocess
import threading
import time
from concurrent.futures import ThreadPoolExecutor

PROGRAM = os.environ["PROGRAM"]
PAIRS, ROUNDS = 6, 100
NAMES = [f"{pair}{sign}" for pair in range(1, PAIRS + 1) for sign in "+-"]

finished = threading.Event()  # Set once the last round has closed.
member_lists = {}  # What was first reported of each round.
cleared = set()


def meet(arguments, text=""):
    return subprocess.run([PROGRAM, *arguments.split()], input=text, text=True, capture_output=True)


def live(name):
    """One copy of a model, whose number is the round's, nudged by its sign."""
    rng = random.Random(name)
    options = f"--out state{name} --timeout 1s"
    round = None
    while not finished.is_set():
        if round is None:
            ran = meet(f"join run {name} {options}")
        else:
            time.sleep(rng.uniform(0, 0.05) if rng.random() < 0.3 else 0)
            ran = meet(f"arrive run {name} {round} - {options}", str(round + int(name[-1] + "1")))
        is_removed = round is not None and ran.returncode == 5 and "verdict has been removed" in ran.stderr
        if ran.returncode == 4 or is_removed:
            round = None
            continue
        assert ran.returncode in (0, 3), ran
        lines = dict(line.split(" ", 1) for line in ran.stdout.splitlines())
        if "members" in lines:
            told = int(lines.get("kept") or lines["excluded"])
            assert member_lists.setdefault(told, lines["members"]) == lines["members"], ran
        round = int(lines["next"])
        with open(f"state{name}") as state:
            assert float(state.read()) == round - 1, ran
        if round > ROUNDS:
            break


def operate(_):
    while not finished.is_set():
        if latest := max(map(int, os.listdir("run/closed")), default=0):
            clear(latest)


def clear(last):
    ran = meet(f"clear run {last}")
    assert ran.returncode == 0, ran
    rounds = [int(line.removeprefix("cleared ")) for line in ran.stdout.splitlines()]
    assert rounds == sorted(set(rounds)) and all(round <= last for round in rounds), ran
    cleared.update(rounds)


assert meet(f"init run - --pairs {PAIRS} --quorum 2 --deadline 20ms", "0").returncode == 0
with ThreadPoolExecutor(len(NAMES) + 2) as pool:
    jobs = [pool.submit(live, name) for name in NAMES] + [pool.submit(operate, i) for i in range(2)]
    for job in jobs:
        job.add_done_callback(lambda _: finished.set())
for job in jobs:
    job.result()

latest = max(map(int, os.listdir("run/closed")))
clear(latest)
assert latest >= ROUNDS and cleared == set(range(1, latest + 1))
assert os.listdir("run/closed") == [str(latest)]
assert set(os.listdir("run/rounds")) <= {str(latest + 1)}
