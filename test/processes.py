#!/usr/bin/env python3
"""Runs the built program as real processes, which are frozen and killed at random, and checks every
answer against exact arithmetic. Its arguments are added to the plan."""
import os
import random
import signal
import subprocess
import sys
import threading
import time
from concurrent.futures import ThreadPoolExecutor
from fractions import Fraction

PROGRAM = os.environ["PROGRAM"]
PAIRS, QUORUM, ROUNDS, SIZE = 5, 3, 25, 20
NAMES = [f"{pair}{sign}" for pair in range(1, PAIRS + 1) for sign in "+-"]
STARTING_STATE = [1.0] * SIZE

finished = threading.Event()  # Set once the last round has closed.
reports = []  # What each command that ran to its end was told.


def numbers_of(name, round):
    """A member's result. These differ for every member and round, so that a stale one would show."""
    rng = random.Random(f"{name} {round}")
    return [rng.uniform(-1, 1) * 10.0 ** rng.randint(-8, 8) for _ in range(SIZE)]


def as_text(values):
    return " ".join(map(repr, values))


def disturbed(rng, arguments, text=""):
    """Runs a command, and may freeze or kill it. Returns its exit code and output."""
    process = subprocess.Popen(
        [PROGRAM, *arguments, "--timeout", "2s"],
        stdin=subprocess.PIPE, stdout=subprocess.PIPE, stderr=subprocess.PIPE, text=True,
    )
    if rng.random() < 0.1:
        killer = threading.Timer(rng.uniform(0, 0.03), process.kill)
        killer.start()
    elif rng.random() < 0.1:
        process.send_signal(signal.SIGSTOP)
        time.sleep(rng.uniform(0, 0.6))
        process.send_signal(signal.SIGCONT)
    output, errors = process.communicate(text)
    assert process.returncode in (0, 3, 4, -signal.SIGKILL), (arguments, process.returncode, errors)
    return process.returncode, output


def live(name):
    """One copy of a model, which joins again whenever it has lost its place."""
    rng = random.Random(name)
    out = f"state{name}"
    round = None
    try:
        while not finished.is_set():
            if round is None:
                code, output = disturbed(rng, ["join", "run", name, "--out", out])
            else:
                arguments = ["arrive", "run", name, str(round), "-", "--out", out]
                code, output = disturbed(rng, arguments, as_text(numbers_of(name, round)))
            if code not in (0, 3):
                round = None
                continue
            lines = dict(line.split(" ", 1) for line in output.splitlines())
            if round is not None:
                assert lines["kept" if code == 0 else "excluded"] == str(round)
            with open(out) as state:
                reports.append((name, lines, [float(line) for line in state]))
            round = int(lines["next"])
            if round > ROUNDS:
                break
    finally:
        finished.set()


def show(round):
    lines = subprocess.check_output([PROGRAM, "show", "run", str(round)], text=True).splitlines()
    return lines[0].split()[1:], [float(line) for line in lines[1:]]


plan = ["--pairs", str(PAIRS), "--quorum", str(QUORUM), "--deadline", "200ms", *sys.argv[1:]]
subprocess.run([PROGRAM, "init", "run", "-", *plan], input=as_text(STARTING_STATE), text=True, check=True)
with ThreadPoolExecutor(len(NAMES)) as pool:
    list(pool.map(live, NAMES))

last_round = max(int(lines["next"]) for _, lines, _ in reports) - 1
assert last_round >= ROUNDS
members, averages = {}, {0: STARTING_STATE}
for round in range(1, last_round + 1):
    kept, averages[round] = show(round)
    members[round] = kept
    pairs = sorted({int(name[:-1]) for name in kept})
    assert kept == [f"{pair}{sign}" for pair in pairs for sign in "+-"] and len(pairs) >= QUORUM
    columns = zip(*(numbers_of(name, round) for name in kept))
    assert averages[round] == [float(sum(map(Fraction, column)) / len(kept)) for column in columns]

for name, lines, state in reports:
    assert state == averages[int(lines["next"]) - 1]
    if "members" in lines:
        round = int(lines.get("kept") or lines["excluded"])
        assert lines["members"].split() == members[round]
        assert ("kept" in lines) == (name in members[round])
        assert int(lines["next"]) == round + 1 if "kept" in lines else int(lines["next"]) > round

exclusions = sum("excluded" in lines for _, lines, _ in reports)
assert exclusions > 0
print(f"{last_round} rounds, {len(reports)} reports, {exclusions} exclusions")
