#!/usr/bin/env python3
"""Runs the built program as real processes, which are frozen and killed at random, and checks every
answer against exact arithmetic. Its arguments are added to the plan."""
import random
import signal
import subprocess
import sys
import threading
import time
from concurrent.futures import ThreadPoolExecutor
from fractions import Fraction
from functools import partial

from support import PROGRAM, live, names_of

PAIRS, QUORUM, ROUNDS, SIZE = 5, 3, 25, 20
NAMES = names_of(range(1, PAIRS + 1))
STARTING_STATE = [1.0] * SIZE

finished = threading.Event()  # Set once the last round has closed.
reports = []  # What each command that ran to its end was told.


def numbers_of(name, round):
    """A member's result. These differ for every member and round, so that a stale one would show."""
    rng = random.Random(f"{name} {round}")
    return [rng.uniform(-1, 1) * 10.0 ** rng.randint(-8, 8) for _ in range(SIZE)]


def as_text(values):
    return " ".join(map(repr, values))


def disturbed(rng, arguments, text=""):
    """Runs a command, and may freeze or kill it. Returns None if it was killed or gave up waiting."""
    process = subprocess.Popen(
        [PROGRAM, *arguments.split(), "--timeout", "2s"],
        stdin=subprocess.PIPE, stdout=subprocess.PIPE, stderr=subprocess.PIPE, text=True,
    )
    if rng.random() < 0.1:
        killer = threading.Timer(rng.uniform(0, 0.03), process.kill)
        killer.start()
    elif rng.random() < 0.1:
        process.send_signal(signal.SIGSTOP)
        time.sleep(rng.uniform(0, 0.6))
        process.send_signal(signal.SIGCONT)
    output, errors = process.communicate(text)
    assert process.returncode in (0, 3, 4, -signal.SIGKILL), (arguments, process.returncode, errors)
    if process.returncode not in (0, 3):
        return None
    return subprocess.CompletedProcess(arguments, process.returncode, output, errors)


def run_member(name):
    run = partial(disturbed, random.Random(name))
    live(name, ROUNDS, finished, run, lambda round: as_text(numbers_of(name, round)), reports.append)


def show(round):
    lines = subprocess.check_output([PROGRAM, "show", "run", str(round)], text=True).splitlines()
    return lines[0].split()[1:], [float(line) for line in lines[1:]]


plan = ["--pairs", str(PAIRS), "--quorum", str(QUORUM), "--deadline", "200ms", *sys.argv[1:]]
subprocess.run([PROGRAM, "init", "run", "-", *plan], input=as_text(STARTING_STATE), text=True, check=True)
with ThreadPoolExecutor(len(NAMES)) as pool:
    list(pool.map(run_member, NAMES))

last_round = max(report.next for report in reports) - 1
assert last_round >= ROUNDS
members, averages = {}, {0: STARTING_STATE}
for round in range(1, last_round + 1):
    kept, averages[round] = show(round)
    members[round] = kept
    pairs = sorted({int(name[:-1]) for name in kept})
    assert kept == names_of(pairs) and len(pairs) >= QUORUM
    columns = zip(*(numbers_of(name, round) for name in kept))
    assert averages[round] == [float(sum(map(Fraction, column)) / len(kept)) for column in columns]

for report in reports:
    assert report.state == averages[report.next - 1]
    if report.round is not None:
        assert report.members == members[report.round]
        assert report.is_kept == (report.name in report.members)
        assert report.next == report.round + 1 if report.is_kept else report.next > report.round

exclusions = sum(report.round is not None and not report.is_kept for report in reports)
assert exclusions > 0
print(f"{last_round} rounds, {len(reports)} reports, {exclusions} exclusions")
