#!/usr/bin/env python3
"""Has 50 members repeat a short timeout while a large round closes, and counts how many of them work
out the average. Unlike the time that it takes, that hardly depends on the machine."""
import json
import os
import time
from concurrent.futures import ThreadPoolExecutor

from support import meet, names_of

SIZE, PATIENCE = 2_000_000, 5
NAMES = names_of(range(1, 26))


def wait(name):
    for _ in range(120):
        ran = meet(f"join run {name} --out /dev/null --timeout 1s")
        if ran.returncode != 4:
            break
    assert ran.returncode == 0 and ran.stdout.startswith("kept 1\n"), ran


assert meet("init run - --pairs 26 --quorum 1 --deadline 3s", "0 " * SIZE).returncode == 0
os.mkdir("run/rounds/1")
for name in NAMES:
    with open(f"run/rounds/1/{name}.result", "w") as result:
        print(json.dumps({"round": 1, "member": name}), file=result)
        result.truncate(result.tell() + 8 * SIZE)

assert meet("join run 1+ --out /dev/null --timeout 0s").returncode == 4  # This starts the clock.
deadline = time.monotonic() + 3
drafts = set()
with ThreadPoolExecutor(len(NAMES)) as pool:
    jobs = [pool.submit(wait, name) for name in NAMES]
    while not os.path.exists("run/closed/1") and not any(job.done() for job in jobs):
        drafts.update(name for name in os.listdir("run/rounds/1") if name.startswith("draft-"))
        time.sleep(0.02)
    late = time.monotonic() - deadline
for job in jobs:
    job.result()

print(f"closed {late:.1f} s after the deadline, with {len(drafts)} closers")
assert len(drafts) <= 1 + (late + 1) // PATIENCE
