"""What the Python scripts here share. It isn't a test itself."""
import os
import subprocess
from dataclasses import dataclass

PROGRAM = os.environ["PROGRAM"]


def names_of(pairs):
    """Both members of each of these pairs."""
    return [f"{pair}{sign}" for pair in pairs for sign in "+-"]


def meet(arguments, text=""):
    return subprocess.run([PROGRAM, *arguments.split()], input=text, text=True, capture_output=True)


@dataclass
class Report:
    """What `join` or `arrive` told a member. Until a round has closed, `round` is None."""

    name: str
    next: int
    state: list
    round: int | None = None
    is_kept: bool = False
    members: list | None = None


def read_report(name, output, state_file):
    lines = dict(line.split(" ", 1) for line in output.splitlines())
    with open(state_file) as state:
        report = Report(name, int(lines.pop("next")), [float(line) for line in state])
    if lines:
        report.is_kept = "kept" in lines
        report.round = int(lines["kept" if report.is_kept else "excluded"])
        report.members = lines["members"].split(" ")
    return report


def live(name, last_round, finished, run, result_for, on_report):
    """One copy of a model in the barrier `run`, which joins again whenever it has lost its place.

    `run` is like `meet`, but returns None if the member has lost its place. `result_for` returns a
    round's numbers as text. The first copy to end, for any reason, sets `finished` to stop the rest.
    """
    out = f"state{name}"
    round = None
    try:
        while not finished.is_set():
            if round is None:
                ran = run(f"join run {name} --out {out}")
            else:
                ran = run(f"arrive run {name} {round} - --out {out}", result_for(round))
            if ran is None:
                round = None
                continue
            assert ran.returncode in (0, 3), ran
            report = read_report(name, ran.stdout, out)
            if round is not None:
                assert report.round == round and report.is_kept == (ran.returncode == 0), ran
            on_report(report)
            round = report.next
            if round > last_round:
                break
    finally:
        finished.set()
