#!/usr/bin/env python3
"""Pastes the README's examples into a shell in order, and expects the output that's shown after each."""
import os
import re
import subprocess
from pathlib import Path

from support import PROGRAM

readme = (Path(__file__).parent.parent / "README.md").read_text()
examples = re.findall(r"```sh\n(.*?)```\n(?:```text\n(.*?)```)?", readme, re.DOTALL)

# This stands in for the README's first lines, which build the program.
os.mkdir("bin")
os.symlink(os.path.abspath(PROGRAM), "bin/meet")
os.environ["PATH"] = os.path.abspath("bin") + os.pathsep + os.environ["PATH"]


def paste(commands):
    return subprocess.run(["sh", "-c", commands], text=True, capture_output=True, timeout=120)


for commands, output in examples:
    ran = paste(commands)
    assert ran.returncode == 0 and ran.stdout == output, ran

[archiving] = [commands for commands, _ in examples if "meet clear" in commands]
assert paste(archiving).returncode == 0
assert Path("archive/1").read_text() == "members 1+ 1- 2+ 2-\n281\n6\n"
