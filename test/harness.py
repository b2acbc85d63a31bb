"""Writes a file of exercises, and runs a program on it.

`exercises` maps each name to a tuple of first, second, alternative and alpha.
"""
import os
import subprocess
from pathlib import Path

PROJECT = Path(__file__).resolve().parent.parent


def csv_text(exercises):
    rows = [
        f"{name},{' '.join(map(str, first))},{' '.join(map(str, second))},{alternative},{alpha}\n"
        for name, (first, second, alternative, alpha) in exercises.items()
    ]
    return "name,first,second,alternative,alpha\n" + "".join(rows)


def run(exercises, *options, program=None, piped=False):
    """Runs the built program, or another command, and returns the finished process.

    The exercises are passed in a file, or on standard input if `piped` is set.
    """
    command = [*(program or [os.environ["PROGRAM"]]), *options]
    if piped:
        return subprocess.run(command, input=csv_text(exercises), capture_output=True, text=True)
    Path("input.csv").write_text(csv_text(exercises))
    return subprocess.run([*command, "input.csv"], capture_output=True, text=True)


def output(exercises, *options, **settings):
    """Returns what a run printed. The run has to succeed."""
    process = run(exercises, *options, **settings)
    assert process.returncode == 0, (process.returncode, process.stderr)
    return process.stdout
