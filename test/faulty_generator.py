#!/usr/bin/env python3
"""Builds the program around a faulty generator, since a fake in Stet can't exit or return the wrong type."""
import shutil
import subprocess
from pathlib import Path

from harness import PROJECT, run

NOT_A_PROBABILITY = "gave the p-value {}, which isn't from 0 to 1"
CRASHED = "crashed, or gave an answer of the wrong type"

# What the generator does in place of working out a p-value, and what the teacher is told.
FAULTS = [
    ("1.5", NOT_A_PROBABILITY.format("1.5")),
    ("-1", NOT_A_PROBABILITY.format("-1")),
    ("math.nan", NOT_A_PROBABILITY.format("NaN")),
    ("1 / 0", "failed: ZeroDivisionError: division by zero"),
    ("'< 0.05'", CRASHED),
    ("None", CRASHED),
    ("sys.exit(0)", CRASHED),
    ("os._exit(0)", CRASHED),
]

# An alpha such as 0.0513 asks for fault 3 in the key, and 0.0523 asks for it in the trial.
PATCH = f"""
import os
faults = {[code for code, _ in FAULTS]}
sound_answer, sound_bell_curve_p = answer, bell_curve_p

def is_significant(p, alpha):
    return isinstance(p, float) and p <= float(alpha)

def answer(first, second, alternative, alpha):
    global bell_curve_p
    def faulty_p(*_):
        return eval(faults[int(alpha[-1])])
    bell_curve_p = faulty_p if alpha.startswith("0.051") else sound_bell_curve_p
    key = sound_answer(first, second, alternative, alpha)
    bell_curve_p = faulty_p
    return key
"""

BEFORE = """\
Before (sizes 1 and 1, less, alpha 0.1): the conclusion stands
  old key     rank total 1  not significant  p = 0.1587
  new answer  rank total 1  not significant  p = 1/2 = 0.5000

"""


def build(patch):
    Path("legacy/answer_key.py").write_text((PROJECT / "legacy/answer_key.py").read_text() + patch)
    process = subprocess.run(["stet", "build", "src/main.stet", "--dev", "-o", "faulty"], capture_output=True, text=True)
    assert process.returncode == 0, process.stderr


def around_quiz(alpha):
    """Puts an exercise with ties between two that need no trials."""
    untied = [1], [2], "less", "0.1"
    return {"Before": untied, "Quiz": ([6, 3, 5, 6, 7], [9, 6, 7, 6, 6, 7], "less", alpha), "After": untied}


def outcome(exercises, *options):
    process = run(exercises, *options, program=["./faulty"], piped=True)

    # After a crash, the lines above the last are the runtime's own account of it.
    return process.returncode, process.stdout, process.stderr.splitlines()[-1:]


def check(exercises, report, message):
    assert outcome(exercises) == (3, report, [message]), (exercises, outcome(exercises))
    assert outcome(exercises, "--worked", "--changed") == (3, "", [message]), exercises
    exit_code, keys, errors = outcome(exercises, "--worked")
    assert (exit_code, keys.count("Answer:"), errors) == (0, 3, []), exercises


for folder in "src", "legacy":
    shutil.copytree(PROJECT / folder, folder)
for file in "package.stet", "requirements.txt":
    shutil.copyfile(PROJECT / file, file)

build(PATCH)
for stage in 1, 2:
    for number, (_, problem) in enumerate(FAULTS):
        check(around_quiz(f"0.05{stage}{number}"), BEFORE, f"recheck: Quiz: the old generator {problem}")

# This generator exits as it's loaded.
build("sys.exit(0)")
check(around_quiz("0.05"), "", f"recheck: Before: the old generator {CRASHED}")
