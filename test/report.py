#!/usr/bin/env python3
"""Compares the built program's report with a list of every group, on random exercises."""
import random
import re
import sys
from collections import Counter
from fractions import Fraction
from math import comb

from harness import PROJECT, output
from model import decimal_text, exact_text, rankings, solve
from random_exercises import balanced_exercise, random_exercise, varied_exercise

GENERATOR = PROJECT / "legacy" / "answer_key.py"
LINE = re.compile(r"  (.+?) +rank total (\S+) +(.*significant) +p = (.*)")
VERDICTS = {
    (True, False): "CHANGED by ties",
    (False, True): "CHANGED by the approximation",
    (True, True): "CHANGED by ties or the approximation, either alone",
    (False, False): "CHANGED by ties and the approximation together",
}


def check(exercise, block, key_line):
    """Checks one exercise's part of the report, and returns its verdict."""
    first, second, alternative, alpha = exercise
    by_order, shared = rankings(first + second)
    groups = comb(len(shared), len(first))
    old_total, old_exact, old_curve = solve(by_order, len(first), alternative)
    new_total, new_exact, new_curve = solve(shared, len(first), alternative)
    old = old_curve <= float(alpha)
    shared_ranks_only, exact_count_only, new = (p <= Fraction(alpha) for p in (new_curve, old_exact, new_exact))

    verdict = "the conclusion stands" if old == new else VERDICTS[shared_ranks_only == new, exact_count_only == new]
    expected = [("old key", old_total, old, f"{old_curve:.4f}")]
    if old != new and len(set(shared)) < len(shared):
        expected.append(("shared ranks only", new_total, shared_ranks_only, decimal_text(Fraction(new_curve), alpha)))
        expected.append(("exact count only", old_total, exact_count_only, exact_text(old_exact, groups, alpha)))
    expected.append(("new answer", new_total, new, exact_text(new_exact, groups, alpha)))

    heading, *lines = block.splitlines()
    cells = [LINE.fullmatch(line).groups() for line in lines]
    actual = [(label, Fraction(total), conclusion == "significant", p) for label, total, conclusion, p in cells]

    # A reader who compares a line's decimal with alpha agrees with it. The key is only quoted.
    for label, _, is_significant, p in actual[1:]:
        assert (Fraction(p.split()[-1]) <= Fraction(alpha)) == is_significant, (exercise, block, label)

    sizes = f"sizes {len(first)} and {len(second)}"
    assert heading.endswith(f" ({sizes}, {alternative}, alpha {alpha}): {verdict}"), (exercise, block, verdict)
    assert actual == expected, (exercise, block, expected)
    _, total, conclusion, p = cells[0]
    assert key_line.endswith(f": rank total {total}, p = {p}, {conclusion}"), (block, key_line)
    return verdict


def new_answers(report):
    return [line.split() for line in report.splitlines() if line.startswith("  new answer")]


rng = random.Random(1)
exercises = [random_exercise(rng) for _ in range(1500)] + [varied_exercise(rng) for _ in range(1500)]
exercises += [balanced_exercise(rng) for _ in range(200)]
numbered = dict(enumerate(exercises))
report = output(numbered)
*blocks, summary = report.split("\n\n")
key_lines = output(numbered, program=[sys.executable, GENERATOR]).splitlines()

verdicts = [check(*parts) for parts in zip(exercises, blocks, key_lines, strict=True)]
assert set(VERDICTS.values()) <= set(verdicts), Counter(verdicts)
for label in "shared ranks only", "exact count only", "new answer":
    assert re.search(label + r".* = 0\.\d{5}", report), f"no {label} needed more than four places"
changed = [f"  {number}" for number, verdict in enumerate(verdicts) if verdict in VERDICTS.values()]
assert summary.splitlines() == [f"Changed: {len(changed):,} of {len(exercises):,} exercises", *changed]

for first, second, _, _ in exercises:
    rng.shuffle(first)
    rng.shuffle(second)
assert new_answers(output(numbered)) == new_answers(report)
