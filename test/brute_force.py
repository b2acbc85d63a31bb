#!/usr/bin/env python3
"""Compares the built program's report with a list of every group, on random exercises."""
import os
import random
import re
import subprocess
import sys
from collections import Counter
from fractions import Fraction
from itertools import combinations
from pathlib import Path
from statistics import NormalDist, mean, pvariance

GENERATOR = Path(__file__).resolve().parent.parent / "legacy" / "answer_key.py"
LINE = re.compile(r"  (.+?) +rank total (\S+) +(.*significant) +p = (\S+).*")
VERDICTS = {
    (True, False): "CHANGED by ties",
    (False, True): "CHANGED by the approximation",
    (True, True): "CHANGED by ties or the approximation, either alone",
    (False, False): "CHANGED by ties and the approximation together",
}


def random_exercise(rng):
    shift = rng.choice([-3, 3])
    first = [rng.randint(-3, 3) / 2 for _ in range(rng.randint(1, 6))]
    second = [(rng.randint(-3, 3) + shift) / 2 for _ in range(rng.randint(1, 6))]
    return first, second, rng.choice(["less", "greater", "two-sided"]), rng.choice(["0.05", "0.1"])


def run(command, exercises):
    rows = [
        f"{number},{' '.join(map(str, first))},{' '.join(map(str, second))},{alternative},{alpha}\n"
        for number, (first, second, alternative, alpha) in enumerate(exercises)
    ]
    Path("random.csv").write_text("name,first,second,alternative,alpha\n" + "".join(rows))
    return subprocess.run([*command, "random.csv"], check=True, capture_output=True, text=True).stdout


def solve(ranks, size, alternative):
    """Returns the first sample's total, its exact p-value and its p-value by the bell curve."""
    observed = sum(ranks[:size])
    totals = [sum(group) for group in combinations(ranks, size)]
    middle, spread = mean(totals), pvariance(totals) ** 0.5
    oddness = {"less": lambda t: middle - t, "greater": lambda t: t - middle, "two-sided": lambda t: abs(t - middle)}[alternative]
    exact = Fraction(sum(oddness(total) >= oddness(observed) for total in totals), len(totals))
    tails = 2 if alternative == "two-sided" else 1
    return observed, exact, tails * NormalDist().cdf(-oddness(observed) / spread) if spread else 1


def check(exercise, block, key_line):
    """Checks one exercise's part of the report, and returns its verdict."""
    first, second, alternative, alpha = exercise
    pool = first + second
    places = sorted(range(len(pool)), key=lambda at: (pool[at], at))
    by_order = [Fraction(places.index(at) + 1) for at in range(len(pool))]
    shared = [mean(rank for rank, other in zip(by_order, pool) if other == value) for value in pool]
    old_total, old_exact, old_curve = solve(by_order, len(first), alternative)
    new_total, new_exact, new_curve = solve(shared, len(first), alternative)
    old, ties_fixed, count_fixed, new = (p <= Fraction(alpha) for p in (old_curve, new_curve, old_exact, new_exact))

    verdict = "the conclusion stands" if old == new else VERDICTS[ties_fixed == new, count_fixed == new]
    expected = [("old key", old_total, old, f"{old_curve:.4f}")]
    if old != new and len(set(pool)) < len(pool):
        expected.append(("shared ranks only", new_total, ties_fixed, f"{new_curve:.4f}"))
        expected.append(("exact count only", old_total, count_fixed, old_exact))
    expected.append(("new answer", new_total, new, new_exact))

    heading, *lines = block.splitlines()
    cells = [LINE.fullmatch(line).groups() for line in lines]
    actual = [
        (label, Fraction(total), conclusion == "significant", Fraction(p) if "/" in p else p)
        for label, total, conclusion, p in cells
    ]
    assert heading.endswith(f"): {verdict}") and actual == expected, (exercise, block, verdict, expected)
    _, total, conclusion, p = cells[0]
    assert key_line.endswith(f": rank total {total}, p = {p}, {conclusion}"), (block, key_line)
    return verdict


def new_answers(report):
    return [line.split() for line in report.splitlines() if line.startswith("  new answer")]


rng = random.Random(1)
program = [os.environ["PROGRAM"]]
exercises = [random_exercise(rng) for _ in range(1500)]
report = run(program, exercises)
*blocks, summary = report.split("\n\n")
key_lines = run([sys.executable, GENERATOR], exercises).splitlines()

verdicts = [check(*parts) for parts in zip(exercises, blocks, key_lines, strict=True)]
assert set(VERDICTS.values()) <= set(verdicts), Counter(verdicts)
changed = [f"  {number}" for number, verdict in enumerate(verdicts) if verdict in VERDICTS.values()]
assert summary.splitlines() == [f"Changed: {len(changed):,} of {len(exercises):,} exercises", *changed]

for first, second, _, _ in exercises:
    rng.shuffle(first)
    rng.shuffle(second)
assert new_answers(run(program, exercises)) == new_answers(report)
