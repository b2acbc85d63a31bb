#!/usr/bin/env python3
"""Compares the built program's report with a list of every group, on random exercises."""
import os
import random
import re
import subprocess
import sys
from collections import Counter
from decimal import ROUND_HALF_UP, Decimal
from fractions import Fraction
from itertools import combinations, count
from math import comb
from pathlib import Path
from statistics import NormalDist, mean, pvariance

GENERATOR = Path(__file__).resolve().parent.parent / "legacy" / "answer_key.py"
LINE = re.compile(r"  (.+?) +rank total (\S+) +(.*significant) +p = (.*)")
VERDICTS = {
    (True, False): "CHANGED by ties",
    (False, True): "CHANGED by the approximation",
    (True, True): "CHANGED by ties or the approximation, either alone",
    (False, False): "CHANGED by ties and the approximation together",
}


def random_exercise(rng):
    shift = rng.choice([-3, 3])
    first = [rng.randint(-3, 3) / 2 for _ in range(rng.randint(1, 6))]
    second = [(rng.randint(-3, 3) + shift) / 2 for _ in range(rng.randint(1, 6))]
    return first, second, rng.choice(["less", "greater", "two-sided"]), rng.choice(["0.05", "0.1"])


def spell(rng, units, places):
    """Writes units / 10 ** places in one of its many ways."""
    exponent = rng.choice([0, 0, rng.randint(-12, 12)])
    whole, _, decimals = f"{Decimal(abs(units)).scaleb(-places - exponent):f}".partition(".")
    whole = "0" * rng.randint(0, 2) + whole.lstrip("0")
    decimals = decimals.rstrip("0") + "0" * rng.randint(0, 2)
    sign = "-" if units < 0 else rng.choice(["", "+"] if units else ["", "+", "-"])
    text = f"{sign}{whole}.{decimals}" if decimals else sign + (whole or "0") + rng.choice(["", "."])
    return text + (rng.choice(["e{}", "E{:+03}"]).format(exponent) if exponent else "")


def varied_exercise(rng):
    """Spells each value in its own way, and often puts alpha at or next to a p-value."""
    first, second, alternative, _ = random_exercise(rng)
    offset = rng.choice([0, 0, 10**20])  # With this much added, floats would all tie.
    places = rng.randint(0, 22)
    first, second = ([spell(rng, int(2 * value) + offset, places) for value in sample] for sample in (first, second))

    _, exact, curve = solve(rng.choice(rankings(first + second)), len(first), alternative)
    places = rng.randint(1, 7)
    units = int(rng.choice([exact, exact, curve, curve, rng.random()]) * 10**places) + rng.randint(-1, 1)
    return first, second, alternative, spell(rng, min(max(units, 1), 10**places - 1), places)


def balanced_exercise(rng):
    """Has a bell curve p-value of exactly 0.5 or 1, and an alpha that a float may not tell from it."""
    first, _, alternative, _ = random_exercise(rng)
    places = rng.randint(14, 22)
    units = 10**places - 1 if alternative == "two-sided" else 10**places // 2 + rng.randint(-1, 1)
    return first, rng.sample(first, len(first)), alternative, spell(rng, units, places)


def run(command, exercises):
    rows = [
        f"{number},{' '.join(map(str, first))},{' '.join(map(str, second))},{alternative},{alpha}\n"
        for number, (first, second, alternative, alpha) in enumerate(exercises)
    ]
    Path("random.csv").write_text("name,first,second,alternative,alpha\n" + "".join(rows))
    return subprocess.run([*command, "random.csv"], check=True, capture_output=True, text=True).stdout


def rankings(values):
    """Returns the ranks in input order, and the shared ranks."""
    pool = [Fraction(value) for value in values]
    places = sorted(range(len(pool)), key=lambda at: (pool[at], at))
    by_order = [Fraction(places.index(at) + 1) for at in range(len(pool))]
    shared = [mean(rank for rank, other in zip(by_order, pool) if other == value) for value in pool]
    return by_order, shared


def solve(ranks, size, alternative):
    """Returns the first sample's total, its exact p-value and its p-value by the bell curve."""
    observed = sum(ranks[:size])
    totals = [sum(group) for group in combinations(ranks, size)]
    middle, spread = mean(totals), pvariance(totals) ** 0.5
    oddness = {"less": lambda t: middle - t, "greater": lambda t: t - middle, "two-sided": lambda t: abs(t - middle)}[alternative]
    exact = Fraction(sum(oddness(total) >= oddness(observed) for total in totals), len(totals))
    tails = 2 if alternative == "two-sided" else 1
    return observed, exact, tails * NormalDist().cdf(-oddness(observed) / spread) if spread else 1


def decimal_text(p, alpha):
    for places in count(4):
        shown = (Decimal(p.numerator) / p.denominator).quantize(Decimal(10) ** -places, ROUND_HALF_UP)
        if shown > 0 and (shown <= Decimal(alpha)) == (p <= Fraction(alpha)):
            return f"{shown:f}"


def exact_text(p, groups, alpha):
    return f"{p * groups}/{groups} = {decimal_text(p, alpha)}"


def check(exercise, block, key_line):
    """Checks one exercise's part of the report, and returns its verdict."""
    first, second, alternative, alpha = exercise
    by_order, shared = rankings(first + second)
    groups = comb(len(shared), len(first))
    old_total, old_exact, old_curve = solve(by_order, len(first), alternative)
    new_total, new_exact, new_curve = solve(shared, len(first), alternative)
    old = old_curve <= float(alpha)
    ties_fixed, count_fixed, new = (p <= Fraction(alpha) for p in (new_curve, old_exact, new_exact))

    verdict = "the conclusion stands" if old == new else VERDICTS[ties_fixed == new, count_fixed == new]
    expected = [("old key", old_total, old, f"{old_curve:.4f}")]
    if old != new and len(set(shared)) < len(shared):
        expected.append(("shared ranks only", new_total, ties_fixed, decimal_text(Fraction(new_curve), alpha)))
        expected.append(("exact count only", old_total, count_fixed, exact_text(old_exact, groups, alpha)))
    expected.append(("new answer", new_total, new, exact_text(new_exact, groups, alpha)))

    heading, *lines = block.splitlines()
    cells = [LINE.fullmatch(line).groups() for line in lines]
    actual = [(label, Fraction(total), conclusion == "significant", p) for label, total, conclusion, p in cells]

    # A reader who compares a line's decimal with alpha agrees with it. The key is only quoted.
    for label, _, is_significant, p in actual[1:]:
        assert (Fraction(p.split()[-1]) <= Fraction(alpha)) == is_significant, (exercise, block, label)

    sizes = f"sizes {len(first)} and {len(second)}"
    assert heading.endswith(f" ({sizes}, {alternative}, alpha {alpha}): {verdict}"), (exercise, block, verdict)
    assert actual == expected, (exercise, block, expected)
    _, total, conclusion, p = cells[0]
    assert key_line.endswith(f": rank total {total}, p = {p}, {conclusion}"), (block, key_line)
    return verdict


def new_answers(report):
    return [line.split() for line in report.splitlines() if line.startswith("  new answer")]


def main():
    rng = random.Random(1)
    program = [os.environ["PROGRAM"]]
    exercises = [random_exercise(rng) for _ in range(1500)] + [varied_exercise(rng) for _ in range(1500)]
    exercises += [balanced_exercise(rng) for _ in range(200)]
    report = run(program, exercises)
    *blocks, summary = report.split("\n\n")
    key_lines = run([sys.executable, GENERATOR], exercises).splitlines()

    verdicts = [check(*parts) for parts in zip(exercises, blocks, key_lines, strict=True)]
    assert set(VERDICTS.values()) <= set(verdicts), Counter(verdicts)
    for label in "shared ranks only", "exact count only", "new answer":
        assert re.search(label + r".* = 0\.\d{5}", report), f"no {label} needed more than four places"
    changed = [f"  {number}" for number, verdict in enumerate(verdicts) if verdict in VERDICTS.values()]
    assert summary.splitlines() == [f"Changed: {len(changed):,} of {len(exercises):,} exercises", *changed]

    for first, second, _, _ in exercises:
        rng.shuffle(first)
        rng.shuffle(second)
    assert new_answers(run(program, exercises)) == new_answers(report)


if __name__ == "__main__":
    main()
