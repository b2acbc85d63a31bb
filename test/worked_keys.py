#!/usr/bin/env python3
"""Compares the built program's worked keys with ones written from every split, on random exercises."""
import random
import re
from collections import Counter
from decimal import Context, Decimal
from fractions import Fraction
from itertools import combinations, groupby

from harness import output
from model import exact_text, rankings
from random_exercises import many_totals, random_exercise, varied_exercise


def plain(number):
    context = Context(prec=100)
    return f"{context.divide(Decimal(number.numerator), number.denominator).normalize(context):f}"


def span(lowest, highest):
    return plain(lowest) if lowest == highest else f"{plain(lowest)} to {plain(highest)}"


def table(rows):
    widths = [max(len(str(cell)) for cell in column) for column in zip(*rows)]
    return ["  ".join(str(cell).ljust(width) for cell, width in zip(row, widths)).rstrip() for row in rows]


def value_rows(first, second, as_written):
    pool = sorted(map(Fraction, first + second))
    for value in sorted(set(pool)):
        places = [place for place, other in enumerate(pool, 1) if other == value]
        rank = Fraction(sum(places), len(places))
        in_first, in_second = ([str(typed) for typed in sample if Fraction(typed) == value] for sample in (first, second))
        finest = min(in_first or in_second, key=lambda text: (Decimal(text).as_tuple().exponent, text))
        yield finest if as_written else plain(value), len(in_first), len(in_second), span(places[0], places[-1]), plain(rank)


def worked_key(name, first, second, alternative, alpha, as_written=False):
    _, ranks = rankings(first + second)
    own = sorted(ranks[: len(first)])
    observed = sum(own)
    groups = Counter(sum(group) for group in combinations(ranks, len(first)))
    totals, count = sorted(groups), groups.total()
    middle = sum(total * groups[total] for total in totals) / count
    oddness = {t: {"less": -t, "greater": t, "two-sided": abs(t - middle)}[alternative] for t in totals}
    p = {t: Fraction(sum(groups[other] for other in totals if oddness[other] >= oddness[t]), count) for t in totals}
    significant = [total for total in totals if p[total] <= Fraction(alpha)]

    def marks(total):
        counted = "observed" if total == observed else "yes" if oddness[total] >= oddness[observed] else "no"
        return counted, "yes" if total in significant else "no"

    runs = [list(run) for _, run in groupby(totals, marks if len(totals) > 30 else None)]
    rows = [(span(run[0], run[-1]), sum(groups[total] for total in run), *marks(run[0])) for run in runs]

    low = [t for t in significant if alternative == "less" or (alternative == "two-sided" and t < middle)]
    high = [t for t in significant if t not in low]
    sides = [f"{plain(t)} or less" for t in low[-1:]] + [f"{plain(t)} or more" for t in high[:1]]
    size = Fraction(sum(groups[total] for total in significant), count)
    assert size <= Fraction(alpha)
    label, share = ("True size", size) if significant else ("Smallest possible p", min(p.values()))
    conclusion = "significant" if observed in significant else "not significant"

    lines = [
        *table([("value", "first", "second", "places", "rank"), *value_rows(first, second, as_written)]),
        "Rank total: " + " + ".join(map(plain, own)) + (f" = {plain(observed)}" if len(own) > 1 else ""),
        f"Groups: {count}, with average total {plain(middle)}",
        *table([("total", "groups", "counted", "significant"), *rows]),
        f"Significant totals: {', '.join(sides) or 'none'}",
        f"{label}: {exact_text(share, count, alpha)}",
        f"Answer: {conclusion}, p = {exact_text(p[observed], count, alpha)}",
    ]
    return f"{name} ({alternative}, alpha {alpha})\n" + "".join(f"  {line}\n" for line in lines)


def check_keys(printed, keys):
    for actual, expected in zip(re.split(r"(?<=\n)\n", printed), keys, strict=True):
        assert actual == expected, f"\n{actual}\n{expected}"


rng = random.Random(2)
exercises = [draw(rng) for draw in (random_exercise, varied_exercise, many_totals) for _ in range(400)]
numbered = dict(enumerate(exercises))
keys = [worked_key(number, *exercise) for number, exercise in enumerate(exercises)]
written_keys = [worked_key(number, *exercise, as_written=True) for number, exercise in enumerate(exercises)]
check_keys(output(numbered, "--worked"), keys)
check_keys(output(numbered, "--worked", "--as-written"), written_keys)

*blocks, summary = output(numbered).split("\n\n")
for block, key in zip(blocks, keys, strict=True):
    conclusion, p = re.search(r"new answer +rank total \S+ +(.*significant) +(p = .*)", block).groups()
    assert key.endswith(f"  Answer: {conclusion}, {p}\n"), (block, key)

changed = [number for number, block in enumerate(blocks) if "CHANGED" in block]
assert 0 < len(changed) < len(exercises)
assert output(numbered, "--changed") == "".join(f"{blocks[number]}\n\n" for number in changed) + summary
assert output(numbered, "--changed", "--worked") == "\n".join(keys[number] for number in changed)
check_keys(output(numbered, "--changed", "--as-written", "--worked"), [written_keys[number] for number in changed])

for first, second, _, _ in exercises:
    rng.shuffle(first)
    rng.shuffle(second)
check_keys(output(numbered, "--worked"), keys)
check_keys(output(numbered, "--worked", "--as-written"), written_keys)
