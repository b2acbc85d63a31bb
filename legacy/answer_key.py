"""The teacher's answer generator: a rank-sum test by the bell curve.

Usage: python3 answer_key.py EXERCISES.csv
"""
import csv
import math
import sys
from collections import namedtuple
from decimal import Decimal

Answer = namedtuple("Answer", "total p significant")


def ranks(values):
    """Ranks the values from 1. Of two equal values, the earlier gets the lower rank."""
    order = sorted(range(len(values)), key=lambda position: values[position])
    result = [0] * len(values)
    for rank, position in enumerate(order, start=1):
        result[position] = rank
    return result


def bell_curve_p(total, mean, variance, alternative):
    """The chance of a rank total this unusual, if totals followed a normal distribution."""
    z = (total - mean) / math.sqrt(variance)
    below = math.erfc(-z / math.sqrt(2)) / 2
    above = math.erfc(z / math.sqrt(2)) / 2
    return {"less": below, "greater": above, "two-sided": 2 * min(below, above)}[alternative]


def is_significant(p, alpha):
    return p <= float(alpha)


def answer(first, second, alternative, alpha):
    """Solves one exercise. The values and alpha are text, as they're written in the file."""
    m, n = len(first), len(second)
    total = sum(ranks([Decimal(value) for value in first + second])[:m])
    p = bell_curve_p(total, m * (m + n + 1) / 2, m * n * (m + n + 1) / 12, alternative)
    return Answer(total, p, is_significant(p, alpha))


def main(path):
    with open(path, newline="", encoding="utf-8-sig") as file:
        for row in csv.DictReader(file):
            key = answer(row["first"].split(), row["second"].split(), row["alternative"], row["alpha"])
            conclusion = "significant" if key.significant else "not significant"
            print(f"{row['name']}: rank total {key.total}, p = {key.p:.4f}, {conclusion}")


if __name__ == "__main__":
    if len(sys.argv) != 2:
        sys.exit(__doc__)
    main(sys.argv[1])
