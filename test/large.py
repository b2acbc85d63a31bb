#!/usr/bin/env python3
"""Runs the built program on samples that are too large to list every group of."""
import re
from math import comb

from harness import output


def exact_p(first, second, alternative):
    exercises = {"large": (first, second, alternative, "0.05")}
    report = output(exercises, piped=True)
    assert report.startswith(f"large (sizes {len(first)} and {len(second)}, "), report
    unusual, count = map(int, re.search(r"new answer.* p = (\d+)/(\d+)", report).groups())

    key = output(exercises, "--worked", piped=True)
    rows = re.findall(r"(\d+) +(observed|yes|no) +(?:yes|no)\n", key)
    assert sum(int(groups) for groups, _ in rows) == count
    assert sum(int(groups) for groups, counted in rows if counted != "no") == unusual
    assert f" p = {unusual}/{count} = " in key.splitlines()[-1]
    return unusual, count


assert exact_p(range(100), range(100, 200), "two-sided") == (2, comb(200, 100))
assert exact_p(range(3, 1003), range(3), "greater") == (1, comb(1003, 3))

# With only two values, the test is Fisher's exact test, which has a formula.
fisher = sum(comb(105, ones) * comb(95, 100 - ones) for ones in range(60, 101))
assert exact_p([1] * 60 + [0] * 40, [1] * 45 + [0] * 55, "greater") == (fisher, comb(200, 100))

# The bell curve's p-value is too small for a float in the first of these, and nearly so in the second.
lopsided = {"One": ([1], [2] * 1600, "two-sided", "0.05"), "Fewer": ([1], [2] * 1400, "two-sided", "0.05")}
assert output(lopsided, "--changed", piped=True) == """\
One (sizes 1 and 1600, two-sided, alpha 0.05): CHANGED by ties or the approximation, either alone
  old key            rank total 1  not significant  p = 0.0835
  shared ranks only  rank total 1  significant      p < 1e-12
  exact count only   rank total 1  significant      p = 2/1601 = 0.0012
  new answer         rank total 1  significant      p = 1/1601 = 0.0006

Fewer (sizes 1 and 1400, two-sided, alpha 0.05): CHANGED by ties or the approximation, either alone
  old key            rank total 1  not significant  p = 0.0835
  shared ranks only  rank total 1  significant      p < 1e-12
  exact count only   rank total 1  significant      p = 2/1401 = 0.0014
  new answer         rank total 1  significant      p = 1/1401 = 0.0007

Changed: 2 of 2 exercises
  One
  Fewer
"""
