"""Solves an exercise the slow way, from a list of every group, for the scripts to compare with."""
from decimal import ROUND_HALF_UP, Decimal
from fractions import Fraction
from itertools import combinations, count
from statistics import NormalDist, mean, pvariance


def rankings(values):
    """Returns the ranks in input order, and the shared ranks."""
    pool = [Fraction(value) for value in values]
    places = sorted(range(len(pool)), key=lambda at: (pool[at], at))
    by_order = [Fraction(places.index(at) + 1) for at in range(len(pool))]
    shared = [mean(rank for rank, other in zip(by_order, pool) if other == value) for value in pool]
    return by_order, shared


def solve(ranks, size, alternative):
    """Returns the first sample's total, its exact p-value and its p-value by the bell curve."""
    observed = sum(ranks[:size])
    totals = [sum(group) for group in combinations(ranks, size)]
    middle, spread = mean(totals), pvariance(totals) ** 0.5
    oddness = {"less": lambda t: middle - t, "greater": lambda t: t - middle, "two-sided": lambda t: abs(t - middle)}[alternative]
    exact = Fraction(sum(oddness(total) >= oddness(observed) for total in totals), len(totals))
    tails = 2 if alternative == "two-sided" else 1
    return observed, exact, tails * NormalDist().cdf(-oddness(observed) / spread) if spread else 1


def decimal_text(p, alpha):
    for places in count(4):
        shown = (Decimal(p.numerator) / p.denominator).quantize(Decimal(10) ** -places, ROUND_HALF_UP)
        if shown > 0 and (shown <= Decimal(alpha)) == (p <= Fraction(alpha)):
            return f"{shown:f}"


def exact_text(p, groups, alpha):
    return f"{p * groups}/{groups} = {decimal_text(p, alpha)}"
