"""Draws exercises for the scripts. Each is a tuple of first, second, alternative and alpha."""
from decimal import Decimal

from model import rankings, solve


def random_exercise(rng):
    shift = rng.choice([-3, 3])
    first = [rng.randint(-3, 3) / 2 for _ in range(rng.randint(1, 6))]
    second = [(rng.randint(-3, 3) + shift) / 2 for _ in range(rng.randint(1, 6))]
    return first, second, rng.choice(["less", "greater", "two-sided"]), rng.choice(["0.05", "0.1"])


def spell(rng, units, places):
    """Writes units / 10 ** places in one of its many ways."""
    exponent = rng.choice([0, 0, rng.randint(-12, 12)])
    whole, _, decimals = f"{Decimal(abs(units)).scaleb(-places - exponent):f}".partition(".")
    whole = "0" * rng.randint(0, 2) + whole.lstrip("0")
    decimals = decimals.rstrip("0") + "0" * rng.randint(0, 2)
    sign = "-" if units < 0 else rng.choice(["", "+"] if units else ["", "+", "-"])
    text = f"{sign}{whole}.{decimals}" if decimals else sign + (whole or "0") + rng.choice(["", "."])
    return text + (rng.choice(["e{}", "E{:+03}"]).format(exponent) if exponent else "")


def varied_exercise(rng):
    """Spells each value in its own way, and often puts alpha at or next to a p-value."""
    first, second, alternative, _ = random_exercise(rng)
    offset = rng.choice([0, 0, 10**20])  # With this much added, floats would all tie.
    places = rng.randint(0, 22)
    first, second = ([spell(rng, int(2 * value) + offset, places) for value in sample] for sample in (first, second))

    _, exact, curve = solve(rng.choice(rankings(first + second)), len(first), alternative)
    places = rng.randint(1, 7)
    units = int(rng.choice([exact, exact, curve, curve, rng.random()]) * 10**places) + rng.randint(-1, 1)
    return first, second, alternative, spell(rng, min(max(units, 1), 10**places - 1), places)


def balanced_exercise(rng):
    """Has a bell curve p-value of exactly 0.5 or 1, and an alpha that a float may not tell from it."""
    first, _, alternative, _ = random_exercise(rng)
    places = rng.randint(14, 22)
    units = 10**places - 1 if alternative == "two-sided" else 10**places // 2 + rng.randint(-1, 1)
    return first, rng.sample(first, len(first)), alternative, spell(rng, units, places)


def many_totals(rng):
    """Has few ties, so that there are often about 30 totals or more, and any alpha."""
    first, second = ([rng.randint(0, 15) for _ in range(rng.randint(2, 6))] for _ in range(2))
    return first, second, rng.choice(["less", "greater", "two-sided"]), f"0.{rng.randint(1, 99):02}"
