"""The Python side of generator.stet. It only passes calls on to the teacher's generator.

Each call imports the generator itself. This file is loaded before main starts, so an import at
the top would let a generator that can't load stop even --worked, which doesn't need it.
"""
from stet import RawKey


def answer(first: str, second: str, alternative: str, alpha: str) -> RawKey:
    import answer_key

    key = answer_key.answer(first.split(), second.split(), alternative, alpha)
    return RawKey(key.total, key.p, key.significant)


def bell_curve(total: float, mean: float, variance: float, alternative: str) -> float:
    import answer_key

    return answer_key.bell_curve_p(total, mean, variance, alternative)
