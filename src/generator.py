"""The Python side of generator.stet. It only passes calls on to the teacher's generator."""
import answer_key
from stet import RawEstimate, RawKey


def answer(first: str, second: str, alternative: str, alpha: str) -> RawKey:
    key = answer_key.answer(first.split(), second.split(), alternative, alpha)
    return RawKey(key.total, RawEstimate(key.p, key.significant))


def bell_curve(total: float, mean: float, variance: float, alternative: str, alpha: str) -> RawEstimate:
    p = answer_key.bell_curve_p(total, mean, variance, alternative)
    return RawEstimate(p, answer_key.is_significant(p, alpha))
