"""The Python side of generator.stet. It only passes calls on to the teacher's generator."""
import answer_key
from stet import Estimate, Key


def answer(first: str, second: str, alternative: str, alpha: str) -> Key:
    key = answer_key.answer(first.split(), second.split(), alternative, alpha)
    return Key(key.total, Estimate(key.p, key.significant))


def bell_curve(total: float, mean: float, variance: float, alternative: str, alpha: str) -> Estimate:
    p = answer_key.bell_curve_p(total, mean, variance, alternative)
    return Estimate(p, answer_key.is_significant(p, alpha))
