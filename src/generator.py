"""The Python side of generator.stet. It only passes calls on to the teacher's generator."""
import answer_key
from stet import Estimate, Key


def answer(first: str, second: str, alternative: str, alpha: str) -> Key:
    key = answer_key.answer(first.split(), second.split(), alternative, alpha)
    return Key(key.total, Estimate(key.p, key.significant))
