"""Writes a file of exercises, and runs a program on it."""
import subprocess
from pathlib import Path


def run(command, exercises):
    rows = [
        f"{number},{' '.join(map(str, first))},{' '.join(map(str, second))},{alternative},{alpha}\n"
        for number, (first, second, alternative, alpha) in enumerate(exercises)
    ]
    Path("random.csv").write_text("name,first,second,alternative,alpha\n" + "".join(rows))
    return subprocess.run([*command, "random.csv"], check=True, capture_output=True, text=True).stdout
