#!/usr/bin/env python3
"""Checks that finding a circle in a large library takes about as long as loading it does."""
import os
import random
import resource
import subprocess

RESULTS = 200_000


def write_library(files):
    """Each result uses two that are just before it and eight from anywhere. Users are listed first."""
    rng = random.Random(1)
    size = RESULTS // files
    with open("library.txt", "w") as out:
        for file in reversed(range(files)):
            out.write(f"F{file}\n")
            for result in range(file * size, (file + 1) * size):
                starts = [max(0, result - 80)] * 2 + [0] * 8 if result else []
                out.write(f"  r{result} 1 {' '.join(f'r{rng.randrange(start, result)}' for start in starts)}\n")


def seconds_to_say(expected, moves=""):
    """Runs with no terminal, so it stops after loading. Counts CPU time, as a busy machine adds none."""
    with open("moves.txt", "w") as out:
        out.write(moves)
    before = resource.getrusage(resource.RUSAGE_CHILDREN).ru_utime
    run = subprocess.run(
        [os.environ["PROGRAM"], "library.txt", "moves.txt"],
        stdin=subprocess.DEVNULL, capture_output=True, text=True, start_new_session=True,
    )
    assert expected in run.stderr, run.stderr[:1000]
    return resource.getrusage(resource.RUSAGE_CHILDREN).ru_utime - before


write_library(5000)
loading = seconds_to_say("can't use the terminal")
refusing = seconds_to_say("would import each other", f"move to F0\n  r{RESULTS - 1} from F4999\n")
print(f"{loading:5.2f} s to load, {refusing:5.2f} s to refuse")
assert refusing < 3 * loading + 1
