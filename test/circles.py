#!/usr/bin/env python3
"""Checks that finding a circle in a large library takes about as long as loading it does."""
import os
import random
import resource
import subprocess

RESULTS = 200_000
rng = random.Random(1)


def draw_line(result):
    """A result uses two that are just before it, so the library is deep, and eight from anywhere."""
    starts = [max(0, result - 80)] * 2 + [0] * 8 if result else []
    return f"  r{result} 1 {' '.join(f'r{rng.randrange(start, result)}' for start in starts)}\n"


ORDERS = {
    "users last": list,
    "users first": lambda items: list(reversed(items)),
    "shuffled": lambda items: rng.sample(items, len(items)),
}


def library_text(lines, files, order):
    size = RESULTS // files
    return "".join(f"F{file}\n" + "".join(order(lines[file * size:(file + 1) * size])) for file in order(range(files)))


def seconds_to_say(expected, library, moves=""):
    """Runs with no terminal, so it stops after loading. Counts CPU time, as a busy machine adds none."""
    for name, text in [("library.txt", library), ("moves.txt", moves)]:
        with open(name, "w") as out:
            out.write(text)
    before = resource.getrusage(resource.RUSAGE_CHILDREN).ru_utime
    run = subprocess.run(
        [os.environ["PROGRAM"], "library.txt", "moves.txt"],
        stdin=subprocess.DEVNULL, capture_output=True, text=True, start_new_session=True,
    )
    assert expected in run.stderr, run.stderr[:1000]
    return resource.getrusage(resource.RUSAGE_CHILDREN).ru_utime - before


lines = [draw_line(result) for result in range(RESULTS)]
last = f"r{RESULTS - 1}"
for files in [5000, 1]:
    for title, order in ORDERS.items():
        library = library_text(lines, files, order)
        loading = seconds_to_say("can't use the terminal", library)
        faults = [("a wrong use", library.replace("  r0 1 ", f"  r0 1 {last}"), "")]
        if files > 1:
            faults.append(("a move down", library, f"move to F0\n  {last} from F{files - 1}\n"))
            faults.append(("a move up", library, f"move to F{files - 1}\n  r0 from F0\n"))
        for fault, faulty_library, moves in faults:
            finding = seconds_to_say("each other", faulty_library, moves)
            print(f"{finding:5.2f} s, and {loading:.2f} s to load: {files} files, {title}, {fault}", flush=True)
            assert finding < 3 * loading + 1
