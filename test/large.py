#!/usr/bin/env python3
"""Runs every command on a library of 5,000 files, 200,000 results and about 2 million uses.

Better homes are also timed in a very deep library, and in one where thousands of files use one result.
"""
import fcntl
import os
import pty
import random
import re
import select
import struct
import subprocess
import termios
import time

FILES, RESULTS_PER_FILE, USES = 5000, 40, 10
HELPERS = 5000
SECONDS_ALLOWED = 60
ESCAPE = "\x1b"
DOWN = "\x1b[B"
FIRST_ROW = "may have missed some. │ │ "


def write_library():
    """Each file draws on 12 earlier ones and on itself. Returns F0's row of the outline."""
    rng = random.Random(1)
    waiting = {0}
    with open("library.txt", "w") as out:
        for file in range(FILES):
            sources = [rng.randrange(file) for _ in range(12)] if file >= 5 else []
            out.write(f"F{file}\n")
            for at in range(RESULTS_PER_FILE):
                uses = [(file, rng.randrange(at))] if at else []
                if sources:
                    uses += [(rng.choice(sources), rng.randrange(RESULTS_PER_FILE)) for _ in range(USES)]
                if any(source in waiting for source, _ in uses):
                    waiting.add(file)
                names = " ".join(f"r{source}_{used}" for source, used in uses)
                out.write(f"  r{file}_{at} {rng.random() if file else 0.5:.3f} {names}\n")
        write_helpers(out)
    return f"F0 {RESULTS_PER_FILE * 0.5:.1f}s {len(waiting) - 1:,} "


def write_helpers(out):
    """`goal` has two long lines of helpers, and only one of them leads to Ground."""
    out.write("Ground\n  must0 1\nSide\n  spare0 1\nTop\n")
    for at in range(1, HELPERS + 1):
        out.write(f"  must{at} 1 must{at - 1}\n  spare{at} 1 spare{at - 1}\n")
    out.write(f"  goal 1 must{HELPERS} spare{HELPERS}\n")


def write_deep_library():
    """A result uses two that are just before it and eight from anywhere, so each file waits on all below it.

    Only `tiny` and its helper make Leaf wait for them all. They are best in Leaf, and next best in F0."""
    rng = random.Random(1)
    with open("library.txt", "w") as out:
        for result in range(FILES * RESULTS_PER_FILE):
            if result % RESULTS_PER_FILE == 0:
                out.write(f"F{result // RESULTS_PER_FILE}\n")
            starts = [max(0, result - 80)] * 2 + [0] * 8 if result else []
            out.write(f"  r{result} {rng.random():.3f} {' '.join(f'r{rng.randrange(start, result)}' for start in starts)}\n")
        out.write("  helper 1 r0\n  tiny 1 helper r1\nLeaf\n  leaf 100 tiny helper\n")


def write_wide_library():
    with open("library.txt", "w") as out:
        out.write("Base\n  zero 1\nHeavy\n  tiny 1 zero\n" + "".join(f"  big{at} 10\n" for at in range(100)))
        for file in range(2000):
            out.write(f"User{file}\n" + "".join(f"  u{file}_{at} 1 tiny\n" for at in range(100)))


def plain(output):
    """Drops the terminal's escape codes and the chain's marks, and leaves one space between words."""
    return b" ".join(re.sub(rb"\x1b\[[0-9;?]*[a-zA-Z]", b" ", output).replace("◆".encode(), b"").split())


class Session:
    def __init__(self):
        self.terminal, child_end = pty.openpty()
        fcntl.ioctl(child_end, termios.TIOCSWINSZ, struct.pack("HHHH", 40, 100, 0, 0))
        self.child = subprocess.Popen(
            [os.environ["PROGRAM"], "library.txt", "moves.txt"],
            stdin=child_end, stdout=child_end, stderr=child_end, start_new_session=True,
            env={**os.environ, "TERM": "xterm"},
        )
        os.close(child_end)

    def __enter__(self):
        return self

    def __exit__(self, *_):
        self.child.kill()

    def step(self, title, keys, expected):
        """Types the keys, then Ctrl-L so that whole lines are drawn, and waits for some text."""
        start, output = time.monotonic(), b""
        if keys:
            os.write(self.terminal, keys.encode() + b"\x0c")
        while expected.encode() not in plain(output):
            left = start + SECONDS_ALLOWED - time.monotonic()
            assert left > 0 and select.select([self.terminal], [], [], left)[0], (title, plain(output)[-4000:])
            output += os.read(self.terminal, 1 << 16)
        print(f"{time.monotonic() - start:6.2f} s  {title}")

    def type_ahead(self, *keys):
        """Presses each key without waiting for the screen."""
        for key in keys:
            os.write(self.terminal, key.encode())
            time.sleep(0.2)

    def cpu_seconds(self):
        with open(f"/proc/{self.child.pid}/stat") as stat:
            fields = stat.read().rpartition(")")[2].split()
        return (int(fields[11]) + int(fields[12])) / os.sysconf("SC_CLK_TCK")

    def list_homes(self, title, keys, expected, seconds):
        """Counts CPU time, as a busy machine adds none."""
        before = self.cpu_seconds()
        self.step(title, keys, expected)
        assert self.cpu_seconds() - before < seconds, title

    def quit(self):
        os.write(self.terminal, b"q")
        try:
            while select.select([self.terminal], [], [], SECONDS_ALLOWED)[0] and os.read(self.terminal, 1 << 16):
                pass
        except OSError:  # Linux reports a terminal's closing as an error.
            pass
        assert self.child.wait(SECONDS_ALLOWED) == 0


first_row = write_library()
with Session() as user:
    user.step("load", "", first_row)
    user.type_ahead("a", ESCAPE, DOWN)
    user.step("cancel during the search", "\r", "▾ F1 ")
    assert not os.path.exists("moves.txt")
    user.step("chain", "c", "Each file waits")
    user.step("find", "\r/r4999_39", "in F4999")
    user.step("choose a home", "\rmF0", "Move r4999_39 to")
    user.step("preview", "\r", "helpers along")
    user.step("move", "\r", "1 move saved")
    user.step("undo", "u", "r redo")
    user.step("choose a home", "/goal\rmGround", "Move goal to")
    user.step("preview three choices", "\r", f"Carry only the {HELPERS:,} helpers that must come")
    user.step("carry fewer", "\x1b[H\x1b[B\r", f"must{HELPERS} in Ground")
    user.step("undo", "u", f"must{HELPERS} in Top")
    user.step("heavy files", "h", "Suggested splits")
    user.step("split", "\r", "1 move saved")
    user.step("split one file", "/F7\rs\r", "2 moves saved")
    user.quit()

with Session() as user:
    user.step("resume", "", "2 moves saved")
    user.list_homes("all better homes", "a", "may have missed some", 5)
    user.step("move", "\r", "3 moves saved")
    user.list_homes("better homes in a file", "/F1442\rb", "│ r1442_", 5)
    user.step("move", "\r", "4 moves saved")
    user.step("pin a file", "/Top\rp", "pins and 4 moves saved")
    user.step("preview with pins", "/goal\rpmGround\r", "Pinned, so not carried: must")
    user.step("close", 2 * ESCAPE, "tab details")
    user.step("list", "l", "d strike")
    user.step("preview a strike", 2 * DOWN + "d", "Strike move 1")
    user.step("strike", "\r", "pins and 3 moves saved")
    user.step("close", ESCAPE, "tab details")
    user.quit()

os.remove("moves.txt")
write_deep_library()
with Session() as user:
    user.step("load a deep library", "", "tab details")
    user.list_homes("better homes of tiny", "/tiny\rb", "│ │ tiny to F0, with 1 helper", 15)
    user.step("close", ESCAPE, "tab details")
    user.list_homes("all better homes", "a", FIRST_ROW + "tiny to Leaf, with 1 helper", 15)
    user.list_homes("pin the first", "p", "1 pin saved", 15)
    user.step("move", "\r", "1 pin and 1 move saved")
    user.step("preview a strike", "l" + 2 * DOWN + "d", "Strike move 1")
    user.step("strike", "\r" + ESCAPE, "1 pin saved")
    user.quit()

os.remove("moves.txt")
write_wide_library()
with Session() as user:
    user.step("load a wide library", "", "3m22s")
    user.list_homes("better homes of tiny", "/tiny\rb", FIRST_ROW + "tiny to Base", 5)
    user.step("close", ESCAPE, "tab details")
    user.list_homes("all better homes, in one row", "a", FIRST_ROW + "tiny to Base, with 0 helpers −49% │ │ ──", 5)
    user.step("move", "\r", "3m22s → 1m42s")
    user.step("preview a strike", "l" + 2 * DOWN + "d", "Drops 2,000 imports")
    user.step("strike", "\r", "average 3m22s Files affected")
    user.quit()
