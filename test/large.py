#!/usr/bin/env python3
"""Runs every command on a library of 5,000 files, 200,000 results and about 2 million uses."""
import fcntl
import os
import pty
import random
import re
import select
import struct
import subprocess
import termios
import time

FILES, RESULTS_PER_FILE, USES = 5000, 40, 10
HELPERS = 5000
SECONDS_ALLOWED = 60


def write_library():
    """Each file draws on 12 earlier ones and on itself. Returns F0's row of the outline."""
    rng = random.Random(1)
    waiting = {0}
    with open("library.txt", "w") as out:
        for file in range(FILES):
            sources = [rng.randrange(file) for _ in range(12)] if file >= 5 else []
            out.write(f"F{file}\n")
            for at in range(RESULTS_PER_FILE):
                uses = [(file, rng.randrange(at))] if at else []
                if sources:
                    uses += [(rng.choice(sources), rng.randrange(RESULTS_PER_FILE)) for _ in range(USES)]
                if any(source in waiting for source, _ in uses):
                    waiting.add(file)
                names = " ".join(f"r{source}_{used}" for source, used in uses)
                out.write(f"  r{file}_{at} {rng.random() if file else 0.5:.3f} {names}\n")
        write_helpers(out)
    return f"F0 {RESULTS_PER_FILE * 0.5:.1f}s {len(waiting) - 1:,} "


def write_helpers(out):
    """`goal` has two long lines of helpers, and only one of them leads to Ground."""
    out.write("Ground\n  must0 1\nSide\n  spare0 1\nTop\n")
    for at in range(1, HELPERS + 1):
        out.write(f"  must{at} 1 must{at - 1}\n  spare{at} 1 spare{at - 1}\n")
    out.write(f"  goal 1 must{HELPERS} spare{HELPERS}\n")


def plain(output):
    """Drops the terminal's escape codes and the chain's marks, and leaves one space between words."""
    return b" ".join(re.sub(rb"\x1b\[[0-9;?]*[a-zA-Z]", b" ", output).replace("◆".encode(), b"").split())


class Session:
    def __init__(self):
        self.terminal, child_end = pty.openpty()
        fcntl.ioctl(child_end, termios.TIOCSWINSZ, struct.pack("HHHH", 40, 100, 0, 0))
        self.child = subprocess.Popen(
            [os.environ["PROGRAM"], "library.txt", "moves.txt"],
            stdin=child_end, stdout=child_end, stderr=child_end, start_new_session=True,
            env={**os.environ, "TERM": "xterm"},
        )
        os.close(child_end)

    def __enter__(self):
        return self

    def __exit__(self, *_):
        self.child.kill()

    def step(self, title, keys, expected):
        """Types the keys, then Ctrl-L so that whole lines are drawn, and waits for some text."""
        start, output = time.monotonic(), b""
        if keys:
            os.write(self.terminal, keys.encode() + b"\x0c")
        while expected.encode() not in plain(output):
            left = start + SECONDS_ALLOWED - time.monotonic()
            assert left > 0 and select.select([self.terminal], [], [], left)[0], (title, plain(output)[-4000:])
            output += os.read(self.terminal, 1 << 16)
        print(f"{time.monotonic() - start:6.2f} s  {title}")

    def quit(self):
        os.write(self.terminal, b"q")
        try:
            while select.select([self.terminal], [], [], SECONDS_ALLOWED)[0] and os.read(self.terminal, 1 << 16):
                pass
        except OSError:  # Linux reports a terminal's closing as an error.
            pass
        assert self.child.wait(SECONDS_ALLOWED) == 0


first_row = write_library()
with Session() as user:
    user.step("load", "", first_row)
    user.step("chain", "c", "Each file waits")
    user.step("find", "\r/r4999_39", "in F4999")
    user.step("choose a home", "\rmF0", "Move r4999_39 to")
    user.step("preview", "\r", "helpers along")
    user.step("move", "\r", "1 move saved")
    user.step("undo", "u", "r redo")
    user.step("choose a home", "/goal\rmGround", "Move goal to")
    user.step("preview three choices", "\r", f"Carry only the {HELPERS:,} helpers that must come")
    user.step("carry fewer", "\x1b[H\x1b[B\r", f"must{HELPERS} in Ground")
    user.step("undo", "u", f"must{HELPERS} in Top")
    user.step("heavy files", "h", "Suggested splits")
    user.step("split", "\r", "1 move saved")
    user.step("split one file", "/F7\rs\r", "2 moves saved")
    user.quit()

with Session() as user:
    user.step("resume", "", "2 moves saved")
    user.quit()
