#!/usr/bin/env python3
"""Plays all eight weeks of the built program, $PROGRAM, at top speed, which takes 90 seconds.

It mashes keys all the while, so that furniture keeps being bought, moved and sold, and
presses Space at each stop.
"""
import fcntl
import os
import pty
import random
import select
import struct
import subprocess
import termios
import time

KEYS = [b"\x1b[A", b"\x1b[B", b"\x1b[C", b"\x1b[D"] * 8 + [bytes([key]) for key in b"hhtsxxmmb1358w[]\t"]

keyboard, terminal = pty.openpty()
fcntl.ioctl(terminal, termios.TIOCSWINSZ, struct.pack("4H", 50, 160, 0, 0))
program = subprocess.Popen(
    [os.environ["PROGRAM"], "--seed", "1"], stdin=terminal, stdout=terminal, stderr=subprocess.PIPE
)
os.close(terminal)


def read_until(text, seconds, mash=False):
    recent, deadline = b"", time.monotonic() + seconds
    while text not in recent:
        assert time.monotonic() < deadline, f"it never showed {text}"
        if select.select([keyboard], [], [], 0.02)[0]:
            recent = recent[-100:] + os.read(keyboard, 65536)
        elif mash:
            os.write(keyboard, random.choice(KEYS))


try:
    random.seed(1)
    read_until(b"Where the Glasses Went", 10)
    os.write(keyboard, b" +++")
    for _ in range(7):
        read_until(b"paused", 60, mash=True)
        os.write(keyboard, b" ")
    read_until(b"play again", 60, mash=True)
    os.write(keyboard, b"q")
    try:
        while os.read(keyboard, 65536):
            pass
    except OSError:
        pass  # On Linux, this is how a read says that the program has closed the terminal.

    # The screen survives a panic, but reports it on the way out.
    assert program.stderr.read() == b"" and program.wait() == 0
finally:
    program.kill()
