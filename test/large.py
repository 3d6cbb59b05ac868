#!/usr/bin/env python3
"""Opens and prints the rarest claim of 24 towns with 150 years each, and checks it in the files."""
import csv
import fcntl
import os
import pty
import signal
import struct
import subprocess
import sys
import termios
from pathlib import Path

signal.alarm(120)
maker = Path(__file__).resolve().parent.parent / "sample" / "make_stations.py"
subprocess.run([sys.executable, maker, "stations", "24", "1877"], check=True)

keyboard, terminal = pty.openpty()
fcntl.ioctl(terminal, termios.TIOCSWINSZ, struct.pack("4H", 24, 80, 0, 0))
program = subprocess.Popen(
    [os.environ["PROGRAM"], "--date", "2027-01-09", *Path("stations").iterdir()],
    stdin=terminal,
    stdout=subprocess.PIPE,
    text=True,
    start_new_session=True,
    preexec_fn=lambda: fcntl.ioctl(0, termios.TIOCSCTTY, 0),
)


def press(keys, expected):
    os.write(keyboard, keys)
    screen = b""
    while expected not in screen:
        screen += os.read(keyboard, 4096)


press(b"", b"Rarity")
press(b"r\r", b"Rivals")
os.write(keyboard, b"p")
sentence, _ = program.communicate()
assert program.returncode == 0

town = sentence.removeprefix("From 7 to 9 January 2027, ").split(" had ")[0]
with open(f"stations/{town}.csv") as file:
    tenths = [round(float(row["rain"]) * 10) for row in csv.DictReader(file)]
totals = [sum(tenths[at : at + 3]) for at in range(len(tenths) - 2)]
assert totals[-1] > max(totals[:-1]), sentence
assert sentence == (
    f"From 7 to 9 January 2027, {town} had {totals[-1] / 10:g} mm of rain, "
    "its wettest three days on record, in readings that go back to January 1877, "
    f"although readings are missing for {54_795 - len(tenths)} of the days compared.\n"
), sentence
