#!/usr/bin/env python3
"""Opens and prints the rarest claims of 24 towns with 150 years each, and checks them in the files."""
import calendar
import csv
import fcntl
import os
import pty
import signal
import struct
import subprocess
import sys
import termios
from fractions import Fraction
from pathlib import Path

signal.alarm(120)
maker = Path(__file__).resolve().parent.parent / "sample" / "make_stations.py"
subprocess.run([sys.executable, maker, "stations", "24", "1877"], check=True)


def open_and_print(date, keys):
    """Narrows the list by `keys`, opens its first claim, and returns that claim's sentence."""
    keyboard, terminal = pty.openpty()
    fcntl.ioctl(terminal, termios.TIOCSWINSZ, struct.pack("4H", 24, 80, 0, 0))
    program = subprocess.Popen(
        [os.environ["PROGRAM"], "--date", date, *Path("stations").iterdir()],
        stdin=terminal,
        stdout=subprocess.PIPE,
        text=True,
        start_new_session=True,
        preexec_fn=lambda: fcntl.ioctl(0, termios.TIOCSCTTY, 0),
    )

    for typed, expected in [(b"", b"Rarity"), (keys + b"\r", b"Rivals")]:
        os.write(keyboard, typed)
        screen = b""
        while expected not in screen:
            screen += os.read(keyboard, 4096)

    os.write(keyboard, b"p")
    sentence, _ = program.communicate()
    assert program.returncode == 0
    return sentence


sentence = open_and_print("2027-01-09", b"r")
town = sentence.removeprefix("From 7 to 9 January 2027, ").split(" had ")[0]
with open(f"stations/{town}.csv") as file:
    tenths = [round(float(row["rain"]) * 10) for row in csv.DictReader(file)]
totals = [sum(tenths[at : at + 3]) for at in range(len(tenths) - 2)]
assert totals[-1] > max(totals[:-1]), sentence
assert sentence == (
    f"From 7 to 9 January 2027, {town} had {totals[-1] / 10:g} mm of rain, "
    "its wettest three days on record, in readings that go back to January 1877, "
    f"although readings are missing for {54_795 - len(tenths)} of the days compared.\n"
), sentence

sentence = open_and_print("2026-12-31", b"mh")
town = sentence.removeprefix("From 1 January to 31 December 2026, ").split(" had ")[0]
readings = {year: [] for year in range(1877, 2028)}
with open(f"stations/{town}.csv") as file:
    for row in csv.DictReader(file):
        readings[int(row["date"][:4])] += [Fraction(row["high"]), Fraction(row["low"])]
means = {year: sum(values) / len(values) for year, values in readings.items()}

# No year here lacks a tenth of its days, so one with a gap that was as warm would withhold this.
[rival] = [year for year in range(1877, 2026) if means[year] >= means[2026]]
assert means[rival] > means[2026], sentence

# It's in second place, and a placing reaches across every year's gaps.
missing = sum(365 + calendar.isleap(year) - len(readings[year]) // 2 for year in range(1877, 2026))
assert sentence == (
    f"From 1 January to 31 December 2026, {town} had temperatures averaging "
    f"{float(round(means[2026], 2)):g}°C, its warmest year in {2026 - rival} years, "
    f"since the {float(round(means[rival], 2)):g}°C of 1 January to 31 December {rival}, "
    "and its second warmest year on record up to then, in readings that go back to January 1877, "
    f"although readings are missing for {missing} of the days compared.\n"
), sentence
