"""Writes made-up station histories, to try the program on.

usage: python3 sample/make_stations.py FOLDER [TOWNS [FIRST_YEAR]]

They end on 9 January 2027, in a storm, and they're the same on every run.
"""
import math
import random
import sys
from datetime import date, timedelta
from pathlib import Path

LAST_DAY = date(2027, 1, 9)

# A name, the yearly mean and its seasonal swing in °C, and the chance of rain after a dry day.
CLIMATES = [
    ("Ashby", 11, 9, 0.28),
    ("Coldwell", 6, 12, 0.22),
    ("Port Marren", 13, 6, 0.35),
    ("Sunderfield", 16, 11, 0.12),
]

# What the storm adds to the temperature and the rain, on each of the last three days.
STORM = [(3, 11.0), (6, 24.0), (8, 19.0)]


def rows(rng, first_day, mean, swing, rain_chance):
    anomaly, rain, days_off = 0.0, 0.0, 0
    count = (LAST_DAY - first_day).days + 1
    for offset in range(count):
        day = first_day + timedelta(offset)
        anomaly = 0.75 * anomaly + rng.gauss(0, 2.2)
        is_wet = rng.random() < (0.6 if rain else rain_chance)
        rain = 0.1 + rng.expovariate(1 / 5.5) if is_wet else 0.0
        usual = mean - swing * math.cos((day.timetuple().tm_yday - 18) / 365.25 * math.tau)
        temperature = usual + anomaly

        days_left = count - offset
        if days_left <= len(STORM):
            warmth, downpour = STORM[-days_left]
            temperature, rain = usual + warmth, rain + downpour * rain_chance * 4
        elif days_off or rng.random() < 0.0003:
            days_off = days_off - 1 if days_off else rng.randrange(12)
            continue

        spread = rng.uniform(2, 6)
        yield f"{day},{temperature + spread:.1f},{temperature - spread:.1f},{rain:.1f}\n"


def main(folder, towns=len(CLIMATES), first_year=1961):
    Path(folder).mkdir(parents=True, exist_ok=True)
    for index in range(int(towns)):
        lap, place = divmod(index, len(CLIMATES))
        name, *climate = CLIMATES[place]
        path = Path(folder, f"{name} {lap + 1}.csv" if lap else f"{name}.csv")
        history = rows(random.Random(index), date(int(first_year), 1, 1), *climate)
        path.write_text("date,high,low,rain\n" + "".join(history))


if __name__ == "__main__":
    if not 2 <= len(sys.argv) <= 4:
        sys.exit(__doc__)
    main(*sys.argv[1:])
