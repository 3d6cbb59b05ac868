# Warmest Since When

Finds the true superlatives in today's weather, ranks them by rarity, and opens each into the past days that support it. It's a full-screen terminal program for a presenter who needs one accurate sentence.

    stet build                                      # writes tmp/main
    python3 sample/make_stations.py tmp/stations    # four made-up towns
    tmp/main tmp/stations/*.csv

Press `p`, and it prints:

> From 7 to 9 January 2027, Ashby had 85.3 mm of rain, its wettest three days on record, in readings that go back to January 1961, although readings are missing for six of the days compared.

| Key | What it does |
|-|-|
| ↑ ↓ | Select a claim, or a rival |
| Enter or → | Open the claim into its rivals, their days and its gaps. Tab moves between those |
| Esc or ← | Go back |
| `p` | Quit and print the claim's sentence. `> line.txt` captures just that |
| `t` | Narrow to a town |
| `h` `c` `r` `a` | Narrow to heat, cold or rain, or show all three |
| `[` `]` | Go to the day before, or the day after |
| `q` | Quit |

It opens on the latest day that has a reading, or on `--date 2026-07-20`.

## Station histories
Each file is a CSV, with its rows in any order.

    date,town,high,low,rain
    2027-01-08,Ashby,11.2,4.0,26.9
    2027-01-09,Ashby,13.5,,T

- It needs `date`, and any of `high`, `low` and `rain`. Without `town`, the file's name is the town. NOAA's headings work too: NAME or STATION, TMAX, TMIN and PRCP.
- Readings are in °C and mm, or with `--units us` in °F and inches, and not in tenths of those.
- A blank cell, `M`, `NA` or an absent row is missing. `T`, a trace of rain, counts as none.
- A town can be spread over several files, such as an archive and this morning's readings.

## What it looks for
- The warmest and coldest day and night, and the wettest day: of all, for the month, and for the date.
- The warmest, coldest and wettest three and seven days, and the wettest 30.
- The longest hot spell, run of frosts, dry spell and wet spell.
- A season's earliest and latest frost, and hot day.

A rarity of "1 in 3,000" means that the claim stands above about 3,000 observed days. [NOTES.md](NOTES.md) has the finer rules.

## What's proved
- **A tie is never a new record, and "since" names the most recent occasion that equaled or exceeded today.** For days, runs of days and streaks, that's proved from the loaded readings. For seasons it's proved from each season's first or last frost or hot day, and finding those is only tested.
- **A claim counts every missing day that it reaches across,** and if there are any, its sentence ends with the warning.
- **A missing day never extends a streak,** whether it's today's or its rival.
- **Of a town's claims, none that's kept implies another, and each that's dropped is implied by one that's kept.** What counts as implying is only tested.
- **The ranking is in order of rarity.**

## What's only tested
A slow model checks, on histories full of ties and gaps, that every claim that qualifies is found, which days it's compared with, and its rarity. Examples check reading the files, the thresholds, the rest of the wording, the table of rivals, the narrowing and the keys.
