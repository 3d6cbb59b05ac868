# Warmest Since When

Finds the true superlatives in today's weather, ranks them by rarity, and opens each into the past days that support it. It's a full-screen terminal program for a presenter who needs one accurate sentence.

    stet build                                      # writes tmp/main
    python3 sample/make_stations.py tmp/stations    # four made-up towns
    tmp/main tmp/stations/*.csv

Press `p`, and it prints:

> From 7 to 9 January 2027, Ashby had 85.3 mm of rain, its wettest three days on record, in readings that go back to January 1961, although readings are missing for six of the days compared.

| Key | What it does |
|-|-|
| ↑ ↓ | Select a claim, or a rival |
| Enter or → | Open the claim into its rivals, their days and its gaps. Tab moves between those |
| Esc or ← | Go back |
| `p` | Quit and print the claim's sentence. `> line.txt` captures just that |
| `t` | Narrow to a town |
| `h` `c` `r` `a` | Narrow to heat, cold or rain, or show all three |
| `m` | Narrow to the claims about months and years, or stop doing so. It combines with the town and the topic |
| `[` `]` | Go to the day before, or the day after |
| `q` | Quit |

It opens on the latest day that has a reading, or on `--date 2026-07-20`. If the window is too small for the whole sentence, it says "Enlarge the window" instead, and `p` still prints it.

If the town has a later reading of what a claim measures, whatever its figure, the sentence says "on record up to then" in place of "on record". For a mean, that takes a later day with both a high and a low.

## Station histories
Each file is a CSV, with its rows in any order.

    date,town,high,low,rain
    2027-01-08,Ashby,11.2,4.0,26.9
    2027-01-09,Ashby,13.5,,T

- It needs `date`, and any of `high`, `low` and `rain`. Without `town`, the file's name is the town. NOAA's headings work too: NAME or STATION, TMAX, TMIN and PRCP.
- A cell that spans lines is refused, in any column, since ditto marks (`"`) would hide the rows between them. A quoted cell on one line is fine.
- Two columns for the date, the town, the station or one measure are refused.
- Any other column is ignored, whatever its heading. A row under the list says what a town has no reading of, as in "Not in the files: Ashby (rain)".
- Readings are in °C and mm, or with `--units us` in °F and inches, and not in tenths of those.
- A blank cell, `M`, `NA` or an absent row is missing. A code such as -9999, -99 or 999.9 is refused. `T`, a trace of rain, counts as none.
- A day whose low is above its high is refused.
- A town can be spread over several files, such as an archive and this morning's readings. Its name's case doesn't matter, and I, İ, ı and i are one letter. Other accents count, so MACON and Mâcon are two towns.
- A town with two STATION ids is refused. Rename one to keep them apart, or remove the column to join them. A row with no id joins its town by name.

### Limits
Files must be strict CSV in UTF-8, with each row on one line. So a note of `2" of snow` stops the program unless it's quoted, as does an accent in another encoding.

Each of these can make a false or misleading claim with no warning:
- **The wrong `--units`** is trusted. Without `--units us`, 3.1 inches of rain is read out as "3.1 mm".
- **99.9 mm** is taken as rain, even if the station means it as a code for "missing".
- **A last row that's cut short** is trusted if it still reads as a number, as when 0.4 becomes 0.
- **NOAA's quality flags** are ignored, so a flagged reading can set a record.
- **One station id under two names** is two towns.
- **A late cold snap** that runs into a new season counts as that season's earliest frost.
- **An open claim** leaves out runs that overlap one it shows, even stronger ones. A past streak that a gap cut is said to fall short, so check the gaps.

## What it looks for
- The warmest and coldest day and night, and the wettest day: of all, for the month, and for the date.
- The warmest, coldest and wettest three and seven days, and the wettest 30.
- The longest hot spell, run of frosts, dry spell and wet spell.
- A season's earliest and latest frost, and hot day.
- The warmest, coldest, wettest and driest month and year so far, against the same dates in every earlier year. Rain is the total, and temperature is the mean of all the highs and lows.

A rarity of "1 in 3,000" means that the claim stands above about 3,000 observed days. Each earlier "start to March" counts as one day, and each whole March as 31. [NOTES.md](NOTES.md) has the finer rules.

### Placings
A "since" claim about one day, a month or a year, or the start to one, also gives its place if that's second to fifth and the readings go back ten whole years. A shared place is "joint".

> On 9 January 2027, Ashby had 33.8 mm of rain, its wettest January day in 10 years, since the 38.3 mm of 27 January 2016, and its third wettest January day on record, in readings that go back to January 1961.

A placing reaches across every earlier reading, as a record does, so its claim counts the missing days before the rival too. It has no effect on which claims are listed, or on their order.

### When a month or a year is withheld
The list gives no reason for leaving one out. There's no such claim:
- Before the 7th for the month, or before 1 February for the year.
- If any day of this month or year so far lacks its reading. For temperature, a day needs both its high and its low. So one missing day rules out that town's year for the rest of it.
- If it's the warmest, coldest or driest, and would reach across a **nearly whole** period whose observed days' mean or total equaled or outdid today's. A period is nearly whole if it lacks some of its days, but at most a tenth, counting any before the first reading. So a warmer year that lacks one day doesn't let this one pass for a record. A record, even a tied one, reaches across every earlier year.

If that nearly whole period is from before the rival, the claim is listed, and only its placing is left out.

A period that lacks more than a tenth withholds nothing, and the sentence counts its missing days, but not those before the first reading. So if the readings begin on 5 March, that March is passed over with no caveat, however warm it was. A period with any gap can be named only as the rival of a wettest claim, when its observed rain is enough.

## What's proved
The proofs start from the parsed readings, and end at the text of the sentence. The keys, the drawing and the printing are only tested, and the proofs don't rule out a crash.

The rules below compare "today", the day on the screen, with earlier readings:
- Later days aren't compared, even if they're in the files. A record and a placing hold up to that day.
- A past run of days, month or year that lacks a day is compared only for the wettest, by the rain that was observed. So one that's said to equal today's may really have exceeded it.
- Days before the town's first reading of a measure aren't counted as missing.

**Every claim,** whether it's about a day, a run of days, a streak, a season, a month or a year:
- A tie is never a new record, and a tied record was never exceeded.
- "Since" names the most recent occasion that equaled or exceeded today's. For an earliest or latest frost or hot day, that's the first or last of its season.
- It counts each missing day that it reaches across, once, and no other. Filling in any other gap couldn't make it false.
- A missing day never extends a streak, whether it's today's or its rival.
- Today's month or year has a reading for each of its days, and is compared with the same dates in earlier years, by exact means or totals.
- No warmest, coldest or driest month or year, or start to one, reaches across a nearly whole period that did as well on its observed days.
- A place is one more than the number of earlier occasions that exceeded today's. It's joint if one equaled today's, and not otherwise.
- A claim has a placing whenever the rules above give it one, and at no other time. It then counts the missing days back to the first reading.

Some definitions behind these are only tested: which reading each kind of claim uses and whether high or low wins, what counts as a frost or a hot, dry or wet day, which days share today's month, date or period, the day on which a month or a year starts to count, and the month in which a town's season starts.

**The sentence:**
- It says "ties" for a tie, as the headline does. It gives the count of missing days whenever there are any.
- "On record" is followed by "up to then" if and only if the town has a later reading of what the claim measures. That goes for records, ties and placings.
- It opens with today's dates and figure, and the dates and figure after "since" are the rival's. Any placing comes straight after those, with the right place, and with "joint" if and only if it's shared.
- A figure comes from the readings on those dates, and a mean is right to the nearest hundredth.
- "In nine years" counts whole years since the rival ended, here and in the headline. For a month or a year, it's the difference between the two years.

The rest of the wording is only tested: the claim's name, such as "wettest start to March", the words around a figure, how a temperature or a rainfall is written, the month that the readings go back to, and the short dates on the screen.

**The list:**
- It has the claims that were found for today and weren't dropped, narrowed by the town, the topic and `m`, rarest first.
- A claim is dropped only for a listed one about the same town that implies it. That means that if the listed claim is true, today also beat everything that the dropped one said it did. The dropped claim's rival and placing may go unsaid.
- A month or a year drops no claim, and with `m` on, none is dropped for one that's hidden.
- No listed claim implies another, by the program's own test of implying.
- The sentence that's chosen for printing is the selected claim's, and a claim that's open is the selected one.

These are only tested: that every claim which qualifies is found, each claim's topic and rarity, which claims `m` keeps, that the test of implying misses no case, and that neither a placing nor a later day has any effect on what's listed or on the order.

**An open claim:**
- Each rival really happened, and is said to have exceeded or equaled today's if and only if it did.
- The rival that the sentence names is among them, and is marked. Which others are shown, and whether a season "fell short" or "has a gap", are only tested.
- Its gaps are the claim's missing days, and add up to the count in the sentence.

**The files:** no town is loaded with a day whose low is above its high, and storing a reading changes no other day's. The rest of reading them is only tested, including that every row is read, that an unused column changes nothing, which names are one town, that a town has one station id, that no rainfall is below zero, and that good files are accepted.

## What's only tested
These run on made-up histories in °C and mm, from both hemispheres, that are full of ties and gaps:
- A slow model lists the contests and chooses the seasons for itself. It checks each claim's rival, placing, gaps and rarity, and the rows that it opens into (src/model.tests).
- Each headline and sentence is written again from the readings (src/read_aloud.tests).
- Later readings are added, to see that they change nothing but "up to then" (src/read_aloud.tests).
- Corrections to each past reading are tried, to see that a claim is dropped just when it follows from another (src/implying.tests). For a month or a year, that test goes through the earlier years instead.

Months and years have histories of their own for all four, with leap days, and gaps of about a tenth of a period. Placings have their own for the first three, which reach every place and begin on either side of ten years back.

Drawn rows check that files are joined without losing or moving a reading, and refused at the first row that clashes with another. Drawn headings and notes check that an unused column changes nothing, and hides no row. Every letter that has a case is tried in a town's name. Drawn keys check that `p` chooses the sentence on the screen. Drawn closures check that no season splits a winter. Examples check the refusals, the thresholds, US units and the screens. Thousands of window sizes check that the sentence is whole or absent. Narrow and wide windows check that a figure is parted from its date, and that a headline's range gives way to its last day. Scripts run the built program on the sample towns, in small and narrow windows, with `m` on and for placings, and on 24 towns of 150 years. Nothing has been run on a real station's file.
