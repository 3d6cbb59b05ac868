# Warmest Since When

Minutes before a broadcast, a weather presenter wants one accurate sentence about today. This full-screen terminal program reads daily station histories, and lists the true superlatives in today's weather, rarest first. She can open any of them to see the past days that support it, and then print it as a sentence.

## Try it
These commands build the program, make up the histories of four towns, and open them on their last day.

    stet build
    python3 sample/make_stations.py tmp/stations
    tmp/main --date 2027-01-09 tmp/stations/*.csv

Press `p`, and it prints:

> From 7 to 9 January 2027, Ashby had 85.3 mm of rain, its wettest three days on record, in readings that go back to January 1961, although readings are missing for six of the days compared.

To keep just that sentence, add `> line.txt` to the last command. Without `--date`, the program opens on the latest day that has a reading, up to the computer's date. If the window is too small for the whole sentence, it says "Enlarge the window" instead, and `p` still prints it.

## Reading the list
- **Today** is the day on the screen. It's compared only with earlier days, even if the files have later ones.
- A **claim** is one row of the list, such as "Wettest day in nine years". It sets a record, ties one, or says that today is the most extreme since some earlier time.
- A **rival** is an earlier day, run of days, season, month or year that today is compared with. A tie or a "since" claim names the most recent rival that equaled or exceeded today's.
- A claim **reaches across** the earlier days that it speaks of. A "since" claim reaches back to the rival that it names. A record, even a tied one, reaches back to the town's first reading of what it measures, which is highs, lows or rain.
- A **gap** is a day with no reading that a claim reaches across and compares, and the sentence says how many there are. A missing July day is no gap in the warmest January day, and days before the first reading are never gaps.
- A **rarity** of "1 in 3,000" means that the claim stands above about 3,000 observed days. So the wettest day in nine years outranks the warmest 9 January in sixty.

A claim is left out if a stronger one implies it, as the warmest day on record implies the warmest January day.

If the town has a later reading of what a claim measures, whatever its figure, the sentence says "on record up to then" in place of "on record". For a month's or a year's temperature, that takes a later day with both a high and a low.

| Key | What it does |
|-|-|
| ↑ ↓ | Select a claim, or a rival |
| Enter or → | Open the claim into its rivals, their days and its gaps. Tab moves between those |
| Esc or ← | Go back |
| `p` | Quit and print the claim's sentence |
| `t` | Narrow to a town |
| `h` `c` `r` `a` | Narrow to a topic, which is heat, cold or rain, or show all three |
| `m` | Narrow to the claims about months and years, or stop doing so. It combines with the town and the topic |
| `[` `]` | Go to the day before, or the day after |
| `q` | Quit |

## What it looks for
The program tries each of these for every town. [NOTES.md](NOTES.md) has the finer rules, such as what counts as a frost.
- The warmest and coldest day and night, and the wettest day: of all, for the month, and for the date.
- The warmest, coldest and wettest three and seven days, and the wettest 30.
- The longest streak, which is a hot spell, a run of frosts, a dry spell or a wet spell.
- A season's earliest and latest frost, and hot day.
- The warmest, coldest, wettest and driest month and year so far.

### Months and years
A **period** is the month or the year up to today, and it's called a "start to" until its last day. It's compared with the same dates in every earlier year. Rain is its total, and temperature is the mean of all its highs and lows. For rarity, each earlier "start to March" counts as one day, each whole March as 31, and one that lacks a day as none.

A past period that lacks a day can be the rival only of a wettest claim, when its observed rain is enough. It's **nearly whole** if it lacks at most a tenth of its days, counting any before the first reading.

The list gives no reason for leaving a month or a year out. There's no such claim:
- Before the 7th for the month, or before 1 February for the year.
- If any day of this period lacks its reading. For temperature, a day needs both its high and its low. So one missing day rules out that town's year for the rest of it.
- If it's the warmest, coldest or driest, and would reach across a nearly whole period whose observed days equaled or outdid today's. So a warmer year that lacks one day doesn't let this one pass for a record.

### Placings
A "since" claim about one day or a period also has a **placing**, if it comes second to fifth and the readings go back ten whole years. Its place is one more than the number of rivals that exceeded it, and is "joint" if one equaled it. In the sample, Ashby's "Wettest January day in 10 years" prints:

> On 9 January 2027, Ashby had 33.8 mm of rain, its wettest January day in 10 years, since the 38.3 mm of 27 January 2016, and its third wettest January day on record, in readings that go back to January 1961.

A placing reaches back to the first reading, as a record does, so its claim counts the gaps before the named rival too. If a nearly whole period from before that rival did as well, a warmest, coldest or driest claim is still listed, but has no placing.

## Your own station histories
Each file is a CSV, with its rows in any order. If anything in it is refused, the program stops, and names the file and any line that's at fault.

    date,town,high,low,rain
    2027-01-08,Ashby,11.2,4.0,26.9
    2027-01-09,Ashby,13.5,,T

- A file needs `date`, and any of `high`, `low` and `rain`. Without `town`, the file's name is the town. NOAA's headings work too: NAME or STATION, TMAX, TMIN and PRCP.
- Two columns for the date, the town, the station or one measure are refused.
- Any other column is ignored, whatever its heading. A row under the list says what a town has no reading of, as in "Not in the files: Ashby (rain)".
- Readings are in °C and mm, or with `--units us` in °F and inches, and not in tenths of those.
- A blank cell, `M`, `NA` or an absent row is missing. A code such as -9999, -99 or 999.9 is refused. `T`, a trace of rain, counts as none.
- A day whose low is above its high is refused.
- A cell that spans lines is refused, in any column, since ditto marks (`"`) would hide the rows between them. A quoted cell on one line is fine.
- A town can be spread over several files, such as an archive and this morning's readings. Its name's case doesn't matter, and I, İ, ı and i are one letter. Other accents count, so MACON and Mâcon are two towns.
- A town with two STATION ids is refused. Rename one to keep them apart, or remove the column to join them. A row with no id joins its town by name.

## Limits
Files must be strict CSV in UTF-8, with each row on one line. So a note of `2" of snow` stops the program unless it's quoted, as does an accent in another encoding.

Each of these can make a false or misleading claim with no warning:
- **The wrong `--units`** is trusted. Without `--units us`, 3.1 inches of rain is read out as "3.1 mm".
- **99.9 mm** is taken as rain, even if the station means it as a code for "missing".
- **A last row that's cut short** is trusted if it still reads as a number, as when 0.4 becomes 0.
- **NOAA's quality flags** are ignored, so a flagged reading can set a record.
- **One station id under two names** is two towns.
- **A late cold snap** that runs into a new season counts as that season's earliest frost.
- **An open claim** leaves out runs that overlap one it shows, even stronger ones. A past streak that a gap cut is said to fall short, so check the gaps.
- **A period that lacks more than a tenth** keeps no claim off the list. The sentence counts its gaps, but if the readings begin on 5 March, that March is passed over with no caveat, however warm it was.

A past run of days or period that lacks a day is compared only for the wettest, by the rain that was observed. So one that's said to equal today's may really have exceeded it. When a claim is left out for a stronger one, its rival and its placing may go unsaid.

## What's proved
`stet prove --thorough` proves these for every history. The proofs start from the parsed readings and end at the text of the sentence, and they don't rule out a crash.

- **Every claim is true of the readings.** A tie is never a new record, and a tied record was never exceeded. "Since" names the most recent rival that equaled or exceeded today's, which for a season is its first or last frost or hot day. A missing day never extends a streak.
- **Its gaps are counted once each,** and filling in any other missing day couldn't make it false.
- **Today's period has every day's reading,** and is compared with the same dates by exact means or totals. No warmest, coldest or driest one reaches across a nearly whole period that did as well.
- **A placing is right,** and is given just when the rules above call for one.
- **The sentence says what was found.** It has today's dates and figure, the named rival's after "since", the number of years, any placing and the count of gaps. It says "ties", "joint" and "up to then" just when they apply. Figures come from the readings on those dates, and a mean is right to the nearest hundredth. The headline is right about a tie and the number of years.
- **The list has the claims that were found,** narrowed as asked, rarest first. One is left out only for a listed claim about the same town that implies it, and never for a period. No listed claim implies another, by the program's own test of implying. The claim that's open, or chosen for printing, is the selected one.
- **An open claim's rivals really happened,** and are said to have exceeded or equaled today's just when they did. The named rival is among them and is marked, and the gaps are those that the sentence counts.
- **No town is loaded with a low above its high,** and storing a reading changes no other day's.

## What's only tested
Everything else is only tested, by `stet test --thorough --scripts`. Nothing has been run on a real station's file.

- **Definitions.** The proofs take as given which reading a claim goes by, whether high or low wins, what makes a frost or a hot, dry or wet day, which days share today's month, date or period, and when a period starts to count or a season starts.
- **Finding and ranking.** Tests check that every claim which qualifies is found, with the right topic and rarity, that `m` keeps the right ones, and that the test of implying misses no case. They also check that placings and later days don't change what's listed, or the order.
- **Wording.** Tests check a claim's name, the words around a figure, how a figure is written, the month that the readings go back to, and the short dates on the screen.
- **An open claim.** Tests check which other rivals it shows, and whether a season "fell short" or "has a gap".
- **Files.** Tests check that good ones are accepted, that every row is read, that an unused column changes nothing, that the right names are one town, that a town has one station id, and that no rainfall is below zero.
- **Keys, drawing and printing.** Tests press chosen and random keys, and check at thousands of window sizes that the sentence is whole or absent.

Most of the first four are compared with slow, separate models, on made-up histories in °C and mm from both hemispheres that are full of ties and gaps. US units have only examples. Scripts run the built program on the sample, and on 24 towns of 150 years.
