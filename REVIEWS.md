# Reviews

## 9 January 2027, at 5954d0c
One bug, which refuses a good file. No claim was found that breaks the rules in NOTES.md.

### What I tried
- **The claims.** A separate model in Python, written for this review, gave the same sentence and rarity for all 31,439 claims of 1,500 made-up histories, before any were dropped. They had ties, gaps, leap days, both hemispheres and both units, and began on either side of ten years back. 1,856 had a placing. Dropping was read, and not modeled.
- **The files,** through the built program: a byte-order mark, CR LF, blank lines, quotes, NOAA's headings, repeated headings, odd numbers and dates, the years 0 and 9999, control characters in a name, reversed rows, one file twice, a file cut short, a link, a pipe and several time zones.
- **The screens,** in a terminal: the town dialog, resizing with a claim open, Ctrl-C, and 60 runs of random keys and clicks. In the 41 that ended on a claim, the highlighted row, the sentence on the screen and the printed one agreed.
- **Size.** 100 towns of 150 years, as 100 files or one of 200 MB, open in 2 to 3 seconds. `[` and `m` then take 3 to 4 seconds each.

No real station's file was to hand.

### Bug: two unused columns with the same heading stop the program
Input, as Ashby.csv:

    date,high,flag,low,flag,rain
    2027-01-09,10,,2,,1

- **The right answer:** it opens, as it does when the second `flag` is renamed `flag2`. README.md says "Any other column is ignored", and no reading is in doubt. A flag column beside each measure is an ordinary layout for a station's export.
- **What it did:** it printed `warmest: Ashby.csv, line 1: two columns have the same name`, and exited with 1. The message doesn't say which columns. The same happens with `Flag` and `flag`, and with two headings that are just a space.

Refusing two columns for one measure, such as `rain` and `PRCP`, is right.

### For the owner to decide
Each of these follows the rules as written, but could mislead a presenter. In 1 and 4, Ashby.csv has `date,high,low,rain`, and each day is `10,2,1` except as it says.

1. **A first month that's mostly observed is passed over with no caveat.** The file runs from 5 March 2015 to 31 March 2026. Each day of March 2015 is `20,10,1`, and each of March 2026 is `10,4,1`. It prints "…averaging 7°C, its warmest March on record, in readings that go back to March 2015." But the 27 observed days of March 2015 averaged 15°C. The open claim doesn't show that March, and says "No reading is missing." If every high in March 2020 is 14, it says "its second warmest March on record", also with no caveat. If the file begins a day sooner, the record is withheld. The rules are that a period which lacks over a tenth withholds nothing, and that days before the first reading aren't gaps. Should such a sentence count those days, or give the exact day that the readings go back to?
2. **"On record" ignores later days that are in the files.** Open the sample towns and press `[`, as a morning broadcast would. Ashby's 26.9 mm of 8 January 2027 is "its fifth wettest January day on record". The 33.8 mm of 9 January, which was just on the screen, makes it sixth. In the same way, yesterday is "its warmest day on record" when today was warmer. Only "(not today)" in the title hints at it. The ticket counts earlier occasions, but also says that a placing is never better than the readings in the files bear out. Should the sentence say "at the time", or the screen warn, when a later day did as well?
3. **NOAA's flags are ignored, like any other column.** 250 mm with a PRCP_ATTRIBUTES of `,X,7,0700` (failed a quality check) is "its wettest day on record". A 0 marked `P,,7,` (missing, presumed zero) joins two dry spells of four days into "9 days in a row", with no caveat. Should flagged readings count as missing, or be a fourth limit in README.md?
4. **A rainfall with a gap can be called a tie.** The day is 31 March 2026. 10 March 2026 had 11 mm, 10 March 2020 had 12 mm, and the rain of 11 March 2020 is blank. It "ties its wettest March on record", though any rain on the missing day would undo that. The sentence does count the missing day, but only the open claim says "41 mm or more". "Joint" is judged in the same way.
5. **A dropped claim takes its placing with it.** In the sample towns, Ashby's 4 October 2026 is its second wettest October day on record, and no listed claim says so. That happens to three claims in 2026.

README.md's three limits, which the owner has accepted, still apply: the wrong `--units`, 99.9 mm and a last row that's cut short are each trusted with no warning.

## 9 January 2027, a second review, at eb62ba1
Two small bugs: a Turkish town's history can be split in two, and a daily figure can run into its year. The code hasn't changed since the review above, so its bug and its questions still stand.

### What I tried
I looked where that review didn't.
- **Dropping and the open claim,** against a separate model in Python, on the sample towns and 1,600 made-up histories: about 218,000 claims, of which 14,000 were dropped, including 591 about a month or a year. Every rival's dates, figure and result agreed, as did the gaps of the fifth of the claims that I checked. One drop differed, and the program was right: a tied latest frost doesn't imply a tied coldest night for the date. Which rivals are shown was read, and not modeled.
- **The screens,** in a terminal: Tab and scrolling through a whole year and through 27,397 gaps, widths from 40 to 80, keys typed in one burst, and pasting.
- **The terminal:** Ctrl-Z and `fg`, SIGTERM, SIGHUP, a closed window, a full disk, redirected input and output, and odd values of TERM and TZ.
- **The files:** names in other cases and alphabets, ids without names, other encodings, quotes in unused columns, ragged rows, and dates beyond the readings.
- **Size.** 1,500 towns of 27 years open in 7 seconds, and `[` takes 8, even when narrowed to one town. Scrolling, opening and the town dialog are immediate.

No real station's file was to hand.

### Bug 1: a Turkish name in capitals is taken for another town
Input, as two files with `date,town,high`, in which each high is 10 except as it says:
- archive.csv has the town `AYDIN`, and each day from 2015 to 2025. 1 July 2020 has 40.
- recent.csv has the town `Aydın`, and each day from 1 January 2026 to 9 January 2027, which has 20.

**The right answer:** one town, with "its warmest day in six years, since the 40°C of 1 July 2020, and its second warmest day on record…". That's what `MÂCON` and `Mâcon` give. NOTES.md says "Town names are matched whatever their case", and AYDIN is Aydın in capitals.

**What it did:** it loaded two towns, and said "On 9 January 2027, Aydın had a high of 20°C, its warmest day on record, in readings that go back to January 2026." The warnings under the list do name AYDIN as lacking the day's readings. `İZMİR` and `İzmir` are split in the same way.

### Bug 2: in a narrow window, a daily figure runs into its year
Input: open the sample towns in a window of 64 columns by 24 rows, and press Enter.

**The right answer:** a date and a figure that can be told apart, as in `4 Jan 2027 6.3 mm`, or `4 Jan 20…6.3 mm` where there's less room.

**What it did:** the Daily rain panel showed `4 Jan 20276.3 mm` and `5 Jan 20270.4 mm`. At 68 columns it showed `9 Jan 202733.8 mm`, and at 60, `6 Jan 20270 mm`. The sentence was right.

### For the owner to decide
Each of these follows the rules as written, but could mislead a presenter.

1. **A frost on 1 July is the "earliest", even after one the night before.** Ashby's lows run from 2015 to 1 July 2026, and are -5 from December to February and otherwise 5. The last three are -1. The top claim is "its earliest frost on record", at 1 in 4,019, for what is the third night of a late cold snap. This would affect a highland station. Should an earliest claim need some frost-free weeks before it?
2. **An open claim can hide every run that exceeded it.** From 2015, each day has 1 mm, except 10 mm on 5 June 2021, and 20 mm on 6 June 2021 and on 9 January 2027. "Wettest three days in five years" opens into 22 mm that "equaled it" and ten runs that "fell short", so it looks like a tied record. The 31 mm of 5 to 7 June is left out, because it overlaps the named rival. Should the strongest run always be shown?
3. **A streak that a gap cut "fell short".** 1 June to 11 July 2020 is dry, except that 21 June is blank. A dry spell of 25 days is then the "longest on record", and the sentence owns up to one missing day. But both halves of 2020's spell show as "20 days, fell short", though that day could have made it 41. A run of rain or a season would say "has a gap". Should a streak too?
4. **One station id under two names is two towns.** Take Bug 1's files, with the id `X1` in both, and the towns `Ashby` and `Ashby Airport`. The renamed station has "its warmest day on record", in readings back to January 2026. Two ids for one town are refused. Should two towns for one id be?
5. **An unused column can still lose a row, or stop the program.** If `notes` holds just a ditto mark, `"`, on two rows in a row, CSV reads them as one quoted cell, and the second row is lost. A 40°C day went that way, and 35°C became "its warmest day on record", with one day said to be missing. A note of `2" of snow` is refused, and so is an accent in a file saved as Windows-1252. Should a cell that spans lines be refused, or README.md say that files must be strict CSV in UTF-8?
