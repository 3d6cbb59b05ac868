# Reviews

## 9 January 2027, at 5954d0c
One bug, which refuses a good file. No claim was found that breaks the rules in NOTES.md.

### What I tried
- **The claims.** A separate model in Python, written for this review, gave the same sentence and rarity for all 31,439 claims of 1,500 made-up histories, before any were dropped. They had ties, gaps, leap days, both hemispheres and both units, and began on either side of ten years back. 1,856 had a placing. Dropping was read, and not modeled.
- **The files,** through the built program: a byte-order mark, CR LF, blank lines, quotes, NOAA's headings, repeated headings, odd numbers and dates, the years 0 and 9999, control characters in a name, reversed rows, one file twice, a file cut short, a link, a pipe and several time zones.
- **The screens,** in a terminal: the town dialog, resizing with a claim open, Ctrl-C, and 60 runs of random keys and clicks. In the 41 that ended on a claim, the highlighted row, the sentence on the screen and the printed one agreed.
- **Size.** 100 towns of 150 years, as 100 files or one of 200 MB, open in 2 to 3 seconds. `[` and `m` then take 3 to 4 seconds each.

No real station's file was to hand.

### Bug: two unused columns with the same heading stop the program
Input, as Ashby.csv:

    date,high,flag,low,flag,rain
    2027-01-09,10,,2,,1

- **The right answer:** it opens, as it does when the second `flag` is renamed `flag2`. README.md says "Any other column is ignored", and no reading is in doubt. A flag column beside each measure is an ordinary layout for a station's export.
- **What it did:** it printed `warmest: Ashby.csv, line 1: two columns have the same name`, and exited with 1. The message doesn't say which columns. The same happens with `Flag` and `flag`, and with two headings that are just a space.

Refusing two columns for one measure, such as `rain` and `PRCP`, is right.

### For the owner to decide
Each of these follows the rules as written, but could mislead a presenter. In 1 and 4, Ashby.csv has `date,high,low,rain`, and each day is `10,2,1` except as it says.

1. **A first month that's mostly observed is passed over with no caveat.** The file runs from 5 March 2015 to 31 March 2026. Each day of March 2015 is `20,10,1`, and each of March 2026 is `10,4,1`. It prints "…averaging 7°C, its warmest March on record, in readings that go back to March 2015." But the 27 observed days of March 2015 averaged 15°C. The open claim doesn't show that March, and says "No reading is missing." If every high in March 2020 is 14, it says "its second warmest March on record", also with no caveat. If the file begins a day sooner, the record is withheld. The rules are that a period which lacks over a tenth withholds nothing, and that days before the first reading aren't gaps. Should such a sentence count those days, or give the exact day that the readings go back to?
2. **"On record" ignores later days that are in the files.** Open the sample towns and press `[`, as a morning broadcast would. Ashby's 26.9 mm of 8 January 2027 is "its fifth wettest January day on record". The 33.8 mm of 9 January, which was just on the screen, makes it sixth. In the same way, yesterday is "its warmest day on record" when today was warmer. Only "(not today)" in the title hints at it. The ticket counts earlier occasions, but also says that a placing is never better than the readings in the files bear out. Should the sentence say "at the time", or the screen warn, when a later day did as well?
3. **NOAA's flags are ignored, like any other column.** 250 mm with a PRCP_ATTRIBUTES of `,X,7,0700` (failed a quality check) is "its wettest day on record". A 0 marked `P,,7,` (missing, presumed zero) joins two dry spells of four days into "9 days in a row", with no caveat. Should flagged readings count as missing, or be a fourth limit in README.md?
4. **A rainfall with a gap can be called a tie.** The day is 31 March 2026. 10 March 2026 had 11 mm, 10 March 2020 had 12 mm, and the rain of 11 March 2020 is blank. It "ties its wettest March on record", though any rain on the missing day would undo that. The sentence does count the missing day, but only the open claim says "41 mm or more". "Joint" is judged in the same way.
5. **A dropped claim takes its placing with it.** In the sample towns, Ashby's 4 October 2026 is its second wettest October day on record, and no listed claim says so. That happens to three claims in 2026.

README.md's three limits, which the owner has accepted, still apply: the wrong `--units`, 99.9 mm and a last row that's cut short are each trusted with no warning.
