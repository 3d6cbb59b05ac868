# Notes

## Rules that always hold
1. A tie is never called a new record.
2. A claim that says "since" names the most recent occasion that equaled or exceeded today's.
3. A claim that reaches across missing readings says so.
4. A missing day never extends a streak.
5. With `m` on or off, no claim is listed beside a stronger one that implies it, and none is dropped without one that's listed. A month or a year never drops or changes another kind of claim.
6. The rarest claim comes first.
7. The sentence that's printed is the chosen claim's.
8. The sentence on the screen is whole or absent, at any window size.
9. No warmest, coldest or driest month or year, or start to one, reaches across a nearly whole period that did as well on its observed days.
10. A placing is just what the readings in the files bear out, and is called joint if and only if it's shared. It plays no part in which claims are listed, or in their headlines, rarity or order.
11. A sentence says "on record" without "up to then" only if the town has no later reading of what it measures.
12. Whatever the order of the rows and files, names that differ only in case are one town, and no claim rests on a day whose low is above its high, or on two station ids.
13. A column that the program doesn't use never changes a claim. Every row is read, or the file is refused.

## Other rules
These add to what SPEC.md and README.md say, in the README's terms.

**Comparing**
- A claim is listed only if its rarity is at least 1 in 10. A tied record's rarity is shared among the days that hold it, unless the wait since the last of them is longer. It never counts more days than it beat.
- A claim about several days needs a reading for each of its own. Its rivals include runs that overlap it, so a storm isn't claimed again as it passes.
- Runs of warm or cold days are compared by their highs.
- A frost is a low of 0°C or 32°F or less. A hot day reaches 30°C or 90°F. A wet day has any measurable rain. A streak is at least three days long.
- The frost season starts on 1 July, and the hot season on 1 January. They swap for a town whose Julys are colder than its Januaries, going by its lows for frosts and its highs for hot days. If either month was never observed, the town gets no such earliest or latest claim.
- "Earliest" is claimed only in a season's first half, and "latest" only in its second. Either has to beat a season that was observed, and the same calendar date is a tie.
- On the last day of February, every year's period runs to the end of February. 28 February in a leap year is still a "start to February".
- For a mean, a day that lacks its high or its low is missing, and the readings go back to the first day with both.
- A placing's ten years are of the claim's own readings, up to today. Ten years from 29 February are up on 1 March.

**Wording**
- A sentence gives its date and never says "today", so an old file can't make it false.
- Any later reading adds "up to then", even one in another month than the claim's, or dated after the computer's date. It changes nothing else.
- "In nine years" counts whole years since the rival ended. For a month or a year it's the difference between the two years, so from 28 February 2026, February 2020 is six years back. Under two years, the claim gives only the date.
- A run or a period that began before the first reading is dated from that reading.

**Implied claims**
- One claim implies another if it says that today beat every day that the other does, by the same measure. A record is dropped only for another record, and a tie only for another tie. The wettest three days don't imply the wettest day.
- A season's claim can imply one about the coldest night or the warmest day, but is never dropped itself. The latest frost says that none followed its rival that season, and the earliest says nothing of the rest of its rival's season.
- A month's or a year's claim is dropped only for one over the same dates: the wettest for the wettest seven or 30 days, and the driest for a dry spell. A dry spell that takes in 29 February drops nothing, since other years' periods are a day shorter. A run of warm or cold days drops no mean.

**Files**
- A cell spans lines if it holds a line feed or a carriage return, or if its quote is still open when the next line begins. That goes for a heading too.
- A row of blank cells is skipped. One with just a note has no date, so it's refused.
- A reading has at most three decimal places, and lies within -95 to 65°C, -140 to 150°F, 0 to 2,000 mm or 0 to 80 inches. The codes -99°F and 999 mm are refused too, with or without more nines after the point.
- Two different readings for one town, day and measure are refused.
- A low above that day's high is refused on any date, at whichever of the two was read second.
- A town's second station id is refused where it first appears, even in a row with no readings. Spaces around an id don't count, but its case does. An id that stands in for a missing name is still an id.
- A file with no date column, or no measure, is refused at line 1, even if blank lines come before its headings.
- A town is named as it was first read. Towns are ordered by the code points of those names in lower case, so Åby comes after Orsk.

**The list**
- `m` works only on the list. It stays on until it's pressed again, and the row above the list says so.
- A headline whose range of dates doesn't fit gives only the range's last day. If that doesn't fit either, it's that shorter headline that's cut.
- The list counts the towns that lack one of the day's readings, or have none at all, and names as many as fit in three rows. Narrowed to a town, it warns of just that one.
- Above that, "Not in the files" takes one row, gives the measures in the order high, low, rain, and is cut if it doesn't fit. It follows the narrowing, where heat and cold both mean high and low. It leaves out a town with no readings at all.

**An open claim**
- It shows the rival that it names, the five closest since then and the five strongest before.
- A rival that didn't reach today "has a gap", and isn't said to fall short, if it's a run of rain or a season that an unobserved day could have lifted. Here, days before the first reading count as unobserved.
- A month or a year lists every day of the selected period, with its rain or the mean of its high and low.
- A space parts each date from its figure, or from "missing", at any width. The date is cut to make room.

**Both screens**
- The sentence gets its room before the list, the warnings, the rivals and the key help. "Enlarge the window" takes its place if its frame can't fit under the title. It's hidden while the town dialog would cover any of it.
- The title says when the day on the screen isn't the computer's date.
