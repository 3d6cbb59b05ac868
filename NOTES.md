# Notes

## Open questions
There are none.

## Rules that always hold
They cover every kind of claim, with `m` on or off.

1. A tie is never called a new record.
2. A claim that says "since" names the most recent occasion that equaled or exceeded today's.
3. A claim that reaches across missing readings says so.
4. A missing day never extends a streak.
5. No claim is listed beside a stronger one that implies it, and no claim is dropped without one that's listed.
6. The rarest claim comes first.
7. The sentence that's printed is the one for the claim that I chose.
8. No claim rests on a day whose low is above its high, or on two station ids, whatever the order of the rows and files.
9. The sentence on the screen is whole or absent, at any window size.
10. No warmest, coldest or driest month or year, or start to one, reaches across a nearly whole period that did as well on its observed days.
11. A claim about a month or a year never drops or changes another kind of claim.
12. A placing is never better or worse than the readings in the files bear out.
13. A shared place is always called joint, and no other is.
14. A placing plays no part in which claims are listed or dropped, or in their headlines, rarity or order.
15. A sentence says "on record" without "up to then" only if the town has no later reading of what it measures.
16. A column that the program doesn't use never changes a claim. Every row is read, or the file is refused.
17. Names that differ only in case are one town, whatever the order of the files.

## Other rules
**Comparing**
- The day that's reported on is at first the latest with a reading, up to the computer's date. A sentence gives its date and never says "today", so an old file can't make it false.
- Rarity counts observed days, and not the years that a claim reaches back. So the wettest day in nine years outranks the warmest 9 January in sixty.
- A claim is listed only if its rarity is at least 1 in 10. A tied record's rarity is shared among the days that hold it, unless the wait since the last of them is longer. It never counts more days than it beat.
- Days after the one that's being reported on play no part in which claims are listed, or in their headlines, places, gaps, rarity or order. They only add "up to then" to the sentence. Any later reading does that, even one in another month than the claim's, or dated after the computer's date.
- A claim about several days needs a reading for each of its own. Its rivals include runs that overlap it, so a storm isn't claimed again as it passes.
- A past run with a gap is still a rival if the rain that was observed is enough. A run of temperatures with a gap isn't compared.
- Runs of warm or cold days are compared by their highs.
- A frost is a low of 0°C or 32°F or less. A hot day reaches 30°C or 90°F. A wet day has any measurable rain. A streak is at least three days long.
- The frost season starts on 1 July, and the hot season on 1 January. They swap for a town whose Julys are colder than its Januaries, going by its lows for frosts and its highs for hot days. If either month was never observed, the town gets no such earliest or latest claim.
- "Earliest" is claimed only in a season's first half, and "latest" only in its second. Either has to beat a season that was observed, and the same calendar date is a tie.
- "In nine years" is rounded down. For a month or a year it's the difference between the two years, so from 28 February 2026, February 2020 is six years back. Under two years, the claim gives only the date.

**Months and years**
- A period runs from the first day of the month or the year to the day on the screen, and is compared with the same dates in every earlier year. On the last day of February, every year's period runs to the end of February. 28 February in a leap year is still a "start to February".
- The month counts from its 7th day, and the year from 1 February. Each is a "start to" until its last day.
- Rain is the period's total. Temperature is the mean of all its highs and lows, compared exactly and shown to the nearest hundredth. For that, a day that lacks either reading is missing, and the readings go back to the first day with both.
- Today's period needs every day's reading. A past period that lacks a day is a rival only of a wettest claim, when its observed rain is enough, and is shown only under a wettest claim. If it began before the first reading, its dates are given from that reading on, as a run's are.
- A past period is nearly whole if it lacks some of its days, but at most a tenth. Days before the first reading count toward the tenth, though they aren't gaps. A tied record reaches across every earlier period, so a nearly whole one withholds it even from before the tie.
- For rarity, a fully observed period counts as one day under a "start to", and as its own number of days under a whole month or year. Any other counts for nothing.

**Placings**
- A "since" claim about one day, a month or a year, or the start to one, gives its place if that's second to fifth. Runs of days, streaks and seasons get none.
- The place is one more than the number of earlier occasions that exceeded today's, and it's joint if one equaled it. They're judged as the claim's rivals are, so a month with a gap counts only for the wettest, by its observed rain.
- The claim's own readings must go back ten whole years from the day on the screen. Ten years from 29 February are up on 1 March.

**Gaps and implied claims**
- A record, a tied one or a claim with a placing reaches back to the town's first reading of that measure. Days before that aren't gaps.
- A gap counts only if the claim compares that day. A missing July day is no gap in the warmest January day.
- One claim implies another if it says that today beat every day that the other does, by the same measure. A record is dropped only for another record, and a tie only for another tie. The wettest three days don't imply the wettest day.
- A season's claim can imply one about the coldest night or the warmest day, but is never dropped itself. The latest frost says that none followed its rival that season, and the earliest says nothing of the rest of its rival's season.
- A month's or a year's claim is dropped only for one over the same dates: the wettest for the wettest seven or 30 days, and the driest for a dry spell. A dry spell that takes in 29 February drops nothing, since other years' periods are a day shorter. Runs of warm or cold days go by their highs, so they drop no mean.
- An open claim shows the rival that it names, the five closest since then and the five strongest before, leaving out any that overlap.
- A rival that didn't reach today "has a gap", and isn't said to fall short, if it's a run of rain or a season that an unobserved day could have lifted. Here, days before the first reading count as unobserved.

**Files**
- One bad cell stops the program and names its file and line, since a guess could end up on air.
- A cell spans lines if it holds a line feed or a carriage return, or if its quote is still open when the next line begins. That goes for a heading too.
- A row of blank cells is skipped. One with just a note has no date, so it stops the program.
- A reading has at most three decimal places, and lies within -95 to 65°C, -140 to 150°F, 0 to 2,000 mm or 0 to 80 inches. That refuses a code for "missing" such as -9999. The codes -99°F and 999 mm are refused too, with or without more nines after the point.
- Two different readings for one town, day and measure stop the program.
- A town is named as it was first read.
- A low above that day's high stops the program, on any date, at whichever of the two was read second. Equal figures are fine.
- A town's second station id stops the program where it first appears, even in a row with no readings. Spaces around an id don't count, but its case does. An id that stands in for a missing name is still an id.

**Screens**
- `m`, on the list, narrows to the claims about months and years, and the row above the list says so. It combines with the town and the topic, and stays on until it's pressed again. While it's on, no claim is dropped for one that it hides.
- An open month or year lists every day of the selected period, with its rain or the mean of its high and low.
- In an open claim, a space parts each date from its figure, or from "missing", at any width. The date is cut to make room.
- A headline whose range of dates doesn't fit gives only the range's last day. If that doesn't fit either, it's that shorter headline that's cut. The sentence always has the whole range.
- The list counts the towns that lack one of the day's readings, or have none at all, and names as many as fit in three rows. Narrowed to a town, it warns of just that one.
- Above that, one row names the measures that a town has no reading of on any date, in the order high, low, rain, and is cut if it doesn't fit. It follows the narrowing, where heat and cold both mean high and low. It leaves out a town with no readings at all.
- On both screens, the sentence gets its room before the list, the warnings, the rivals and the key help. If its frame can't fit under the title, "Enlarge the window" takes its place. It's hidden while the town dialog would cover any of it.
- The title says when the day isn't today.
