# Notes

## Open questions
The spec is a brief, so these were decided without the owner.
- **What do station histories look like?** They're CSV files with a date, a high, a low and the rain. One bad cell stops the program and names its line, since a guess could end up on air.
- **Which day is today?** It's the latest day with a reading, up to the computer's date. A sentence gives its date and never says "today", so an old file can't make it false.
- **What is rarity?** It's the number of observed days that a claim stands above, and not the years that it reaches back. So the wettest day in nine years outranks the warmest 9 January in sixty.

## Rules that always hold
1. A tie is never called a new record.
2. A claim that says "since" names the most recent occasion that equaled or exceeded today's.
3. A claim that reaches across missing readings says so.
4. A missing day never extends a streak.
5. No claim is listed beside a stronger one that implies it, and no claim is dropped without one.
6. The rarest claim comes first.
7. The sentence that's printed is the one for the claim that I chose.
