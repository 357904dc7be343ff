# Notes

## Open questions
None.

## Rules that must always hold
1. **The fish add up.** A year class only shrinks, and only by being caught or dying naturally.
2. **My limit is the limit.** The fleet never lands more than the quota, and what it reports is
   what it took out of the sea.
3. **The scientist knows nothing that I can't see.** The estimate, the advice, the outlook and the
   width with sonar come from my evidence and the handbook alone. They know nothing of this sea's
   hidden fish or coming luck, and the true stock stays hidden until the end.
4. **The scientist is honest,** in good times, in a decline and in a collapse.
   - The truth is inside a 90% range about 9 times in 10. That goes for this spring's stock, the
     young classes, and the springs to come if I hold a row's quota.
   - The range misses on both sides, however near the fleet came to landing all that it could have,
     and a surprise never makes the scientist certain.
   - The outlook's chances come true about as often as they say.
   - Over many springs, in each kind of weather, the width with sonar is neither too hopeful nor too
     gloomy about the ranges that surveys leave.
5. **The same sea brings the same luck,** whatever quotas I set and whatever research I buy.
6. **A boat that leaves is gone for good,** and none leaves while the harbor can pay its way.
7. **I get the research that I pay for,** and never pay twice or with money that isn't there.
8. **Looking is free and changes nothing.** The same quotas and research on the same sea give the
   same estimates, advice, outlook and score, whatever I look at or try first.
9. **I can check the ending's count.** Its count of the scientist's ranges equals the number of
   years that it shows as inside.

## Other rules
The handbook in the game gives the biology, the town's money, the Outlook and the score. These are
the rules besides those, and besides what SPEC.md and README.md give.

### A term
- The briefing always opens as the spec does, but the desk's first reports follow the sea's luck.
- I inherit four logged seasons, 1957 to 1960, which don't count toward the score.
- The fleet lands less than the quota if it has too few boats or days, or if the fish run out.
- No new boat ever comes.
- The town reports an idle cannery after a season of under 12,000 tonnes, unless boats have left.
- A collapse of the stock doesn't end the term, since that would give the truth away. A dead town's
  boats earn no marks.

### The desk
- The scientist takes the landings at their word. If the fish ran out, by however little, the fleet
  took 70% of what its nets could hold. If they didn't, it took no more than that.
- Ages can be read only if fish were landed the season before. A second look at them is free.
- Rounded tonnes and numbers of fish are exact under 100, to tens under 1,000, to hundreds under
  10,000, and then to thousands. Halves go up.
- The width with sonar is the mean over the readings that the scientist imagines in this weather.
  It's rounded as other tonnes are, but downward where it would pass today's.
- Break-even takes no account of savings, or of whether that much can be landed.
- When the likely landings, rounded as they're written, are under my quota, the desk works out the
  money, the boats and the town's fate from that rounded figure. Otherwise it uses the whole quota.

### The Outlook
- It's the fifth page, during a term only. Near the term's end, it looks only as far as the seasons
  that are left.
- "Likely" is the median of the imagined futures. A chance is to the nearest percent, as long as
  that isn't a false 0% or 100%. This spring doesn't count toward the danger.
- The futures follow the game's rules. Where the town dies, fishing stops and it counts as no boats.
- A young class's number is of the fish that are alive this spring, and not of those that hatched.

### The ending
- Each year's estimate is shown as it stood when that year's quota was set.
- Whether the truth was under, inside or over a range goes by the unrounded figures, and so do the
  counts. A range includes its ends.
- The forecasts that are counted are those made the year before, for the quota that I set and with
  the research that I had by then, whether or not I looked.
- In the comparison, the scientist follows their own advice, and buys a sonar survey every second
  year and an age reading every third. The skippers set the quota that they ask for.
- Compare lists the scientist, the skippers, and then my attempts, latest first. After a term, it
  opens with the latest in view, and charts that against the scientist.

### Leaving
- Before a new sea, the question names this sea and how many of my attempts would go. y starts the
  new sea, n or Esc changes nothing, and no other key acts.
- On quitting, the program prints the sea's number.
- In a terminal smaller than 80 by 24, the game waits for more room, and q quits without asking.
