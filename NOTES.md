# Notes

## Open questions
None.

## Rules that must always hold
1. **The fish add up.** A year class only shrinks, and only by being caught or dying naturally.
2. **My limit is the limit.** The fleet never lands more than the quota, and what it reports is
   what it took out of the sea.
3. **The scientist knows nothing that I can't see.** The estimate and the recommended quota come
   from the logbook and the handbook alone, and the true stock stays hidden until the end.
4. **The scientist's range is honest.** The truth is inside a 90% range about 9 times in 10, even
   in a collapse, and a surprise never makes the scientist certain. It misses on both sides,
   however near the fleet came to landing all that it could have.
5. **The same sea brings the same luck,** whatever quotas I set and whatever research I buy.
6. **A boat that leaves is gone for good,** and none leaves while the harbor can pay its way.
7. **I get the research that I pay for,** and never pay twice or with money that isn't there.
8. **The outlook is honest.** If I hold a row's quota, the truth is inside its ranges about 9 times
   in 10, and its chances come true about as often as they say, in good times and in a decline. The
   young classes' ranges are as honest.
9. **The outlook comes only from evidence that I can see.** It knows nothing of this sea's hidden
   fish or coming luck.
10. **Looking is free and changes nothing.** The same quotas and research on the same sea give the
    same estimates, advice, outlook and score, whatever I look at or try first.
11. **The width with sonar is a fair guide.** Over many springs, in each kind of weather and in a
    decline too, it's neither too hopeful nor too gloomy about the ranges that surveys leave. Like
    the estimate, it comes only from evidence that I can see.
12. **I can check the ending's count.** Its count of the scientist's ranges equals the number of
    years that it shows as inside.

## Other rules
The handbook in the game gives the biology, the town's money, the Outlook and the score. Besides
those:
- A term is 25 years, and no new boat ever comes.
- Nothing is saved. A sea is known by its number, which is always on the screen, and attempts at it
  are compared until the program ends.
- The briefing always opens as the spec does, but the desk's first reports follow the sea's luck.
- The player inherits four logged seasons, 1957 to 1960, which don't count toward the score.
- A quota is from 0 to 150,000 tonnes, and carries over from one year to the next.
- The fleet lands less than the quota if it has too few boats or days, or if the fish run out.
- The scientist takes the landings at their word. If the fish ran out, by however little, the fleet
  took 70% of what its nets could hold. If they didn't, it took no more than that.
- A collapse of the stock doesn't end the term, since that would give the truth away. Only the
  town's death ends it early, and a dead town's boats earn no marks.
- Research revises this year's estimate at once. Earlier estimates are never revised, so the ending
  shows each as it stood when that year's quota was set.
- Rounded tonnes and numbers of fish are exact under 100, to tens under 1,000, to hundreds under
  10,000, and then to thousands. Halves go up.
- Until this spring's sonar survey is bought, the desk gives the width of the 90% range and about
  how wide a survey would leave it, whatever the budget. An age reading revises both at once, and
  the quota changes neither.
- The width with sonar is the mean over the readings that the scientist imagines in this weather.
- Today's width is the range's top less its bottom, as they're written, and isn't rounded again.
  The width with sonar is rounded as other tonnes are, but downward where it would pass today's.
- The Outlook is the fifth page, during a term only. Its rows are a closure, break-even, the advice,
  the skippers' wish and my quota. Each is held for five seasons, or for those left in the term.
- Break-even is the least quota, in whole thousands, whose sales at this year's price cover the
  upkeep of today's fleet. It takes no account of savings, or of whether that much can be landed.
- "Likely" is the median of the imagined futures. A chance is to the nearest percent, but is 0% or
  100% only for what happens in none or all of them. This spring doesn't count toward the danger.
- The futures follow the game's rules. Where the town dies, fishing stops and it counts as no boats.
  All rows face the same imagined luck, so equal quotas give equal figures.
- A young class's number is of the fish that are alive this spring, and not of those that hatched.
- The quota keys, m and b work on the desk and the Outlook, on the same quota, and the Outlook
  follows within a tenth of a second. Research and fishing are on the desk alone. Research revises
  the outlook at once.
- When the likely landings, rounded as they're written, are under my quota, the desk works out the
  money, the boats and the town's fate from that rounded figure. Otherwise it uses the whole quota.
- Each year of the ending says whether the truth was inside the range, under it or over it. That and
  the counts go by the unrounded figures, and a range includes its ends.
- The ending counts the springs in which the truth was inside the range forecast the year before,
  for the quota that I set and with the research that I had by then, whether or not I looked.
- The town reports an idle cannery after a season of under 12,000 tonnes, unless boats have left.
- Ages can be read only if fish were landed the season before. A second look at them is free.
- In the comparison, the scientist follows their own advice, and buys a sonar survey every second
  year and an age reading every third. The skippers set the quota that they ask for.
- Compare lists the scientist, the skippers, and then my attempts, latest first. After a term, it
  opens with the latest in view, and charts that against the scientist.
- A new sea forgets the attempts at the last one. So n asks first, and names the sea and how many of
  my attempts would go. y starts the new sea, n or Esc changes nothing, and no other key acts.
- Quitting in the middle of a term asks first. On quitting, the program prints the sea's number.
- In a terminal smaller than 80 by 24, the game waits for more room, and q quits without asking.
