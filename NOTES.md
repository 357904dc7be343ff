# Notes

## Open questions
- The spec doesn't say how long a generation is. Here it's 25 years.
- The spec says that boats leave for good, and not whether new ones can come. Here none do.
- The spec doesn't ask for saved games, so nothing is saved. A sea is known by its number, and
  attempts at it are compared until the program ends.
- The spec opens with skippers who have never seen so many herring, and a survey that says
  otherwise. Must every sea open that way? The briefing always says so, but the desk's reports follow
  the sea's luck: in 1961 the skippers say it on 87% of seas, and the trawl is up on the year before
  on 25%. A random sea could be picked from just those that fit.
- The sea's number is on the screen throughout, so a player can see its ending in a second terminal.
  Should a random sea's number be hidden until the term is over?

## Rules that must always hold
1. **The fish add up.** A year class only shrinks, and only by being caught or dying naturally.
2. **My limit is the limit.** The fleet never lands more than the quota, and what it reports is
   what it took out of the sea.
3. **The scientist knows nothing that I can't see.** The estimate and the recommended quota come
   from the logbook and the handbook alone, and the true stock stays hidden until the end.
4. **The scientist's range is honest.** The truth is inside a 90% range about 9 times in 10, even
   in a collapse, and a surprise never makes the scientist certain.
5. **The same sea brings the same luck,** whatever quotas I set and whatever research I buy.
6. **A boat that leaves is gone for good,** and none leaves while the harbor can pay its way.
7. **I get the research that I pay for,** and never pay twice or with money that isn't there.

## Other rules
The handbook in the game gives the biology, the town's money and the score. Besides those:
- The player inherits four logged seasons, 1957 to 1960, which don't count toward the score.
- A quota is from 0 to 150,000 tonnes, and carries over from one year to the next.
- The fleet lands less than the quota if it has too few boats or days, or if the fish run out.
- A collapse of the stock doesn't end the term, since that would give the truth away. Only the
  town's death ends it early, and a dead town's boats earn no marks.
- Research revises this year's estimate at once. Earlier estimates are never revised, so the ending
  shows each as it stood when that year's quota was set.
- The town reports an idle cannery after a season of under 12,000 tonnes, unless boats have left.
- Ages can be read only if fish were landed the season before. A second look at them is free.
- In the comparison, the scientist follows their own advice, and buys a sonar survey every second
  year and an age reading every third. The skippers set the quota that they ask for.
- A new sea forgets the attempts at the last one.
- Quitting in the middle of a term asks first. On quitting, the program prints the sea's number.
- In a terminal smaller than 80 by 24, the game waits for more room, and q quits without asking.
