# Notes

## Open questions
- The spec doesn't say how long a generation is. Here it's 25 years.
- The spec says that boats leave for good, and not whether new ones can come. Here none do.
- The spec doesn't ask for saved games, so nothing is saved. A sea is known by its number, and
  attempts at it are compared until the program ends.

## Rules that must always hold
1. **The fish add up.** A year class only shrinks, and only by being caught or dying naturally.
2. **My limit is the limit.** The fleet never lands more than the quota, and what it reports is
   what it took out of the sea.
3. **The scientist knows nothing that I can't see.** The estimate and the recommended quota come
   from the logbook and the handbook alone, and the true stock stays hidden until the end.
4. **The scientist's range is honest.** The truth is inside a 90% range about 9 times in 10.
5. **The same sea brings the same luck,** whatever quotas I set and whatever research I buy.
6. **A boat that leaves is gone for good,** and none leaves while the harbor can pay its way.
7. **I get the research that I pay for,** and never pay twice or with money that isn't there.
