# Reviews

## 2027-01-06, of commit 0296367
One small bug, in how a range is written. No panic, lost work or leak of the true stock was found.

### What was tried
- **About 7,500 whole terms on 1,440 seas** (154,000 springs), with each mix of research. The quotas
  followed each adviser, broke even, swung, were random or ruinous, or first shrank the fleet to 12
  or 17 boats. True stocks ran from 124 t to 3 million t.
  - This spring's range and next spring's forecast each held the truth 90% of the time, and stayed
    near that by year, weather, research and size of stock. The one-season chances of danger and of
    the town's death came true about as often as they said. Longer forecasts weren't swept.
  - 145,000 surveys left ranges 1% wider than "With sonar" on average, and within 9% in each weather
    and size of stock. That figure was never more than today's width.
- **The built program in a terminal:** every page, keys typed before it starts or in a burst, a
  paste, Ctrl and Alt keys, sizes from 1 by 1 to 500 by 200, resizing under a dialog, Ctrl-C, closing
  the terminal, no terminal, odd `--sea` values, and seven attempts at one sea and then a new sea.

### Bugs
1. **With a few hundred tonnes left, the desk shows a scientist who has no doubt.** It's minor: it was
   seen in 5 springs of the 154,000, each the town's last, when no choice mattered any more.
   - Input: `--sea 666`, with no research. Set 0 t in 1961 to 1963, 6,000 t in 1964, break-even (b) in
     1965, and 150,000 t from 1966. Look at the desk in 1979, and then press s.
   - Right answer: a range whose ends differ, and a width above 0. The scientist's own range is 155 to
     232 t. SPEC.md asks for honest uncertainty, rule 4 in NOTES.md says that this holds in a collapse
     too, and README.md says that the top of the range stays over a tenth above the bottom.
   - What it did: "90% 200–200 t", "Range 0 t wide" and "With sonar ~0 t". After the survey, the range
     is still "200–200 t".

### For the owner to decide
- **Should the ending's count agree with the figures that it shows?** On `--sea 3` with 150,000 t every
  year, it says that the truth was inside the range in 13 springs of 17. Stepping through the years
  with ← finds 16, since a near miss reads as a hit: "truly 13,000 t, estimated at 15,000 t
  (13,000–20,000 t)". The count is right for the unrounded figures, but a player can't check it.
- **Should q ask first in a terminal that's too small?** NOTES.md says that it doesn't, and nothing is
  saved, so one key there loses the term and every attempt at that sea.
