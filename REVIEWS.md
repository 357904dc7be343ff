# Reviews

## 2027-01-06, of commit 0296367
One small bug, in how a range is written. No panic, lost work or leak of the true stock was found.

### What was tried
- **About 7,500 whole terms on 1,440 seas** (154,000 springs), with each mix of research. The quotas
  followed each adviser, broke even, swung, were random or ruinous, or first shrank the fleet to 12
  or 17 boats. True stocks ran from 124 t to 3 million t.
  - This spring's range and next spring's forecast each held the truth 90% of the time, and stayed
    near that by year, weather, research and size of stock. The one-season chances of danger and of
    the town's death came true about as often as they said. Longer forecasts weren't swept.
  - 145,000 surveys left ranges 1% wider than "With sonar" on average, and within 9% in each weather
    and size of stock. That figure was never more than today's width.
- **The built program in a terminal:** every page, keys typed before it starts or in a burst, a
  paste, Ctrl and Alt keys, sizes from 1 by 1 to 500 by 200, resizing under a dialog, Ctrl-C, closing
  the terminal, no terminal, odd `--sea` values, and seven attempts at one sea and then a new sea.

### Bugs
1. **With a few hundred tonnes left, the desk shows a scientist who has no doubt.** It's minor: it was
   seen in 5 springs of the 154,000, each the town's last, when no choice mattered any more.
   - Input: `--sea 666`, with no research. Set 0 t in 1961 to 1963, 6,000 t in 1964, break-even (b) in
     1965, and 150,000 t from 1966. Look at the desk in 1979, and then press s.
   - Right answer: a range whose ends differ, and a width above 0. The scientist's own range is 155 to
     232 t. SPEC.md asks for honest uncertainty, rule 4 in NOTES.md says that this holds in a collapse
     too, and README.md says that the top of the range stays over a tenth above the bottom.
   - What it did: "90% 200–200 t", "Range 0 t wide" and "With sonar ~0 t". After the survey, the range
     is still "200–200 t".

### For the owner to decide
- **Should the ending's count agree with the figures that it shows?** On `--sea 3` with 150,000 t every
  year, it says that the truth was inside the range in 13 springs of 17. Stepping through the years
  with ← finds 16, since a near miss reads as a hit: "truly 13,000 t, estimated at 15,000 t
  (13,000–20,000 t)". The count is right for the unrounded figures, but a player can't check it.
- **Should q ask first in a terminal that's too small?** NOTES.md says that it doesn't, and nothing is
  saved, so one key there loses the term and every attempt at that sea.

## 2027-01-06, a second review, of commit 0f661c0
One more bug: the scientist is too hopeful in the spring after the fish only just run out. The code
hasn't changed since the review above, so its bug and its questions are still open.

### What was tried
- **The whole Outlook on about 3,750 seas** (79,000 springs), with six policies and each mix of
  research. Every row's quota was then really fished. The ranges for one to five seasons, and those
  for the young classes, held the truth 88% to 93% of the time, by row, policy, research and size of
  stock. The chances of danger and of the town's death came true about as often as they said.
- **The longest run of missed forecasts,** 15 springs on sea 11815. Its surveys read low for years,
  and 30 times as many guesses still miss 13 of those springs, so that's luck.
- **The springs after the fish ran out,** on seas 1 to 12,000, at 85,000 t, break-even or the
  skippers' wish. That showed the bug below.
- **The opening of all 999,999 seas,** without the scientist. Each starts with 40 boats and 10.0M kr,
  and with 30,000 t to 2.9 million t of adults. Nine with the most extreme stocks, year classes or
  survey errors were played to the end in the built program, with no panic.
- **In the built program:** the last season's Outlook, each page of the ending, scrolling a list and
  coming back after a year or a replay, clicks and the wheel, and keys under the quit dialog.

### Bugs
1. **When the fish run out just short of the quota, the estimate and the Outlook are too hopeful.**
   A shortfall of up to 3% came up in 812 of the 12,000 terms.
   - Input: `--sea 7236`, with no research. Leave the quota at 85,000 t and fish until 1974. The logbook
     shows 83,773 t landed in 1973 by a fleet with time for 160,000 t, and the skippers say that the
     schools weren't there. Look at the desk and the Outlook.
   - Right answer: a range that allows for the fish having run out. By the handbook, the fleet took
     70% of all that its nets could hold, so that was 119,700 t. At most 196,000 t of adults can be
     left in 1974, even if every fish was three years old and the winter was the mildest. Rules 4 and
     8 in NOTES.md ask for ranges that hold the truth about 9 times in 10, in a collapse too.
   - What it did: "Adult stock 149,000 t" and "90% 74,000–292,000 t". The truth was 44,000 t. The
     Outlook gave a closure a 4% chance of danger, and gave 85,000 t as the likely landings of that
     quota. The fleet landed 46,000 t.
   - That's the worst case found at that quota with no research, but it isn't just luck. The misses
     are nearly all on the side that hurts, where an honest range would miss 5% on each:

     | Last season's shortfall | Springs | Truth under the range | Over it | Under the estimate |
     |-|-|-|-|-|
     | Up to 3% | 842 | 18% | 1% | 80% |
     | Those of them with no research | 198 | 22% | 1% | 79% |
     | 3% to 5% | 575 | 13% | 1% | 75% |
     | 5% to 8% | 885 | 9% | 1% | 72% |
     | 8% to 12% | 1,238 | 5% | 4% | 53% |
     | 12% to 25% | 4,005 | 5% | 5% | 50% |

     The shortfall is from what the fleet had the quota and the days to land. In the first row, next
     spring's truth was also under its forecast range 15% of the time, and over it 1%.

### For the owner to decide
- **Should n ask first?** NOTES.md says that a new sea forgets the attempts at the last one. One press
  dropped seven attempts, and the old sea's number left the screen with them. In the quit dialog, the
  same key means "keep playing".
- **Should Compare open with the latest attempt in view?** Its table has five rows, so from the
  fourth attempt on, you have to scroll to the one that you've just played.
- **Should a random sea ever start in danger?** 1,228 seas open under 100,000 t. Sea 864229 has
  30,000 t, and following the advice there scores 0.
