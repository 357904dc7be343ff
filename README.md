# Herring Quota Manager
This is a terminal game about deciding when you can't be sure. You set yearly catch limits for a herring stock that you can only glimpse, and then you see what was really in the sea.

It's 1961. The skippers have never seen so many herring, and the survey boat says otherwise. You have a term of 25 years to keep both the stock and the harbor town alive. If you take too much, the herring fail. If you take too little, boats leave for good.

## Playing
The game needs a UTF-8 terminal of at least 80 by 24.

    stet build
    tmp/main            # a random sea
    tmp/main --sea 7    # the same weather and luck every time

Each year goes the same way.
1. **Read the desk.** The scientist gives an estimate of the stock, a range that should hold the truth 9 times in 10, and an advised quota.
2. **Buy research, if you want it.** Until you buy this spring's sonar survey, the desk shows how wide the range is and about how wide a survey would leave it, whether or not you can pay.
3. **Set a quota,** from 0 to 150,000 tonnes. It carries over to the next year. The Outlook page forecasts five seasons of it, beside a closure, break-even, the advice and the skippers' wish.
4. **Press Enter** to fish the year.

The term ends after 25 seasons, or sooner if the town dies. The ending lays the true stock over each year's estimate, and gives you a score. You can then replay the same sea and compare your attempts. The sea's number is always on the screen. Nothing is saved, so a new sea or quitting forgets those attempts.

| Key | What it does |
|-|-|
| ← → or - + | Move the quota by 1,000 tonnes |
| ↑ ↓ | Move it by 10,000 |
| m | Match the scientist's advice |
| b | Break even: the least quota, in whole thousands, whose sales at this year's price cover the upkeep of today's fleet |
| s | Buy a sonar survey, which is far better than the free trawl |
| a | Have the ages of last season's fish read |
| Enter | Fish the year |
| Tab, or a digit | Turn to another page. Esc goes back |
| ? | Open the handbook, which has the rules, the figures and the scoring |
| r, n | On the ending's Truth and Compare pages, replay this sea or start a new one. n asks first |
| q | Quit. In the middle of a term, it asks first |

The quota keys, m and b work on the desk and on the Outlook. s, a and Enter work on the desk alone.

### An example
Run `tmp/main --sea 7`, and press these keys in turn.

| Press | What it brings |
|-|-|
| Enter | The briefing closes. The scientist puts the stock at 455,000 t, in a range of 312,000–666,000 t. |
| s | Sonar narrows the range to 375,000–511,000 t. |
| m | Your quota becomes the advised 87,000 t. |
| 5 | The Outlook gives five seasons of that quota a 33% chance of putting the stock in danger. |
| Esc, then Enter | You fish the year. In 1962 the advice is down to 60,000 t. |
| m and Enter, 24 times | The ending says "The herring are holding on. The town is smaller, but alive." You keep 21 of 40 boats and score 52, where the scientist would have scored 68. |
| q | The game ends. |

## What's proved
These rules hold on every sea, however you play. "The evidence" means the logbook, with any ages that have been read.

**The sea and the town**
- The fish add up. In each year class, those that hatched equal those that were caught, have died or still swim. A class only loses fish. Of those that aren't caught, just as many die as the handbook's rate and that winter call for.
- The fleet never lands more than your quota. The logbook's landings are the weight of the fish that were taken, rounded up to a tonne.
- A sea's luck doesn't depend on your choices. The weather, the price, the surveys, the catch rate and the age sample come from that year's luck and the real fish. Next year's fish and town follow from this year's, your quota and that luck. Research changes neither, and a replay starts the same sea afresh.
- Boats never come back. Some leave just when savings and sales can't cover the upkeep, and landing more never costs a boat in that season.
- The true stock is given out only when the term is over. You then get the stock that was really there each spring, and the real ledgers.

**The scientist**
- The estimates, the advice and the desk's two widths come from the evidence alone, and are always up to date with it.
- The forecasts, the young classes and break-even come from the evidence, the boats and the savings alone.
- The advice is the largest safe quota, in whole thousands up to 150,000, or a closure if none is safe. A safe quota is at most a fifth of the estimate, and leaves the range's low end out of danger.
- The forecast that's kept for the ending is for the quota that you fished. It's made just before the season, and later research doesn't alter it.
- A chance is 0% or 100% just when it happens in none or all of the imagined futures. Any other is within a point of their share.

**The desk**
- You get the research that you pay for, at its price, and each kind once a year at most. It's refused only if you have it already, the term is over, the budget is short or there's no sample to read. A refusal changes nothing.
- Turning to a page leaves the game as it was, and setting the quota changes nothing else in it.
- Break-even is the least quota, in whole thousands, whose sales cover a fleet's upkeep.
- The two widths are there until you buy this spring's survey. Today's is the range's rounded top less its rounded bottom. The one with sonar is rounded too, and is never more than today's.
- Rounding moves a figure in tonnes by a twentieth at most, apart from the width with sonar, which may be rounded down. If a range's top is over a tenth above its bottom, its ends are rounded to different figures.

The compiler also enforces the limits in package.stet, which say which modules may draw a sea's luck, or start or advance a game.

## What's only tested
### Where the proofs stop
It isn't proved that the program never crashes. As it runs, it checks its arithmetic, its indexes and that no year is fished once the term is over, and a failed check is a panic.

The rules above also rest on these jobs, which are only tested.

| Area | What the tests check |
|-|-|
| The keys and the screen | Each key does its job and nothing more, and each page shows the right figures. |
| The town's money | A catch sells for the right sum, the town saves what it should, and the right number of boats leave. The rules for break-even and for boats rest on those sales and savings. |
| The fish | The fleet lands all that it can. The adults' tonnes and the catch's counts by age are added up correctly. |
| Luck | The formulas turn it into the right reading or number of young. |
| The evidence | You can read all of it, and the boats and savings follow from it. There's a sample of ages whenever fish were landed. |
| The Outlook | The futures are counted correctly. Break-even uses today's fleet and price. The forecast that's kept is the one that the Outlook showed for next spring. |
| Rounding | Each figure is rounded to the right step. The top of the scientist's range stays over a tenth above its bottom, even in a collapse or after surprising research. |

### The scientist's honesty
None of this is proved. The tests play many seas, and compare what the scientist said with the truth.
- **The range** holds the truth in 85% to 95% of springs, and misses on both sides. That's tried on 50 seas with each mix of research, at light, ruinous, advised, swinging and closed quotas. With an estimate under 10,000 t, it's 87% to 93%, on 400 seas.
- **After the fleet falls short,** the truth is under the range 1 time in 20, over it as often, and under the estimate half of the time, within sampling error. The same goes for next spring's forecast. That's tried on 1,500 springs for each size of shortfall, with research and without. The range also allows for no more fish than can be left.
- **The outlook's ranges** hold the truth 85% to 95% of the time, and its chances come true as often as they say, within sampling error. Seven quotas are forecast and then really fished on 400 seas, after good times and after a decline.
- **The width with sonar** is a fair guide. In each kind of weather, in good times and in a decline, real surveys leave ranges that average within 7% of it.

**One rare kind of spring is a little too gloomy.** With no research, when a stock that ran out once has recovered and only just runs out again, the truth is over the range about 8 times in 100, where it should be 5.

### Other tests
- Given the same fish and luck, the scientist's biology and an imagined future match the real ones, apart from rounding. Every quota meets the same imagined luck, and no estimate is revised with hindsight.
- The pages' figures and charts are read back off the screen, and the whole logbook can be copied from its pages at 80 by 24.
- The same keys on the same sea give the same ending, whether or not you look at the Outlook. Two policies meet the same luck, and each adviser's term is one that you could have played.
- The ending's count equals the years that it shows as inside the range.
- No one key or click starts a new sea, and Compare opens with your latest attempt in view.
- The built program's desk and Outlook can follow a key within a tenth of a second.
- The biology, the prices and the score are right, and heeding the scientist beats any fixed quota that was tried, on average.

## The code
| In src/ | What it has |
|-|-|
| biology, weather, calendar | What everyone knows |
| sea, stock, town, world | The luck, and what really happens |
| fishery, sampling, logbook | One term, which hides the world and writes down glimpses of it |
| guess, scientist, statistics | The estimates, by a particle filter |
| advice | The scientist's quota, the skippers' and break-even |
| forecast | Where a quota leads, by playing the scientist's guesses forward |
| sonar | How wide a survey would leave the range, by trying imagined readings on those guesses |
| game | A term together with what the scientist makes of it, and the quota |
| score, attempt | The ending's marks, and the advisers' own terms |
| main, app, view | The command line, the state of the interface, and the heading, page keys and dialogs |
| desk_page and the other pages, reports | One page each, and what people say at the desk |
| page_parts, chart, columns, amounts, ink | What the pages share |

A module's tests are beside it, so a page's are in a file such as desk_page.tests. view.tests has those that belong to no one page, and readme.tests plays the example above. test/run.stet plays the built program. These files hold the helpers that tests share.

| In src/ | What it does |
|-|-|
| player.tests | Plays the game by its keys |
| screen_reader.tests, chart_reader.tests | Read figures and charts off the screen |
| score_model.tests | Works out a score from the handbook's words |
| honesty.tests | Judges ranges and chances against the truth |
