# Herring Quota Manager
Set yearly catch limits for a herring stock that you can only glimpse, then see what was really in the sea.

It's 1961. The skippers have never seen so many herring, and the survey boat says otherwise. You have 25 years to keep both the stock and the harbor town alive. At the end, the true stock is laid over each year's estimate, and you can replay the same sea to see whether another policy would have done better.

## Playing
It needs a UTF-8 terminal of at least 80 by 24.

    stet build
    tmp/main            # a random sea
    tmp/main --sea 1    # the same weather and luck every time

| Key | What it does |
|-|-|
| ← → or - + | Move the quota by 1,000 tonnes |
| ↑ ↓ | Move it by 10,000 |
| m | Match the scientist's advice |
| s | Buy a sonar survey, which is far better than the free trawl |
| a | Have the ages of last season's fish read |
| Enter | Fish the year |
| Tab, or a digit | Turn to the logbook, the ages or the handbook. Esc goes back |
| ? | Open the handbook, which has the rules, the figures and the scoring |
| r, n | After the ending, replay this sea or start a new one |
| q | Quit |

## What's proved
- **The fish add up.** In every year class, those that hatched equal those caught, plus those that died, plus those still swimming. From one year to the next, a class only loses fish.
- **The fleet never lands more than your quota,** and the logbook's landings are the weight of the fish that were taken, rounded up to a tonne.
- **The scientist's estimates are a function of the logbook alone,** and are never behind it. The rule for the advice gives at most a fifth of the estimate, and never leaves the low end of the range in danger unless it's advising a closure.
- **A sea's luck doesn't depend on your choices.** Each year's weather and price come from the sea's number and the year. The next year's fish and town follow from this year's, your quota and that luck, and buying research changes neither.
- **Boats never come back,** and one leaves only when savings and sales can't cover the fleet's upkeep. Landing more in a season never costs a boat in that season.
- **Research is paid for once a year at most,** at its price and only if the budget covers it. A refusal changes nothing.
- **The fishery gives out the true stock only when the term is over.**

These cover the calls that return. That the program never panics isn't proved: its arithmetic and indexes are checked as it runs.

## What's only tested
- **That the uncertainty is honest.** Over 50 seas, with light fishing and through collapses, and with each mix of research, the 90% range has to hold the truth in 85% to 95% of springs.
- That every figure the scientist uses is on a page that you can read, and that the screens show the right numbers.
- That a survey errs by the same factor under any policy, and that the same keys on the same sea give the same ending.
- The biology, the prices and the score, and that heeding the scientist beats fixed quotas on average.

## The code
| In src/ | What it has |
|-|-|
| biology, weather, calendar | What everyone knows |
| sea, stock, town, world | The luck, and what really happens |
| fishery, sampling, logbook | One term, which hides the world and writes down glimpses of it |
| guess, scientist, advice, game | The estimates, by a particle filter, and the advice |
| score, attempt | The ending's marks, and the advisers' own terms |
| app, view, the pages, chart, reports | The screen and its keys |
