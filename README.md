# Herring Quota Manager
Set yearly catch limits for a herring stock that you can only glimpse, then see what was really in the sea.

It's 1961. The skippers have never seen so many herring, and the survey boat says otherwise. You have 25 years to keep both the stock and the harbor town alive. At the end, the true stock is laid over each year's estimate, and you can replay the same sea to see whether another policy would have done better.

Before you set a quota, the Outlook page shows where it leads: the scientist's forecast for five seasons of it, beside a closure, break-even, the advice and the skippers' wish.

Before you buy a sonar survey, the desk shows what it's worth: how wide this spring's 90% range is, and about how wide a survey would leave it.

## Playing
It needs a UTF-8 terminal of at least 80 by 24.

    stet build
    tmp/main            # a random sea
    tmp/main --sea 1    # the same weather and luck every time

| Key | What it does |
|-|-|
| ← → or - + | Move the quota by 1,000 tonnes |
| ↑ ↓ | Move it by 10,000 |
| m | Match the scientist's advice |
| b | Break even: the least quota whose sales cover the fleet's upkeep |
| s | Buy a sonar survey, which is far better than the free trawl |
| a | Have the ages of last season's fish read |
| Enter | Fish the year |
| Tab, or a digit | Turn to the logbook, the ages, the handbook or the Outlook. Esc goes back |
| ? | Open the handbook, which has the rules, the figures and the scoring |
| r, n | On the ending's Truth and Compare pages, replay this sea or start a new one. n asks first |
| q | Quit |

The quota keys, m and b work on the desk and on the Outlook. s, a and Enter work on the desk alone.

## What's proved
Here "the evidence" is the logbook, with any ages that have been read.

- **The fish add up.** In every year class, those that hatched equal those caught, plus those that died, plus those still swimming. From one year to the next, a class only loses fish. Of those that weren't caught, just as many die as the handbook's rate and that winter call for.
- **The fleet never lands more than your quota,** and the logbook's landings are the weight of the fish that were taken, rounded up to a tonne. That it lands all that it can is only tested.
- **The scientist's estimates and advice come from the evidence alone,** and are always up to date with it. Two games with the same evidence get the same estimates and advice, whatever their seas. That you can read all of the evidence is only tested.
- **The advice is the largest safe quota,** in whole thousands up to 150,000, or a closure if none is safe. A safe quota is at most a fifth of the estimate, and leaves the low end of the range out of danger.
- **The outlook gives nothing away.** Two games with the same evidence, boats and savings get the same forecasts, young classes and break-even, whatever their seas. That the boats and savings follow from the logbook is only tested.
- **The two widths come from the evidence alone,** so neither the quota nor the budget moves them. They're there until you buy this spring's survey, and then they go. Today's width is the range's rounded top less its rounded bottom. The width with sonar is rounded too, and is never more than today's. That the width with sonar is a fair guide is only tested.
- **Rounding moves a figure in tonnes by a twentieth at most,** apart from the width with sonar, which may be rounded down. A range whose top is over a tenth above its bottom is rounded to different ends. Which step each figure is rounded to, and that the scientist's ranges are that wide, are only tested.
- **Turning to a page leaves the game as it was,** and setting the quota changes nothing else.
- **The ending judges the forecast for the quota that you fished.** Each year's is recorded just before the season, and later research doesn't alter it. That it's the one that the Outlook showed for next spring is only tested.
- **Break-even is the least quota, in whole thousands, whose sales cover a fleet's upkeep.** That it uses today's fleet and price is only tested.
- **A chance is 0% or 100% just when it happens in none or all of the imagined futures.** Any other is within a point of their share. Counting those futures is only tested.
- **A sea's luck doesn't depend on your choices.** Each year's weather and price come from the sea's number and the year. The trawl, the sonar and the catch rate come from that spring's true stock and that year's luck, and the age sample from the season's catch and its luck. Next year's fish and town follow from this year's, your quota and that luck, and buying research changes neither. A replay starts the same sea afresh. The formulas that turn luck into a reading or a number of young are only tested, as is counting the catch by age.
- **Boats never come back,** and some leave just when savings and sales can't cover the fleet's upkeep. Landing more in a season never costs a boat in that season. How many boats leave is only tested.
- **You get the research that you pay for,** at its price, and each kind once a year at most. It's refused only if you already have it, the term is over, the budget can't cover it or there's no sample to read. A refusal changes nothing. That there's a sample whenever fish were landed is only tested.
- **The true stock is given out only when the term is over,** after 25 seasons or the town's death. You then get the stock that was really there each spring, and the real ledgers. Adding the adults up into tonnes is only tested.

Three gaps run through these rules:
- **The town's money.** What a catch sells for, and how much the town has saved after a season, are only tested. The rules for break-even and for boats rest on them.
- **The keys and the screen.** That each key does its job and nothing more, and that each page shows the right figures, is only tested.
- **Crashes.** It isn't proved that the program never crashes. It checks its arithmetic and indexes as it runs, and that no year is fished once the term is over, and a failed check is a panic.

The compiler also enforces the limits in package.stet, which say which modules may draw a sea's luck, or start or advance a game.

## What's only tested
- **That the uncertainty is honest.** Over 50 seas, the 90% range has to hold the truth in 85% to 95% of springs, and miss on both sides. That's tried with each mix of research, at a light quota and a ruinous one, and with quotas that follow the advice, swing or close seasons. The springs after a closure have to pass by themselves too, and over 400 seas, those with an estimate under 10,000 t have to be from 87% to 93%. In those springs, and however surprising a spring's research is, the top of the range stays over a tenth above the bottom. Given the same luck, the scientist's biology matches the sea's, apart from rounding.
- **That the scientist heeds the landings.** After shortfalls of up to 3%, of 3% to 8% and of more, each with research and without, 1,500 springs are judged. The truth has to be under the range 1 time in 20, over it as often, and under the estimate half of the time, within sampling error. So does next spring's forecast. On either side of the fish running out, every guess that's kept would have landed what the fleet did, to a tonne. On 200 seas that end a tonne short, the range allows for no more than the handbook says can be left. One rare kind of spring is a little too gloomy: with no research, when a stock that ran out once has recovered and only just runs out again, the truth is over the range about 8 times in 100.
- **That the outlook is honest.** Five seasons of each of seven quotas, from a closure to 150,000 t, are forecast on 400 seas and then really fished, once after good times and once after a decline. Each coming spring's range, and each young class's, has to hold the truth 85% to 95% of the time, and miss on both sides. The chances of danger and of the town's death have to come true as often as they say, within sampling error. Given the same fish and luck, an imagined future matches the real world, apart from rounding. Every quota meets the same imagined luck.
- **That the width with sonar is a fair guide.** Surveys are really bought on 40 seas at a light quota and on 240 at a ruinous one. Each kind of weather is judged apart, and in a decline so are estimates above the danger line, under it and under 10,000 t. In each group, the ranges that are left have to average within 7% of the figure, be wider than it 35% to 65% of the time, and be within a third of it 7 times in 10.
- **That you can see all the evidence.** The logbook is copied back from its pages at 80 by 24, and has to equal the scientist's. The handbook's figures are checked too.
- **That the screens show the right numbers.** The desk's figures, and its chart's line, range, surveys and bars, are read off the screen in each spring of a few terms. So are the desk's money line, the Outlook's rows, chart and young classes, the bars for ages, and the ending's charts, counts, ledger, score and comparison.
- **That two policies meet the same luck,** as worked back out of their surveys, catch rates, age samples, spawning and winters. The same keys on the same sea give the same ending, and each adviser's term is one that you could have played.
- That a term ends the same way whether or not you look at the Outlook, and that the built program's desk and Outlook can follow a key within a tenth of a second.
- That the ending's count equals the years that it shows as inside the range, and that each year's verdict is right.
- That no one key or click starts a new sea, that only y, n and Esc act under that question, and that Compare opens with your latest attempt in view.
- That an estimate is never revised with hindsight.
- The biology, the prices and the score, and that heeding the scientist beats fixed quotas on average.

## The code
| In src/ | What it has |
|-|-|
| biology, weather, calendar | What everyone knows |
| sea, stock, town, world | The luck, and what really happens |
| fishery, sampling, logbook | One term, which hides the world and writes down glimpses of it |
| guess, scientist, advice, game | The estimates, by a particle filter, and the advice |
| forecast | Where a quota leads, by playing the scientist's guesses forward |
| sonar | How wide a survey would leave the range, by trying imagined readings on those guesses |
| score, attempt | The ending's marks, and the advisers' own terms |
| app, view, the pages, chart, reports | The screen and its keys |
