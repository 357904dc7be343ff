import ./advice
import ./biology { Percent }
import ./fishery { Fishery, Research }
import ./honesty {
  Bet, Place, Scene, buy_available, expect_fair_odds, expect_honest, mix_for, place_of,
  research_mixes,
}
import ./logbook { Ages, Spring }
import ./sea { Sea }
import ./world { Quota }

// Plays a whole term, and buys this research whenever it's to be had, before setting the quota.
fn played_by(sea: Sea, wanted: [Research], policy: fn(Logbook) -> Quota) -> Fishery {
  var fishery = Fishery.new(sea)
  while not fishery.is_over() {
    buy_available(edit fishery, wanted)
    quota = policy(fishery.logbook)
    fishery.advance(quota)
  }

  fishery
}

fn played(sea: Sea, quota: Quota, wanted: [Research]) -> Fishery {
  played_by(sea, wanted, _ => quota)
}

fn latest(logbook: Logbook) -> Estimate { estimates(logbook).last() else panic("there's a spring") }

// How many times larger the top of the range is than the bottom.
fn width(estimate: Estimate) -> F64 { F64(estimate.high) / F64(estimate.low) }

// Where the truth lay in one spring, compared with the range.
data Verdict { place: Place, follows_closure: Bool }

fn verdicts_on_50_seas(wanted: [Research], policy: fn(Logbook) -> Quota) -> List<Verdict> {
  var verdicts = List<Verdict>()
  for sea in 1..=50 {
    fishery = played_by(sea, wanted, policy)
    truth = fishery.truth() else panic("the term is over")
    for at, estimate in estimates(fishery.logbook) {
      expect estimate.low <= estimate.best <= estimate.high
      verdicts.push(Verdict {
        place: place_of(truth.adults[at], estimate.low, estimate.high),
        follows_closure: at > 0 and fishery.logbook.past[at - 1].season.quota == 0,
      })
    }
  }

  verdicts
}

fn expect_honest_springs(verdicts: [Verdict]) {
  expect_honest(verdicts.map(verdict => verdict.place), least_sample: 300)
}

// The larger quota ruins most seas, so the ranges are also judged through a collapse.
test "the truth is in the 90% range about 9 times in 10, and escapes on both sides" {
  set_time_limit(120s)
  quota = each(40_000, 90_000)
  expect_honest_springs(verdicts_on_50_seas(each(research_mixes), _ => quota))
}

// Here an estimate that's too high raises the catch, so the scientist's errors feed back.
test "the range is honest when the quota follows the advice" {
  set_time_limit(300s)
  expect_honest_springs(
    verdicts_on_50_seas(each(research_mixes), logbook => advice.scientists_quota(latest(logbook)))
  )
}

test "the range is honest when the quota swings" {
  set_time_limit(120s)
  quotas: [Quota; 4] = [150_000, 10_000, 80_000, 20_000]
  expect_honest_springs(
    verdicts_on_50_seas(each(research_mixes), logbook => quotas[logbook.past.size % 4])
  )
}

test "the range is honest with closed seasons, and in the springs that follow them" {
  set_time_limit(120s)

  // From 1961: one closed season, and later two in a row.
  quotas: [Quota; 7] = [70_000, 0, 70_000, 70_000, 0, 0, 70_000]
  verdicts =
    verdicts_on_50_seas(each(research_mixes), logbook => quotas[(logbook.spring.year - 1961) % 7])
  expect_honest_springs(verdicts)
  expect_honest_springs(verdicts.filter(verdict => verdict.follows_closure))
}

// The surveys find mostly sprat by then, so the range rests on the landings.
test "the range is honest once the stock is nearly gone" {
  set_time_limit(120s)
  var springs = 0, hits = 0
  for sea in 1..=400 {
    fishery = played(sea, 80_000 + sea % 7 * 10_000, mix_for(sea))
    truth = fishery.truth() else panic("the term is over")
    for at, estimate in estimates(fishery.logbook) {
      if estimate.best >= 10_000 { continue }
      expect width(estimate) > 1.1
      springs += 1
      if place_of(truth.adults[at], estimate.low, estimate.high) is :inside { hits += 1 }
    }
  }

  expect springs >= 1000
  expect 870 <= hits * 1000 / springs <= 930
}

// The first spring, if any, after the fleet has fallen short by over `least` percent of what it had
// the quota and the days to land, and by no more than `most`.
fn after_shortfall(sea: Sea, mix: [Research], least: Percent, most: Percent) -> Scene? {
  var fishery = Fishery.new(sea)
  buy_available(edit fishery, mix)
  while not fishery.is_over() {
    fishery.advance(85_000)
    buy_available(edit fishery, mix)
    last = fishery.logbook.past[fishery.logbook.past.size - 1]
    shortfall = last.attempted() - last.season.landed
    if least * last.attempted() < 100 * shortfall <= most * last.attempted() {
      return Scene.of(fishery)
    }
  }

  none
}

// The truth is under a twentieth of the ranges, over a twentieth, and under half of the estimates.
fn expect_balanced(trials: [(Int, Estimate)]) {
  expect_fair_odds(trials.map(((truth, range)) => Bet { percent: 5, came_true: truth < range.low }))
  expect_fair_odds(trials.map(((truth, range)) => Bet {
    percent: 5,
    came_true: truth > range.high,
  }))

  expect_fair_odds(trials.map(((truth, range)) => Bet {
    percent: 50,
    came_true: truth < range.best,
  }))
}

// The forecast is judged here too, since finding these springs takes most of the time.
test "the estimate and next spring's forecast are honest after a shortfall of any size" {
  set_time_limit(600s)
  (least, most) = each((0, 3), (3, 8), (8, 100))

  // The first mix is no research, and the seas take the other three in turn.
  mixes = each(copy research_mixes[..1], copy research_mixes[1..])
  var estimates = List<(Int, Estimate)>(), forecasts = List<(Int, Estimate)>(), sea = 0
  while estimates.size < 1500 {
    sea += 1
    scene = after_shortfall(sea, mixes[sea % mixes.size], least, most) else continue
    estimate = Estimate.of(scene.guesses.map(guess => Int(guess.adults())))
    estimates.push((scene.world.stock.adult_tonnes(), estimate))
    quota = [0, 40_000, 85_000, 150_000][sea % 4]
    found = scene.forecast(quota, 1)
    forecasts.push((scene.sequel(quota).stocks[0], found.stocks[0]))
  }

  expect_balanced(estimates)
  expect_balanced(forecasts)
}

test "an estimate is never revised with hindsight" {
  logbook = played(1, 40_000, [:sonar_survey, :age_reading]).logbook
  years = each(0, 4, 17)
  earlier = Logbook { past: logbook.past[..years], spring: logbook.past[years].spring }
  expect estimates(earlier) == estimates(logbook)[..years + 1]
}

test "a sonar survey narrows the range" {
  var fishery = Fishery.new(each(1..=5))
  before = latest(fishery.logbook)
  fishery.buy(:sonar_survey)
  expect width(latest(fishery.logbook)) < width(before)
}

test "reading ages narrows the range over a term" {
  blind = latest(played(1, 30_000, []).logbook)
  expect width(latest(played(1, 30_000, [:age_reading]).logbook)) < width(blind)
}

test "the estimate follows the survey, whatever is really there" {
  logbook = Fishery.new(1).logbook
  bests = [150_000, 300_000, 600_000].map(reading => {
    latest(Logbook { ..logbook, spring: Spring { ..logbook.spring, sonar_survey: reading } }).best
  })

  expect bests[0] < bests[1] < bests[2]
}

test "evidence that no guess explains still gives an estimate" {
  logbook = Fishery.new(1).logbook
  ages: Ages = [0, 0, 0, 0, 0, 0, 0, 0, 0, 60]
  spring = Spring { ..logbook.spring, sonar_survey: each(1, 100_000_000), ages }
  estimate = latest(Logbook { ..logbook, spring })
  expect estimate.low <= estimate.best <= estimate.high
}

test "a spring that surprises the scientist doesn't make them certain" {
  for fishery in [
    played(1851, 60_000, [:age_reading, :sonar_survey]),
    played(2345, 150_000, [:sonar_survey]),
    played(3744, 150_000, []),
  ] {
    for estimate in estimates(fishery.logbook) { expect estimate.low < estimate.high }
  }
}

// A survey's reading, as a percentage of the estimate that it meets.
type Surprise = Int where 10 <= it <= 1000

type Age = Int where 1 <= it <= 10

// Even a calm day's sonar errs by 10%, so no spring's research can pin the stock down closer.
test "whatever a spring's research finds, the range leaves doubt on both sides" (
  sea: Sea,
  trawl: Surprise,
  sonar: Surprise?,
  commonest: [Age; 3]?,
) {
  var logbook = Fishery.new(sea).logbook
  expected = latest(logbook).best
  logbook.spring.trawl_survey = expected * trawl / 100
  logbook.spring.sonar_survey = sonar.map(percent => expected * percent / 100)
  if commonest is some(found) {
    var ages: Ages = [0; 10]
    for age in found { ages[age - 1] += 20 }
    logbook.spring.ages = ages
  }

  estimate = latest(logbook)
  expect estimate.low < estimate.best < estimate.high and width(estimate) > 1.1
}

// The fleet had days to spare, so it took 70% of all that its nets could hold. By the handbook, no
// more than `most` can be left of that.
test "when the fish only just run out, the range allows for no more than can be left" {
  (sea, year, landed, most) =
    each((7236, 1973, 83_773, 196_000), (943, 1971, 82_557, 193_000), (675, 1968, 83_181, 194_000))
  logbook = played(sea, 85_000, []).logbook
  expect logbook.past[year - 1957].season.landed == landed
  expect estimates(logbook)[year + 1 - 1957].high <= most
}

// Fishes hard until the fish run out. That last season's quota is then made `spare` tonnes more
// than the fleet could find, so it falls short by that much, or else lands it all.
fn on_the_brink(sea: Sea, spare: Int) -> Logbook {
  var fishery = Fishery.new(sea)
  while not fishery.is_over() {
    var next = copy fishery
    next.advance(140_000)
    last = next.logbook.past[next.logbook.past.size - 1]
    if last.season.landed < last.attempted() {
      fishery.advance(max(last.season.landed + spare, 0))
      break
    }

    fishery = next
  }

  fishery.logbook
}

type Spare = Int where -10_000 <= it <= 10_000

// Landings are weighed to the tonne, so a stock that would have yielded more or less is ruled out.
test "every guess that's kept would have landed just what the fleet did" (sea: Sea, spare: Spare) {
  set_time_limit(120s)
  logbook = on_the_brink(sea, spare)
  landed = logbook.past[logbook.past.size - 1].season.landed
  for guess in assess(logbook).guesses { expect (guess.landed() - landed).abs() <= 1 }
}

// The most is left if every fish was three years old, and the winter was the mildest. The nets hold
// half of those, 88% of the rest survive, and each grows from 140 grams to 200.
test "once the fish run out, if only by a tonne, the range allows for no more than can be left" {
  set_time_limit(120s)
  for sea in 1..=200 {
    logbook = on_the_brink(sea, 1)
    last = logbook.past[logbook.past.size - 1]
    expect last.season.landed == last.attempted() - 1
    escaped = F64(last.season.landed) / 0.7 / 0.5 - F64(last.season.landed)
    expect F64(latest(logbook).high) <= escaped * 0.88 * 200.0 / 140.0
  }
}
