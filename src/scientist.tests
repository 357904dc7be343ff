import ./fishery { Fishery, Research }
import ./logbook { Ages, Spring }
import ./sea { Sea }
import ./world { Quota }

// Plays a whole term at one quota, and buys this research whenever it's to be had.
fn played(sea: Sea, quota: Quota, wanted: [Research]) -> Fishery {
  var fishery = Fishery.new(sea)
  while not fishery.is_over() {
    for research in wanted {
      if fishery.refusal(research) is none { fishery.buy(research) }
    }

    fishery.advance(quota)
  }

  fishery
}

fn latest(logbook: Logbook) -> Estimate { estimates(logbook).last() else panic("there's a spring") }

// How many times larger the top of the range is than the bottom.
fn width(estimate: Estimate) -> F64 { F64(estimate.high) / F64(estimate.low) }

// The larger quota ruins most seas, so the ranges are also judged through a collapse.
test "the truth is in the 90% range about 9 times in 10, and escapes on both sides" {
  set_time_limit(120s)
  quota = each(40_000, 90_000)
  wanted = each(List<Research>(), [:sonar_survey], [:age_reading], [:sonar_survey, :age_reading])
  var springs = 0, below = 0, above = 0
  for sea in 1..=50 {
    fishery = played(sea, quota, wanted)
    truth = fishery.truth() else panic("the term is over")
    for at, estimate in estimates(fishery.logbook) {
      springs += 1
      if truth.adults[at] < estimate.low { below += 1 }
      if truth.adults[at] > estimate.high { above += 1 }
    }
  }

  expect 5 * springs <= 100 * (below + above) <= 15 * springs
  expect min(below, above) * 100 >= springs and max(below, above) * 100 <= 10 * springs
}

test "an estimate is never revised with hindsight" {
  logbook = played(1, 40_000, [:sonar_survey, :age_reading]).logbook
  years = each(0, 4, 17)
  earlier = Logbook { past: logbook.past[..years], spring: logbook.past[years].spring }
  expect estimates(earlier) == estimates(logbook)[..years + 1]
}

test "a sonar survey narrows the range" {
  var fishery = Fishery.new(each(1..=5))
  before = latest(fishery.logbook)
  fishery.buy(:sonar_survey)
  expect width(latest(fishery.logbook)) < width(before)
}

test "reading ages narrows the range over a term" {
  blind = latest(played(1, 30_000, []).logbook)
  expect width(latest(played(1, 30_000, [:age_reading]).logbook)) < width(blind)
}

test "the estimate follows the survey, whatever is really there" {
  logbook = Fishery.new(1).logbook
  bests = [150_000, 300_000, 600_000].map(reading => {
    latest(Logbook { ..logbook, spring: Spring { ..logbook.spring, sonar_survey: reading } }).best
  })

  expect bests[0] < bests[1] < bests[2]
}

test "evidence that no guess explains still gives an estimate" {
  logbook = Fishery.new(1).logbook
  ages: Ages = [0, 0, 0, 0, 0, 0, 0, 0, 0, 60]
  spring = Spring { ..logbook.spring, sonar_survey: each(1, 100_000_000), ages }
  estimate = latest(Logbook { ..logbook, spring })
  expect estimate.low <= estimate.best <= estimate.high
}
