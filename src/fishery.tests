// Plays these quotas, or as many as the term has room for.
fn after_quotas(sea: Sea, quotas: [Quota]) -> Fishery {
  var fishery = Fishery.new(sea)
  for quota in quotas {
    if not fishery.is_over() { fishery.advance(quota) }
  }

  fishery
}

fn after_fixed_quota(sea: Sea, quota: Quota) -> Fishery {
  after_quotas(sea, List.filled(25, quota))
}

test "the player inherits four years of records and a full fleet" (sea: Sea) {
  fishery = Fishery.new(sea)
  expect fishery.year() == 1961 and fishery.logbook.past.size == 4
  expect fishery.town().boats == 40 and fishery.truth() is none
}

test "a term is 25 years, and then the truth comes out" {
  expect after_quotas(1, List.filled(24, 30_000)).truth() is none
  fishery = after_fixed_quota(1, 30_000)
  expect fishery.year() == 1986
  expect fishery.truth() is some(truth) and truth.adults.size == 30 and truth.classes.size == 39
}

test "the term ends early if the town dies" {
  fishery = after_fixed_quota(1, 0)
  expect fishery.is_over()

  // Savings pay for the first closed season.
  expect fishery.logbook.past[4..].map(year => year.season.boats_lost) == [0, 14, 9, 6]
}

test "different policies meet the same weather and prices" (sea: Sea, a: Quota, b: Quota) {
  one = after_fixed_quota(sea, a).logbook.springs()
  other = after_fixed_quota(sea, b).logbook.springs()
  for at in 0..min(one.size, other.size) {
    expect (one[at].weather, one[at].price) == (other[at].weather, other[at].price)
  }
}

test "a survey errs by the same factor under any policy" (sea: Sea, gentle: u16, harsh: u16) {
  errors = [gentle, harsh].map(quota => {
    fishery = after_quotas(sea, [quota, quota])
    F64(fishery.logbook.spring.trawl_survey) / F64(fishery.world.stock.adult_tonnes() + 1000)
  })

  expect (errors[0] - errors[1]).abs() < 0.001
}

test "the truth that's revealed is what was in the sea each spring" (sea: Sea, quota: Quota) {
  var fishery = Fishery.new(sea), seen: List<Tonnes> = [fishery.world.stock.adult_tonnes()]
  while not fishery.is_over() {
    fishery.advance(quota)
    seen.push(fishery.world.stock.adult_tonnes())
  }

  expect fishery.truth() is some(truth) and truth.adults[4..] == seen
}

test "a sonar survey is paid for once, and goes in this spring's page" {
  var fishery = Fishery.new(1)
  fishery.buy(:sonar_survey)
  expect fishery.budget == 70_000 and fishery.logbook.spring.sonar_survey is not none
  expect fishery.buy(:sonar_survey) fails :already_done
  fishery.advance(50_000)
  expect fishery.budget == 120_000 and fishery.logbook.spring.sonar_survey is none
}

test "research is refused when the budget runs out" {
  var fishery = Fishery.new(1)
  for _ in 0..3 {
    fishery.buy(:sonar_survey)
    fishery.advance(50_000)
  }

  expect fishery.budget == 60_000
  expect fishery.buy(:sonar_survey) fails :too_costly
}

test "ages can be read only if fish were landed last season" {
  var fished = after_quotas(1, [1000]), closed = after_quotas(1, [0])
  fished.buy(:age_reading)
  expect fished.logbook.spring.ages is some(ages) and ages.sum() == 60
  expect closed.buy(:age_reading) fails :nothing_was_landed
}

test "nothing can be bought once the term is over" {
  var fishery = after_fixed_quota(1, 30_000)
  expect fishery.buy(each(Research.all)) fails :term_is_over
}

test "buying research changes neither the fish nor any other reading" (
  sea: Sea,
  years: List<(Quota, Research)>,
) {
  var curious = Fishery.new(sea), blind = Fishery.new(sea)
  for (quota, research) in years {
    if blind.is_over() { break }

    // Whatever was bought before, the same research would find the same thing now.
    var late_buyer = copy blind
    if curious.refusal(research) is none {
      curious.buy(research)
      late_buyer.buy(research)
      expect curious.logbook.spring == late_buyer.logbook.spring
    }

    curious.advance(quota)
    blind.advance(quota)
    expect curious.world.stock.classes == blind.world.stock.classes
    expect curious.logbook.spring == blind.logbook.spring
  }
}

test "while fish are plentiful, the fleet lands just what the logbook says it attempted" {
  for year in after_quotas(1, [150_000]).logbook.past {
    expect year.season.landed == year.attempted()
  }
}

test "a term can be played out at any quotas, and ends within 25 years" (
  sea: Sea,
  quotas: [Quota; 25],
) {
  expect after_quotas(sea, quotas).is_over()
}
