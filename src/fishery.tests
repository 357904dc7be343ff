// Plays these quotas, or as many as the term has room for.
fn after_quotas(sea: Sea, quotas: [Quota]) -> Fishery {
  var fishery = Fishery.new(sea)
  for quota in quotas {
    if not fishery.is_over() { fishery.advance(quota) }
  }

  fishery
}

fn after_fixed_quota(sea: Sea, quota: Quota) -> Fishery {
  after_quotas(sea, List.filled(25, quota))
}

test "the player inherits four years of records and a full fleet" (sea: Sea) {
  fishery = Fishery.new(sea)
  expect fishery.year() == 1961 and fishery.logbook.past.size == 4
  expect fishery.town().boats == 40 and fishery.truth() is none
}

test "a term is 25 years, and then the truth comes out" {
  expect after_quotas(1, List.filled(24, 30_000)).truth() is none
  fishery = after_fixed_quota(1, 30_000)
  expect fishery.year() == 1986
  expect fishery.truth() is some(truth) and truth.adults.size == 30 and truth.classes.size == 39
}

test "the term ends early if the town dies" {
  fishery = after_fixed_quota(1, 0)
  expect fishery.is_over()

  // Savings pay for the first closed season.
  expect fishery.logbook.past[4..].map(year => year.season.boats_lost) == [0, 14, 9, 6]
}

test "different policies meet the same weather and prices" (sea: Sea, a: Quota, b: Quota) {
  one = after_fixed_quota(sea, a).logbook.springs()
  other = after_fixed_quota(sea, b).logbook.springs()
  for at in 0..min(one.size, other.size) {
    expect (one[at].weather, one[at].price) == (other[at].weather, other[at].price)
  }
}

test "a survey errs by the same factor under any policy" (sea: Sea, gentle: u16, harsh: u16) {
  errors = [gentle, harsh].map(quota => {
    fishery = after_quotas(sea, [quota, quota])
    F64(fishery.logbook.spring.trawl_survey) / F64(fishery.world.stock.adult_tonnes() + 1000)
  })

  expect (errors[0] - errors[1]).abs() < 0.001
}

test "the truth that's revealed is what was in the sea each spring" (sea: Sea, quota: Quota) {
  var fishery = Fishery.new(sea), seen: List<Tonnes> = [fishery.world.stock.adult_tonnes()]
  while not fishery.is_over() {
    fishery.advance(quota)
    seen.push(fishery.world.stock.adult_tonnes())
  }

  expect fishery.truth() is some(truth) and truth.adults[4..] == seen
}

test "a sonar survey is paid for once, and goes in this spring's page" {
  var fishery = Fishery.new(1)
  fishery.buy(:sonar_survey)
  expect fishery.budget == 70_000 and fishery.logbook.spring.sonar_survey is not none
  expect fishery.buy(:sonar_survey) fails :already_done
  fishery.advance(50_000)
  expect fishery.budget == 120_000 and fishery.logbook.spring.sonar_survey is none
}

test "research is refused when the budget runs out" {
  var fishery = Fishery.new(1)
  for _ in 0..3 {
    fishery.buy(:sonar_survey)
    fishery.advance(50_000)
  }

  expect fishery.budget == 60_000
  expect fishery.buy(:sonar_survey) fails :too_costly
}

test "the budget can be spent to its last crown" {
  var fishery = Fishery.new(1)
  for wanted in [List<Research>(), [:sonar_survey, :age_reading], [:sonar_survey, :age_reading]] {
    for research in wanted { fishery.buy(research) }
    fishery.advance(50_000)
  }

  fishery.buy(:sonar_survey)
  expect fishery.budget == 0
  expect fishery.buy(:age_reading) fails :too_costly
}

test "ages can be read only if fish were landed last season" {
  var fished = after_quotas(1, [1000]), closed = after_quotas(1, [0])
  fished.buy(:age_reading)
  expect fished.logbook.spring.ages is some(ages) and ages.sum() == 60
  expect closed.buy(:age_reading) fails :nothing_was_landed
}

test "nothing can be bought once the term is over" {
  var fishery = after_fixed_quota(1, 30_000)
  expect fishery.buy(each(Research.all)) fails :term_is_over
}

test "buying research changes neither the fish nor any other reading" (
  sea: Sea,
  years: List<(Quota, Research)>,
) {
  var curious = Fishery.new(sea), blind = Fishery.new(sea)
  for (quota, research) in years {
    if blind.is_over() { break }

    // Whatever was bought before, the same research would find the same thing now.
    var late_buyer = copy blind
    if curious.refusal(research) is none {
      curious.buy(research)
      late_buyer.buy(research)
      expect curious.logbook.spring == late_buyer.logbook.spring
    }

    curious.advance(quota)
    blind.advance(quota)
    expect curious.world.stock.classes == blind.world.stock.classes
    expect curious.logbook.spring == blind.logbook.spring
  }
}

test "while fish are plentiful, the fleet lands just what the logbook says it attempted" {
  for year in after_quotas(1, [150_000]).logbook.past {
    expect year.season.landed == year.attempted()
  }
}

test "a term can be played out at any quotas, and ends within 25 years" (
  sea: Sea,
  quotas: [Quota; 25],
) {
  expect after_quotas(sea, quotas).is_over()
}

// Quotas that are drawn from these mostly give a long term, in which some boats leave.
table Effort | quota: Quota {
  middling   | 50_000
  lean       | 25_000
  closed     | 0
  heavy      | 80_000
  all_out    | 150_000
}

data Choice { effort: Effort, wants_sonar: Bool, wants_ages: Bool }

type Plan = [Choice; 25]

// A year of the logbook, with the true stock in its spring and in the next.
data Lived { year: Year, before: stock.Stock, after: stock.Stock }

fn lived_years(sea: Sea, plan: Plan) -> List<Lived> {
  var fishery = Fishery.new(sea), years = List<Lived>()
  for choice in plan {
    if fishery.is_over() { break }
    if choice.wants_ages {
      fishery.buy(:age_reading) catch :nothing_was_landed {}
    }

    if choice.wants_sonar {
      fishery.buy(:sonar_survey) catch :too_costly {}
    }

    before = copy fishery.world.stock
    fishery.advance(choice.effort.quota)
    year = fishery.logbook.past.last() else panic("a year has been fished")
    years.push(Lived { year, before, after: fishery.world.stock })
  }

  years
}

// What happened, and what it would be in proportion to if there were no luck.
data Factor { got: Int, base: F64 }

// Whether one factor explains both, given that each `got` was rounded by up to `rounding`.
fn is_same_factor(one: Factor, other: Factor, rounding: F64) -> Bool {
  (F64(one.got) * other.base - F64(other.got) * one.base).abs()
    <= rounding * (one.base + other.base)
}

fn Lived.survey(self, reading: Tonnes) -> Factor {
  Factor { got: reading, base: F64(@before.adult_tonnes() + 1000) }
}

fn Lived.catch_rate(self) -> Factor {
  adults = F64(@before.adult_tonnes())
  Factor { got: @year.season.tonnes_a_day, base: adults / (adults + 20_000.0) }
}

// The ledger of the class that began the year at this age, before the year and after it.
fn Lived.class(self, age: Int) -> (YearClass, YearClass) {
  at = @before.classes.size - age
  (@before.classes[at], @after.classes[at])
}

fn Lived.caught(self, age: Int) -> Int { @class(age).1.caught - @class(age).0.caught }

fn Lived.escaped(self, age: Int) -> Int { @class(age).0.alive - @caught(age) }

fn Lived.winter(self, age: Int) -> Factor {
  Factor { got: @class(age).1.died - @class(age).0.died, base: F64(@escaped(age)) }
}

fn Lived.spawning(self) -> Factor {
  var grams = 0
  for age in 4..=10 { grams += @escaped(age) * biology.traits(age).grams }
  Factor {
    got: @after.classes[@before.classes.size].hatched,
    base: biology.spawning_strength(F64(grams / 1_000_000)),
  }
}

// With a catch lined up from young to old, the same luck picks fish from the same places along the
// line. So a longer stretch of one catch can't hold fewer picks than a shorter one of the other.
fn has_same_picks(one: Lived, one_ages: Ages, other: Lived, other_ages: Ages) -> Bool {
  for one_age in 1..=10 {
    for other_age in 1..=10 {
      longer = one.share_up_to(one_age) - other.share_up_to(other_age)
      more = one_ages[..one_age].sum() - other_ages[..other_age].sum()
      if longer * F64(more) < 0.0 { return false }
    }
  }

  true
}

fn Lived.share_up_to(self, age: Int) -> F64 {
  caught = List.filled_by(10, at => @caught(at + 1))
  F64(caught[..age].sum()) / F64(caught.sum())
}

// Works each year's luck out from what happened under two plans, without asking the sea for it.
fn expect_same_luck(sea: Sea, one_plan: Plan, other_plan: Plan) {
  (ones, others) = (lived_years(sea, one_plan), lived_years(sea, other_plan))
  for at in 0..min(ones.size, others.size) {
    (one, other) = (ones[at], others[at])
    (a, b) = (one.year.spring, other.year.spring)
    expect is_same_factor(one.survey(a.trawl_survey), other.survey(b.trawl_survey), 0.5)
    if (a.sonar_survey, b.sonar_survey) is (some(one_sonar), some(other_sonar)) {
      expect is_same_factor(one.survey(one_sonar), other.survey(other_sonar), 0.5)
    }

    if at > 0 and (a.ages, b.ages) is (some(one_ages), some(other_ages)) {
      expect has_same_picks(ones[at - 1], one_ages, others[at - 1], other_ages)
    }

    if one.year.season.quota > 0 and other.year.season.quota > 0 {
      expect is_same_factor(one.catch_rate(), other.catch_rate(), 0.5)
    }

    expect is_same_factor(one.spawning(), other.spawning(), 1.0)
    for age in 1..=10 {
      expect is_same_factor(one.winter(age), other.winter(age), 1.0)
    }
  }
}

test "the fleet lands all that it may, has time for and can find" (sea: Sea, plan: Plan) {
  for lived in lived_years(sea, plan) {
    var caught_grams = 0, nettable_grams = 0
    for age in 1..=10 {
      traits = biology.traits(age)
      caught_grams += lived.caught(age) * traits.grams
      nettable_grams += lived.class(age).0.alive * traits.netted / 100 * traits.grams
    }

    Year { spring, season } = lived.year
    capacity = season.boats * spring.weather.fishing_days * season.tonnes_a_day
    wanted_grams = min(min(season.quota, capacity) * 1_000_000, nettable_grams * 70 / 100)

    // Fish are caught whole, and one of each age weighs 2,240 grams in all.
    expect wanted_grams - 2240 < caught_grams <= wanted_grams
    expect season.landed == caught_grams.ceil_div(1_000_000)
  }
}

test "any two plans meet the same luck in every reading, spawning and winter" (
  sea: Sea,
  one: Plan,
  other: Plan,
) {
  expect_same_luck(sea, one, other)
}

test "a fleet that has lost boats meets the same luck for the rest of its term" {
  (wants_sonar, wants_ages) = each((true, false), (false, true))
  steady: Plan = [Choice { effort: :middling, wants_sonar, wants_ages }; 25]
  var cut: Plan = [Choice { effort: :lean, wants_sonar, wants_ages }; 25]
  for at in 0..2 { cut[at].effort = :closed }
  (kept, shrunk) = (lived_years(2, steady), lived_years(2, cut))
  expect kept.size == 25 and shrunk.size == 25
  expect kept[2].year.season.boats == 40 and shrunk[2].year.season.boats == 26
  expect_same_luck(2, steady, cut)
}
