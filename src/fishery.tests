// Plays these quotas, or as many as the term has room for.
fn after_quotas(sea: Sea, quotas: [Quota]) -> Fishery {
  var fishery = Fishery.new(sea)
  for quota in quotas {
    if not fishery.is_over() { fishery.advance(quota) }
  }

  fishery
}

fn after_fixed_quota(sea: Sea, quota: Quota) -> Fishery {
  after_quotas(sea, List.filled(25, quota))
}

test "the player inherits four years of records and a full fleet" (sea: Sea) {
  fishery = Fishery.new(sea)
  expect fishery.year() == 1961 and fishery.logbook.past.size == 4
  expect fishery.town().boats == 40 and fishery.truth() is none
}

test "a term is 25 years, and then the truth comes out" {
  expect after_quotas(1, List.filled(24, 30_000)).truth() is none
  fishery = after_fixed_quota(1, 30_000)
  expect fishery.year() == 1986
  expect fishery.truth() is some(truth) and truth.adults.size == 30 and truth.classes.size == 39
}

test "the term ends early if the town dies" {
  fishery = after_fixed_quota(1, 0)
  expect fishery.is_over()

  // Savings pay for the first closed season.
  expect fishery.logbook.past[4..].map(year => year.season.boats) == [40, 26, 17, 11]
}

test "different policies meet the same weather and prices" (sea: Sea, a: Quota, b: Quota) {
  one = after_fixed_quota(sea, a).logbook.springs()
  other = after_fixed_quota(sea, b).logbook.springs()
  for at in 0..min(one.size, other.size) {
    expect (one[at].weather, one[at].price) == (other[at].weather, other[at].price)
  }
}

test "a survey errs by the same factor under any policy" (sea: Sea, gentle: u16, harsh: u16) {
  errors = [gentle, harsh].map(quota => {
    fishery = after_quotas(sea, [quota, quota])
    F64(fishery.logbook.spring.trawl_survey) / F64(fishery.world.stock.adult_tonnes() + 1000)
  })

  expect (errors[0] - errors[1]).abs() < 0.001
}

test "the truth that's revealed is what was in the sea each spring" (sea: Sea, quota: Quota) {
  var fishery = Fishery.new(sea), seen: List<Tonnes> = [fishery.world.stock.adult_tonnes()]
  while not fishery.is_over() {
    fishery.advance(quota)
    seen.push(fishery.world.stock.adult_tonnes())
  }

  expect fishery.truth() is some(truth) and truth.adults[4..] == seen
}
