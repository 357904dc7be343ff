import ./weather { Weather }

const ordinary = Luck {
  weather: :windy,
  price: 200,
  trawl_survey: 0.0,
  sonar_survey: 0.0,
  catch_rate: 0.0,
  sample_seed: 0,
  spawning: biology.Spawning { is_bumper: false, young: 500_000_000.0 },
  severity: 100,
}

// A world whose only fish are one class of four-year-olds that weighs this much.
fn world_of(adults: Tonnes) -> World {
  var stock = Stock.new()
  stock.pass_winter(0, 1953, adults * 5000)
  for year in 1954..1957 { stock.pass_winter(0, year, 0) }
  World { stock, town: Town.new() }
}

fn young_after(world: World, quota: Quota) -> Int {
  classes = world.after_year(1957, ordinary, quota).world.stock.classes
  classes[classes.size - 1].hatched
}

test "catches stay high while the stock falls, until it is nearly gone" {
  expect [500_000, 250_000, 100_000, 5000].map(adults => catch_rate(adults, 1957, ordinary))
    == [35, 33, 30, 7]
}

test "better gear hides the loss of three quarters of the stock" {
  expect catch_rate(100_000, 1967, ordinary) > catch_rate(400_000, 1957, ordinary)
}

test "storms keep the fleet from a quota that it lands in calm weather" {
  (weather, tonnes) = each((Weather.calm, 150_000), (Weather.stormy, 112_000))
  luck = Luck { ..ordinary, weather }
  expect world_of(500_000).after_year(1957, luck, 150_000).landed.tonnes == tonnes
}

test "a fleet that stays in port has no catch rate to report" {
  expect world_of(500_000).after_year(1957, ordinary, 0).tonnes_a_day == 0
}

test "only the adults that escape the fleet spawn" {
  expect young_after(world_of(140_000), 0) == 400_000_000
  expect young_after(world_of(140_000), 70_000) == 250_000_000
}

test "a sea with no adults has no young" { expect young_after(world_of(0), 0) == 0 }

test "a sea starts with fish of every age" (sea: Sea) {
  expect World.new(sea).stock.classes.map(class => class.age) == [10, 9, 8, 7, 6, 5, 4, 3, 2, 1]
  expect World.new(sea).stock.classes.all(class => class.alive > 0)
}
