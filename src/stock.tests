// A stock with one class of each age up to `oldest`, each of which began as a billion fish.
fn stock_of(oldest: Int) -> Stock {
  var stock = Stock.new()
  for year in 0..oldest { stock.pass_winter(100, year, 1_000_000_000) }
  stock
}

test "young fish aren't part of the adult stock until they are four" {
  expect stock_of(3).adult_tonnes() == 0

  // 512 million survive three winters, and weigh 200 grams each.
  expect stock_of(4).adult_tonnes() == 102_400
}

test "a hard winter kills more than a mild one" {
  var mild = stock_of(1), hard = stock_of(1)
  mild.pass_winter(50, 1, 0)
  hard.pass_winter(150, 1, 0)
  expect mild.classes[0].died == 100_000_000 and hard.classes[0].died == 300_000_000
}

test "no fish outlives its tenth year, even in the mildest winter" {
  var stock = stock_of(10)
  stock.pass_winter(0, 10, 0)
  expect stock.classes[0].alive == 0 and stock.classes[0].died == 1_000_000_000
}

test "a limit that the stock can bear is landed to the tonne" {
  var stock = stock_of(12)
  limit = each(0, 1, 999, 60_000, 150_000)
  expect stock.fish(limit).tonnes == limit
}

test "the nets take a tenth as much of the one-year-olds as of the adults" {
  var stock = stock_of(4)

  // The nets can hold 3,000 + 16,000 + 44,800 + 102,400 tonnes, and this is a tenth of that.
  expect stock.fish(16_620).by_age[..5] == [10_000_000, 20_000_000, 32_000_000, 51_200_000, 0]
}

test "the fleet can't find the last fish" {
  var stock = stock_of(4)
  expect stock.fish(10_000_000).tonnes == 116_340
  expect stock.adult_tonnes() == 30_720
}

test "an empty sea gives nothing" {
  var stock = Stock.new()
  expect stock.fish(1000).tonnes == 0
}

test "the fish that were landed are the fish that the ledgers call caught" (
  years: List<(u16, Severity, u32)>,
) {
  var stock = Stock.new(), landed = 0
  for year, (limit, severity, hatched) in years {
    landed += stock.fish(limit).by_age.sum()
    stock.pass_winter(severity, year, hatched)
  }

  expect landed == stock.classes.sum(class => class.caught)
}
