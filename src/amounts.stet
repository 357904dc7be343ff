// How amounts are written on the screen.

// To the nearest thousand, or hundred if it's under 10,000, or ten if it's under 1,000. Halves go
// up. Under 100, it's exact.
pub fn rounded(amount: Size) -> Int {
  claim 20 * (result - amount).abs() <= amount

  step = step_for(amount)
  (amount + step / 2) / step * step
}

table step_for(amount: Size) -> Int {
  0..=99      => 1
  100..=999   => 10
  1000..=9999 => 100
  else        => 1000
}

// Rounds in the same way, unless that would pass `most`. Then it's `most`, rounded down.
pub fn rounded_within(amount: Size, most: Size) -> Int {
  claim 0 <= result <= most and result == rounded(result)
  claim if rounded(amount) <= most { result == rounded(amount) }

  min(rounded(amount), most - most % step_for(most))
}

// A range's top less its bottom, as they're written. That may have more figures than either.
pub fn width(low: Size, high: Size) -> Int {
  // Rounding never hides a doubt of over a tenth.
  claim if 10 * high > 11 * low { result > 0 }

  rounded(high) - rounded(low)
}

// Rounded, and with no unit.
pub fn bare(amount: Size) -> Text { rounded(amount).with_commas() }

pub fn bare_range(low: Size, high: Size) -> Text { "{bare(low)}–{bare(high)}" }

pub fn tonnes(amount: Size) -> Text { "{bare(amount)} t" }

pub fn range(low: Size, high: Size) -> Text { "{bare_range(low, high)} t" }

// For an amount that rounding would make wrong.
pub fn exact_tonnes(amount: Size) -> Text { "{amount.with_commas()} t" }

// To a tenth of a million, or in full if it's less than that.
pub fn millions(amount: Int) -> Text {
  if -100_000 < amount < 100_000 { return amount.with_commas() }
  "{(F64(amount) / 1_000_000.0).to_fixed(1)}M"
}

// A number of fish that's only roughly known.
pub fn fish(count: Size) -> Text {
  if rounded(count) < 1_000_000 { return bare(count) }
  if count < 10_000_000 { return millions(count) }
  "{((count + 500_000) / 1_000_000).with_commas()}M"
}

expect tonnes(0) == "0 t"

expect [61, 104, 155, 232, 994, 995, 1250, 447_499].map(amount => tonnes(amount))
  == ["61 t", "100 t", "160 t", "230 t", "990 t", "1,000 t", "1,300 t", "447,000 t"]

expect range(155, 232) == "160–230 t"
expect range(9000, 20_400) == "9,000–20,000 t"
expect bare_range(9000, 20_400) == "9,000–20,000"
expect exact_tonnes(10_600) == "10,600 t"
expect width(311_795, 666_441) == 354_000
expect width(9440, 20_400) == 10_600
expect rounded_within(139_885, 354_000) == 140_000
expect rounded_within(360, 300) == 300
expect rounded_within(10_550, 10_600) == 10_000
expect rounded_within(0, 0) == 0
expect millions(4_260_000) == "4.3M"

expect [7, 58_913, 2_140_000, 2_247_900_000].map(count => fish(count))
  == ["7", "59,000", "2.1M", "2,248M"]

test "only nothing is written as nothing" (amount: u32) {
  for written in [millions(amount), tonnes(amount), fish(amount)] {
    expect written.bytes.any(byte => byte is '1'..='9') == (amount > 0)
  }
}

test "a number of fish fits the Outlook's seven columns" (count: u32) {
  for amount in [count, 999_499, 999_500, 9_999_999] { expect fish(amount).size <= 7 }
}
