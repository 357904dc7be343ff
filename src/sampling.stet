// Glimpses of the truth: how a survey or a sample of the catch comes out.
import random
import ./biology { Tonnes, max_age }
import ./logbook { Ages, false_echo_tonnes, sample_size }
import ./stock { Catch }

// A reading is as likely to be double the truth as half of it.
pub fn survey(adults: Tonnes, error: F64, luck: F64) -> Tonnes {
  reading = F64(adults + false_echo_tonnes) * (error * luck).exp()
  reading.round().to_int() else panic("a survey's reading is a finite number")
}

// Picks fish from the catch at random, or returns none if nothing was landed.
pub fn ages(landed: Catch, seed: u64) -> Ages? {
  var rng = random.new(seed), counts: Ages = [0; max_age]
  weights = landed.by_age.map(count => F64(count))
  for _ in 0..sample_size { counts[try rng.weighted(weights)] += 1 }
  counts
}

expect survey(99_000, 0.5, 0.0) == 100_000
expect survey(99_000, 0.5, 2.0) == 271_828
expect survey(99_000, 0.5, -2.0) == 36_788
expect ages(Catch { tonnes: 0, by_age: [0; max_age] }, 1) is none

test "a sample has only the ages that were landed" (seed: u64) {
  landed = Catch { tonnes: 1, by_age: [0, 0, 3000, 0, 0, 0, 1000, 0, 0, 0] }
  expect ages(landed, seed) is some(counts) and counts[2] + counts[6] == sample_size
}
