// How a finished term is judged. The sea and the town each get a mark, and the score is their
// product, so neither can make up for the loss of the other.
import ./biology { Percent, Tonnes }
import ./calendar
import ./town { Town, full_fleet }

// A stock this large earns full marks, and a larger one earns no more.
pub const healthy_tonnes = 250_000

// So do landings that average this much over 25 years.
pub const good_landings = 60_000

pub data Score { sea: Percent, town: Percent }

pub fn Score.total(self) -> Percent {
  claim result <= min(@sea, @town)

  @sea * @town / 100
}

// `adults` is the true stock after each of the player's seasons. The last counts for half, so that
// emptying the sea on the way out doesn't pay.
pub fn sea_mark(adults: [Tonnes]) -> Percent {
  require adults.size > 0

  health = adults.map(tonnes => percent_of(healthy_tonnes, tonnes))
  (health.sum() / health.size + health[health.size - 1]) / 2
}

// Half is for the boats that are left in a living town, and half for what they landed.
pub fn town_mark(town: Town, landed: Size) -> Percent {
  fleet = if town.is_alive() { percent_of(full_fleet, town.boats) } else { 0 }
  (fleet + percent_of(good_landings * calendar.term_years, landed)) / 2
}

fn percent_of(goal: Size, amount: Size) -> Percent { min(amount, goal) * 100 / goal }

expect sea_mark([250_000, 900_000]) == 100
expect sea_mark([250_000, 250_000, 250_000, 0]) == 37
expect sea_mark([0, 250_000, 250_000, 250_000]) == 87
expect town_mark(Town.new(), 2_000_000) == 100
expect town_mark(Town.new().after_season(0, 200), 750_000) == 66
expect Score { sea: 80, town: 50 }.total() == 40
