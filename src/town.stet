// The harbor town, which lives on what its boats land. Money is in crowns.
import ./biology { Tonnes }
import ./sea { Price }

pub const full_fleet = 40

// With fewer boats than this the cannery closes, and the town with it.
pub const smallest_fleet = 12

pub const boat_upkeep = 250_000

// Each boat that's sold away clears this much of the harbor's debt.
pub const boat_value = 750_000

// The cannery can pack this much in a year. The rest goes for fish meal, at half price.
pub const cannery_tonnes = 60_000

// Anything that the harbor earns beyond this is spent ashore, so one great year can't pay for many
// closed ones.
pub const max_savings = 10_000_000

pub const first_savings = 5_000_000

pub type Boats = Int where 0 <= it <= full_fleet
pub type Savings = Int where 0 <= it <= max_savings

pub type Town { pub readonly boats: Boats, pub readonly savings: Savings }

pub fn Town.new() -> Town { Town { boats: full_fleet, savings: first_savings } }

pub fn Town.is_alive(self) -> Bool { @boats >= smallest_fleet }

pub fn sales(landed: Tonnes, price: Price) -> Int {
  canned = min(landed, cannery_tonnes)
  canned * price + (landed - canned) * price / 2
}

// What the fleet clears in a season, which is negative for a loss.
pub fn Town.profit(self, landed: Tonnes, price: Price) -> Int {
  sales(landed, price) - @boats * boat_upkeep
}

// The town once a season's bills are settled. Losses come out of savings first, and then boats go.
pub fn Town.after_season(self, landed: Tonnes, price: Price) -> Town {
  claim result.boats <= @boats
  claim (result.boats == @boats) == (@savings + sales(landed, price) >= @boats * boat_upkeep)

  balance = @savings + @profit(landed, price)
  if balance >= 0 {
    return Town { boats: @boats, savings: min(balance, max_savings) }
  }

  Town { boats: @boats - (-balance).ceil_div(boat_value), savings: 0 }
}

// The town is never worse off for landing more.
pub proof fn more_fish_never_costs_boats(town: Town, less: Tonnes, more: Tonnes, price: Price) {
  require less <= more

  claim town.after_season(less, price).boats <= town.after_season(more, price).boats
}
