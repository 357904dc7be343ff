// What is known about herring in general. All of it is in the player's handbook, so the scientist
// may use it too. Nothing here depends on which sea is being played.
import random { Rng }

pub type Tonnes = Int where 0 <= it <= 100_000_000
pub type Percent = Int where 0 <= it <= 100

// A winter's natural deaths, as a percentage of an ordinary winter's.
pub type Severity = Int where 0 <= it <= 200

pub const grams_per_tonne = 1_000_000
pub const adult_age = 4
pub const max_age = 10

pub data Traits {
  grams: Int where 0 <= it <= 340,
  // How easily the nets hold a fish of this age, compared with an adult.
  netted: Percent,
  // How many die of natural causes in an ordinary winter.
  deaths: Percent,
}

pub table traits(age: Int) -> Traits {
  1    => Traits { grams: 30, netted: 10, deaths: 20 }
  2    => Traits { grams: 80, netted: 25, deaths: 20 }
  3    => Traits { grams: 140, netted: 50, deaths: 20 }
  4    => Traits { grams: 200, netted: 100, deaths: 15 }
  5    => Traits { grams: 240, netted: 100, deaths: 15 }
  6    => Traits { grams: 270, netted: 100, deaths: 15 }
  7    => Traits { grams: 295, netted: 100, deaths: 20 }
  8    => Traits { grams: 315, netted: 100, deaths: 25 }
  9    => Traits { grams: 330, netted: 100, deaths: 40 }
  else => Traits { grams: 340, netted: 100, deaths: 100 }
}

// However many boats there are, this is the most that they can find of the fish that nets can hold.
pub const max_harvest: Percent = 70

pub const mildest_winter = 60
pub const hardest_winter = 140

pub fn draw_severity(edit rng: Rng) -> Severity { rng.between(mildest_winter, hardest_winter) }

// With this many spawners, the stock leaves half as many young as it could.
pub const half_strength_tonnes = 70_000

// What a large stock hatches in a middling year.
pub const full_strength_young = 460_000_000

pub const bumper_factor = 6

// How far other years stray from the middling one, as the standard deviation of a logarithm.
pub const spawning_spread = 0.45

// Spawning falters fast in a small stock, since scattered schools miss each other.
pub fn spawning_strength(spawner_tonnes: F64) -> F64 {
  squared = spawner_tonnes.powi(2)
  squared / (squared + F64(half_strength_tonnes).powi(2))
}

// Old hands remember which years before the logbook were bumper years. After that, it's chance.
pub table bumper_chance(year: Int) -> F64 {
  1951 or 1954 => 1.0
  1947..=1957  => 0.0
  else         => 0.2
}

// `young` is how many would hatch if the stock were at full strength.
pub data Spawning { is_bumper: Bool, young: F64 }

pub fn draw_spawning(edit rng: Rng, year: Int) -> Spawning {
  is_bumper = rng.chance(bumper_chance(year))
  factor = if is_bumper { F64(bumper_factor) } else { 1.0 }
  Spawning {
    is_bumper,
    young: F64(full_strength_young) * factor * (spawning_spread * rng.normal()).exp(),
  }
}

expect spawning_strength(0.0) == 0.0
expect spawning_strength(70_000.0) == 0.5
expect spawning_strength(350_000.0) > 0.95
